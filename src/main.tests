// The tests of a whole run use the real main, and the real C module, on a simulated machine. This
// file has their helpers and the plainest runs, and runs/ has a file for each other subject.
import server/scenarios { CommandResult, read_file, run_command }
import ./helpers { file_of }
import ./runs/lists { ann, ann_record, header }

// Runs a scene on a machine that has these customers, and the file from an earlier run.
pub fn with_customers(input: Str, scene: fn()) {
  scenarios.run(main, autostart: false, files: [("in", input), ("out", "earlier")], scene)
}

pub fn expect_refusal(arguments: Str, exit_code: u8, message: Str) {
  expect run_command(arguments)
    == CommandResult { exit_code, stderr: "customer-export: {message}\n" }
  expect read_file("out") == "earlier"
}

// The last lines of a report.
pub fn totals(
  sent: Int = 0,
  shortened: Int = 0,
  held_back: Int = 0,
  differing: Int = 0,
  records: Int = 0,
  old_records: Int = 0,
) -> Text {
  """
    Sent: {sent}, of whom {shortened} with an optional field shortened
    Held back: {held_back}
    Customers on whom the writers differ: {differing}
    Trailer's count: {records} (old writer: {old_records})

    """
}

// The report on a customer who is held back for a blank postcode.
pub fn lacks_postcode(line: Int, id: Str) -> Text {
  """
    line {line}, id "{id}": HELD BACK: postcode is required, but blank
      the old writer skipped this customer too


    """
}

pub fn second_header(line: Int) -> Text {
  "the row that begins on line {line} seems to be a second header (were two lists joined?)"
}

test "the file is saved, and the report is printed" with scenarios {
  with_customers(header + ann, () => {
    stdout = totals(sent: 1, records: 1, old_records: 1)
    expect run_command("in out") == CommandResult { stdout }
    expect read_file("out") == file_of([ann_record])
  })
}

test "if anyone is held back, the rest are saved and the exit code is 1" with scenarios {
  with_customers(header + "2,Bo,,York,YO1\n" + ann, () => {
    ran = run_command("in out")
    expect ran.exit_code == 1 and ran.stdout.starts_with(`line 2, id "2": HELD BACK`)
    expect read_file("out") == file_of([ann_record])
  })
}

test "wrong arguments leave the earlier file alone" with scenarios {
  with_customers(header + ann, () => {
    expect run_command(each("in", "in out more")).exit_code == 2
    expect read_file("out") == "earlier"
  })
}
