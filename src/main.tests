// These tests run the real main, and the real C module, on a simulated machine.
import file_details
import server/scenarios {
  CommandResult, check_all_or_nothing, check_concurrent, read_file, read_file_bytes, run_command,
  start_command, write_file,
}
import ./helpers { file_of, record }
import ./legacy { Damaged, Legacy, TooManyRecords }

const header = "id,name,street,city,postcode\n"
const ann = "1,Ann Lee,1 High St,Leeds,LS1 4AP\n"

// Runs a scene on a machine that has these customers, and the file from an earlier run.
fn with_customers(input: Str, scene: fn()) {
  scenarios.run(main, autostart: false, files: [("in", input), ("out", "earlier")], scene)
}

// The last lines of a report.
fn totals(
  sent: Int = 0,
  shortened: Int = 0,
  held_back: Int = 0,
  differing: Int = 0,
  records: Int = 0,
  old_records: Int = 0,
) -> Text {
  """
    Sent: {sent}, of whom {shortened} with an optional field shortened
    Held back: {held_back}
    Customers on whom the writers differ: {differing}
    Trailer's count: {records} (old writer: {old_records})

    """
}

fn expect_refusal(arguments: Str, exit_code: u8, message: Str) {
  expect run_command(arguments)
    == CommandResult { exit_code, stderr: "customer-export: {message}\n" }
  expect read_file("out") == "earlier"
}

const ann_record =
  "C1       Ann Lee                       1 High St                     Leeds               LS1 4AP"

test "the file is saved, and the report is printed" with scenarios {
  with_customers(header + ann, () => {
    stdout = totals(sent: 1, records: 1, old_records: 1)
    expect run_command("in out") == CommandResult { stdout }
    expect read_file("out") == file_of([ann_record])
  })
}

test "if anyone is held back, the rest are saved and the exit code is 1" with scenarios {
  with_customers(header + "2,Bo,,York,YO1\n" + ann, () => {
    ran = run_command("in out")
    expect ran.exit_code == 1 and ran.stdout.starts_with(`line 2, id "2": HELD BACK`)
    expect read_file("out") == file_of([ann_record])
  })
}

test "a list with only a header gives a file of no customers" with scenarios {
  with_customers(header, () => {
    expect run_command("in out").exit_code == 0
    expect read_file("out") == file_of([])
  })
}

test "a list that's cut off inside its last cell is taken as it is" with scenarios {
  with_customers(header + ann.trim_suffix("1 4AP\n"), () => {
    expect run_command("in out").exit_code == 0
    expect read_file("out") == file_of([ann_record.trim_suffix("1 4AP")])
  })
}

test "a misspelled column is left out of the file, and named in the report" with scenarios {
  with_customers("compnay," + header + "Acme," + ann, () => {
    ran = run_command("in out")
    expect ran.exit_code == 0 and ran.stdout.lines()[0] == `Ignored column: "compnay"`
    expect read_file("out") == file_of([ann_record])
  })
}

// Rule 1 doesn't cover this customer, since matching the old writer would cut a character in half.
test "a note of one letter under 25 accents is left out and reported, on one record"
    with scenarios {
  note = "e" + "\u{301}".repeat(25)
  with_customers("note," + header + "{note}," + ann, () => {
    stdout = """
      line 2, id "1": sent
        note (SHORTENED): "{note}"
          old: "e{"\u{301}".repeat(14)}\u{fffd}", cut in the middle of a character
          new: ""

      {totals(sent: 1, shortened: 1, differing: 1, records: 1, old_records: 1)}
      """
    expect run_command("in out") == CommandResult { stdout }
    expect read_file("out") == file_of([ann_record])
  })
}

const professor =
  "7,Professor Alexandra Montgomery-Smythe,The Old Rectory 145 Upper Wellington Road"

const flat = "Wellington Court Apartment 214"

test "a customer whose flat number can't be sent is held back" with scenarios {
  input = """
    id,name,street,city,postcode,street2
    {professor},Newcastle-under-Lyme North,ST5 1AA,{flat}
    8,Ann Lee,1 High St,Leeds,LS1 4AP,

    """
  with_customers(input, () => {
    stdout = """
      line 2, id "7": HELD BACK: street2 is part of the address, and can't be sent whole
        the old writer sent this customer
        name: "Professor Alexandra Montgomery-Smythe"
          old: "Professor Alexandra Montgomery"
        street: "The Old Rectory 145 Upper Wellington Road"
          old: "The Old Rectory 145 Upper Well"
        city: "Newcastle-under-Lyme North"
          old: "Newcastle-under-Lyme"
        street2: "Wellington Court Apartment 214"
          old: "Wellington Court Apa"

      {totals(sent: 1, held_back: 1, differing: 1, records: 1, old_records: 2)}
      """
    expect run_command("in out") == CommandResult { exit_code: 1, stdout }
    expect read_file("out") == file_of([ann_record.replace("C1", "C8")])
  })
}

test "street2 takes the last continuation, and the note is shortened" with scenarios {
  input = """
    id,name,street,city,postcode,street2,note
    {professor},Leeds,LS1 4AP,{flat},Leave parcels with the stationmaster

    """
  with_customers(input, () => {
    stdout = """
      line 2, id "7": sent
        name: "Professor Alexandra Montgomery-Smythe"
          old: "Professor Alexandra Montgomery"
          new: whole
        street: "The Old Rectory 145 Upper Wellington Road"
          old: "The Old Rectory 145 Upper Well"
          new: whole
        street2: "Wellington Court Apartment 214"
          old: "Wellington Court Apa"
          new: whole
        note (SHORTENED): "Leave parcels with the stationmaster"
          old: "Leave parcels with the station"
          new: "Leave parcels with the station"

      {totals(sent: 1, shortened: 1, differing: 1, records: 4, old_records: 1)}
      """
    expect run_command("in out") == CommandResult { stdout }
    file = read_file("out") else ""
    expect file.lines()[0][99..119] == "Wellington Court Apa"
    expect file.ends_with(record("X7       36020rtment 214") + record("T000000004"))
  })
}

test "a blank postcode is the reason for a hold, even if street2 won't fit either" with scenarios {
  input = """
    id,name,street,city,postcode,street2
    {professor},Newcastle-under-Lyme North,,{flat}

    """
  with_customers(input, () => {
    stdout = """
      line 2, id "7": HELD BACK: postcode is required, but blank
        the old writer skipped this customer too
        name: "Professor Alexandra Montgomery-Smythe"
        street: "The Old Rectory 145 Upper Wellington Road"
        city: "Newcastle-under-Lyme North"
        street2: "Wellington Court Apartment 214"

      {totals(held_back: 1)}
      """
    expect run_command("in out") == CommandResult { exit_code: 1, stdout }
    expect read_file("out") == file_of([])
  })
}

test "input that can't be read leaves the earlier file alone" with scenarios {
  with_customers(header + ann + "2,Bo\n", () => {
    expect_refusal("in out", 2, "a row has a different number of cells than the header, on line 3")
    expect_refusal("absent out", 2, `"absent": no such file or folder`)
    write_file("in", "id,name\n")
    expect_refusal("in out", 2, "the header has no column named street")
    write_file("in", concat([header, "1,Zo", [0xeb], ",1 High St,Leeds,LS1\n"]))
    expect_refusal("in out", 2, `"in": it isn't UTF-8 text`)
  })
}

fn stray_quote(line: Int) -> Text {
  "the row that begins on line {line} seems to have swallowed the next (look for a stray quote)"
}

test "ditto marks that make two customers into one refuse the list" with scenarios {
  ditto_cities = header + ann + "2,Bo,2 Hi St,\",LS1\n3,Cy,3 Hi St,\",LS2\n"
  ditto_phones = """
    id,name,street,city,postcode,phone
    1,Ann Lee,"Flat 2
    1 High St",Leeds,LS1 4AP,0113 496 0000
    2,Bo Day,2 High St,Leeds,LS1 4AP,"
    3,Cy Fox,3 High St,Leeds,LS1 4AP,"

    """
  with_customers(ditto_cities, () => {
    expect_refusal("in out", 2, stray_quote(3))
    write_file("in", ditto_phones)
    expect_refusal("in out", 2, stray_quote(4))
  })
}

fn second_header(line: Int) -> Text {
  "the row that begins on line {line} seems to be a second header (were two lists joined?)"
}

test "the header of a second list isn't sent as a customer" with scenarios {
  swapped = "Name,ID,Street,City,Postcode\nBo Day,2,2 High St,York,YO1 7HH\n"
  after_byte_order_mark = """
    2,Bo Day,2 High St,York,YO1 7HH
    \u{feff}id, name ,street,city,postcode
    3,Cy Fox,3 High St,York,YO1 7HH

    """
  with_customers(header + ann + swapped, () => {
    expect_refusal("in out", 2, second_header(3))
    write_file("in", header + ann + after_byte_order_mark)
    expect_refusal("in out", 2, second_header(4))
  })
}

test "an address on two lines, many commas on one, or a few columns' names are all accepted"
    with scenarios {
  rows = """
    1,"Lee, Ann","Flat 2, The Mews,
    1 High St",Leeds,LS1 4AP
    2,"Day, Bo","Flat 3, Mews, 2, High St",Leeds,LS1 4AP
    3,Name,Street,City,LS1 4AP

    """
  with_customers(header + rows, () => {
    stdout = totals(sent: 3, records: 3, old_records: 3)
    expect run_command("in out") == CommandResult { stdout }
  })
}

test "the customers are never overwritten" with scenarios {
  with_customers(header + ann, () => {
    expect_refusal("in ./in", 2, "OUT would overwrite CUSTOMERS")
    expect read_file("in") == header + ann
  })
}

test "a file that can't be saved has no report" with scenarios {
  with_customers(
    header + ann,
    () => expect_refusal("in absent/out", 3, `"absent/out": no such file or folder`),
  )
}

test "a report that's lost isn't a success" with scenarios {
  with_customers(header + ann, () => {
    process = start_command("in out")
    process.close_output()
    expect process.wait_for_exit(1m) == 3
  })
}

test "nothing is saved if the old reader disagrees" with scenarios {
  with_customers(header + ann, () => {
    Legacy.read.answer_next([])
    expect_refusal(
      "in out",
      4,
      "nothing was saved, because the old reader didn't get back what was written",
    )
  })
}

test "nothing is saved if the old reader refuses the file" with scenarios {
  with_customers(header + ann, () => {
    Legacy.read.answer_next(Damaged { record_number: 1, fault: :bad_record })
    expect_refusal(
      "in out",
      4,
      "nothing was saved, because the old reader says that record 1 has the wrong length or kind",
    )
  })
}

test "nothing is saved if the old writer has a customer who fits differently" with scenarios {
  with_customers(header + ann, () => {
    Legacy.write.answer_next(Legacy.write([
      ["1", "Ann Lea", "1 High St", "Leeds", "LS1 4AP", "", "", ""],
    ]))
    expect_refusal(
      "in out",
      4,
      "nothing was saved, because the writers disagree on line 2, which needs no continuation",
    )
  })
}

test "nothing is saved if a trailer couldn't count the records" with scenarios {
  with_customers(header + ann, () => {
    Legacy.write.answer_next(TooManyRecords {})
    expect_refusal("in out", 2, "there are more records than a trailer can count")
  })
}

test "wrong arguments leave the earlier file alone" with scenarios {
  with_customers(header + ann, () => {
    expect run_command(each("in", "in out more")).exit_code == 2
    expect read_file("out") == "earlier"
  })
}

test "whatever fails, the file is the earlier one or the whole new one" with scenarios {
  with_customers(header + ann, () => check_all_or_nothing("in out"))
}

// Ann can be sent. Bo has the same id and no postcode, and Cy's id is too long.
const trial = """
  id,name,street,city,postcode,phone
  7,Ann Lee,1 High St,Leeds,LS1 4AP,0113 496 0000
  7,Bo Day,"Flat 2
  9 Mill Lane",York,,01904 496000
  123456789,"Fox, Cy",3 High St,Bath,BA1 1AA,

  """

const trial_held = """
  \u{feff}list_line,list_id,problem,id,name,street,city,postcode,street2,company,note,phone
  3,7,"postcode is required, but blank",7,Bo Day,Flat 2 9 Mill Lane,York,,,,,01904 496000
  5,123456789,"the id is over 8 bytes, and can't continue",123456789,"Fox, Cy",3 High St,Bath,BA1 1AA,,,,

  """

test "--held saves those who are held back, and changes neither the file nor the report"
    with scenarios {
  with_customers(trial, () => {
    stdout = """
      line 3, id "7": HELD BACK: postcode is required, but blank
        the old writer skipped this customer too

      line 5, id "123456789": HELD BACK: the id is over 8 bytes, and can't continue
        the old writer sent this customer
        id: "123456789"
          old: "12345678"

      Ignored column: "phone"
      {totals(sent: 1, held_back: 2, differing: 1, records: 1, old_records: 2)}
      """
    expect run_command("in out --held held") == CommandResult { exit_code: 1, stdout }
    expect read_file_bytes("held") == trial_held.bytes
    expect run_command("in plain") == CommandResult { exit_code: 1, stdout }
    expect read_file("out") == read_file("plain")
  })
}

test "HELD is refused as CUSTOMERS, with or without marks and corrections, and nothing is saved"
    with scenarios {
  input = each<Text>(trial_held, at_risk_held, at_risk_corrected_held, odd_ids_held(), edited_held)
  with_customers(input, () => {
    message = "CUSTOMERS has HELD's columns list_line and list_id, so give it with --fixes and the original list"
    expect_refusal(each("in out", "in new", "in out --held held"), 2, message)
    expect read_file("held") is none and read_file("new") is none
  })
}

test "HELD can't be CUSTOMERS or OUT, even an OUT that doesn't exist yet" with scenarios {
  with_customers(trial, () => {
    expect_refusal("in out --held ./in", 2, "HELD would overwrite CUSTOMERS")
    expect_refusal("in out --held ./out", 2, "HELD and OUT are the same file")
    expect_refusal("in new --held ./new", 2, "HELD and OUT are the same file")
    expect read_file("in") == trial and read_file("new") is none
  })
}

test "if HELD can't be saved, OUT is left as it was" with scenarios {
  with_customers(trial, () => {
    expect_refusal("in out --held absent/held", 3, `"absent/held": no such file or folder`)
  })
}

test "HELD is saved before OUT" with scenarios {
  with_customers(trial, () => {
    expect_refusal("in absent/out --held held", 3, `"absent/out": no such file or folder`)
    expect read_file("held") == trial_held
  })
}

test "HELD isn't saved by a run that's refused or fails a check" with scenarios {
  with_customers(header + ann, () => {
    Legacy.write.answer_next(TooManyRecords {})
    expect run_command("in out --held held").exit_code == 2
    Legacy.read.answer_next([])
    expect run_command("in out --held held").exit_code == 4
    expect read_file("held") is none and read_file("out") == "earlier"
  })
}

test "whatever fails, HELD is whole, and OUT is never newer than it" with scenarios {
  with_customers(trial, () => {
    if each(false, true) { write_file("held", "") }
    earlier_held = read_file("held")
    _ = run_command("in expected")
    var exit_code = 0
    simulate(() => { exit_code = run_command("in out --held held").exit_code })

    if read_file("out") == "earlier" {
      expect read_file("held") == earlier_held or read_file("held") == trial_held
      expect exit_code > 1
    } else {
      expect read_file("out") == read_file("expected") and read_file("held") == trial_held
    }
  })
}

const fixes_header = "list_line,list_id,id,name,street,city,postcode,street2,company,note\n"
const fix_for_cy = "5,123456789,9,\"Fox, Cy\",3 High St,Bath,BA1 1AA,,,\n"

test "one round's corrections are sent, and carry into the next round's HELD" with scenarios {
  with_customers(trial, () => {
    fix_for_bo = "3,7,7,Bo Day,9 Mill Lane,York,YO1 7HH,{flat},,\n"
    write_file("fixes", fixes_header + fix_for_cy.replace("Bath", "") + fix_for_bo)
    stdout = """
      line 3, id "7": sent
        street2: "Wellington Court Apartment 214"
          old: "Wellington Court Apa"
          new: whole

      line 5, id "9": HELD BACK: city is required, but blank
        the old writer skipped this customer too

      Ignored column: "phone"
      Corrected: 2
      {totals(sent: 2, held_back: 1, differing: 1, records: 3, old_records: 2)}
      """
    expect run_command("in out --fixes fixes --held again")
      == CommandResult { exit_code: 1, stdout }
    expect read_file("again") == """
      \u{feff}list_line,list_id,problem,id,name,street,city,postcode,street2,company,note,phone
      3,7,,7,Bo Day,9 Mill Lane,York,YO1 7HH,{flat},,,01904 496000
      5,123456789,"city is required, but blank",9,"Fox, Cy",3 High St,,BA1 1AA,,,,

      """
    expect run_command("in second --fixes again") == CommandResult { exit_code: 1, stdout }
    expect read_file("second") == read_file("out")
  })
}

test "once everyone is corrected, the file is complete and in the list's order" with scenarios {
  with_customers(trial, () => {
    write_file(
      "fixes",
      """
        ID,Name,Street,City,Postcode,Street2,Company,Note,List_Line,List_ID,rang on
        9,"Fox, Cy",3 High St,Bath,BA1 1AA,,,, 5 ,123456789,Monday
        7,Bo Day,9 Mill Lane,York,YO1 7HH,Flat 2,,,3,7,Tuesday

        """,
    )
    stdout = """
      Ignored column: "phone"
      Corrected: 2
      {totals(sent: 3, records: 3, old_records: 3)}
      """
    expect run_command("in out --fixes fixes") == CommandResult { stdout }
    records: List<Text> = [
      ann_record.replace("C1", "C7"),
      "C7       Bo Day                        9 Mill Lane                   York                YO1 7HH   Flat 2",
      "C9       Fox, Cy                       3 High St                     Bath                BA1 1AA",
    ]
    expect read_file("out") == file_of(records)
  })
}

test "FIXES that changes nothing is still counted in the report" with scenarios {
  with_customers(trial, () => {
    write_file("fixes", each(fixes_header, trial_held))
    stdout = run_command("in plain").stdout.replace("Sent:", "Corrected: 0\nSent:")
    expect run_command("in out --fixes fixes") == CommandResult { exit_code: 1, stdout }
    expect read_file("out") == read_file("plain")
  })
}

fn expect_bad_fixes(contents: [u8], cause: Str) {
  write_file("fixes", contents)
  expect_refusal("in out --fixes fixes --held held", 2, "\"fixes\": {cause}")
  expect read_file("held") is none
}

test "a refusal of FIXES names the file, the cause and the row, and saves nothing" with scenarios {
  with_customers(trial, () => {
    expect_refusal("in out --fixes absent", 2, `"absent": no such file or folder`)
    expect_bad_fixes([0xeb], "it isn't UTF-8 text")
    expect_bad_fixes(trial, "the header has no column named list_line")
    expect_bad_fixes(
      fixes_header + fix_for_cy + "3,8,8,Di Gee,4 High St,York,YO1 7HH,,,\n",
      "the row that begins on line 3 has a list_id that isn't the id of the customer at its list_line",
    )
    expect_bad_fixes(
      fixes_header + "2,7,7,Bo Day,9 Mill Lane,York,YO1 7HH,Flat 2,,\n",
      "the row that begins on line 2 names a customer who isn't held back",
    )
    expect_bad_fixes(
      fixes_header + "4,7,7,Bo Day,9 Mill Lane,York,YO1 7HH,Flat 2,,\n",
      "the row that begins on line 2 has a list_line on which no customer begins",
    )
    expect_bad_fixes(
      fixes_header + fix_for_cy + fix_for_cy,
      "the row that begins on line 3 names the same customer as an earlier row",
    )
    expect_bad_fixes(fixes_header + fixes_header, second_header(2))
    expect_bad_fixes(fixes_header + "3,7,\"7\n", "a quote isn't closed, on line 2")
  })
}

test "FIXES is never overwritten" with scenarios {
  with_customers(trial, () => {
    write_file("fixes", trial_held)
    expect_refusal("in ./fixes --fixes fixes", 2, "OUT would overwrite FIXES")
    expect_refusal("in out --fixes fixes --held ./fixes", 2, "HELD would overwrite FIXES")
    expect read_file("fixes") == trial_held
  })
}

test "HELD is accepted back even if it has a header's names on one row" with scenarios {
  with_customers("id,name,street,city,postcode,kind\n7,Bo,2 Low St,York,,id\n", () => {
    write_file("fixes", fixes_header + "2,7,7,name,street,city,postcode,,,\n")
    expect run_command("in out --fixes fixes --held held").exit_code == 0
    expect run_command("in second --fixes held").exit_code == 0
    expect read_file("second") == read_file("out")
  })
}

// A spreadsheet would change some of each customer's cells.
const at_risk = """
  id,name,street,city,postcode,company,+phone
  1,Ann Lee,1 Elm St,Boston,02134,@Home Care,+1 617 555 0100
  007,Bo Day,9 Mill Lane,,02139,,+1 617 555 0101
  =1+1,Cy Fox,,Salem,01970,"-Plus, Ltd",
  0,Di Gee,4 High St,,10115,,01904 496000

  """

const at_risk_held = """
  \u{feff}list_line,list_id,problem,id,name,street,city,postcode,street2,company,note,'+phone
  3,'007,"city is required, but blank",'007,Bo Day,9 Mill Lane,,'02139,,,,'+1 617 555 0101
  4,'=1+1,"street is required, but blank",'=1+1,Cy Fox,,Salem,'01970,,"'-Plus, Ltd",,
  5,0,"city is required, but blank",0,Di Gee,4 High St,,10115,,,,01904 496000

  """

test "HELD has the marks, and the report doesn't" with scenarios {
  with_customers(at_risk, () => {
    stdout = """
      line 3, id "007": HELD BACK: city is required, but blank
        the old writer skipped this customer too

      line 4, id "=1+1": HELD BACK: street is required, but blank
        the old writer skipped this customer too

      line 5, id "0": HELD BACK: city is required, but blank
        the old writer skipped this customer too

      Ignored column: "+phone"
      {totals(sent: 1, held_back: 3, records: 1, old_records: 1)}
      """
    expect run_command("in out --held held") == CommandResult { exit_code: 1, stdout }
    expect read_file_bytes("held") == at_risk_held.bytes
    expect run_command("in plain") == CommandResult { exit_code: 1, stdout }
    expect read_file("out") == read_file("plain")
  })
}

const held_titles =
  "\u{feff}list_line,list_id,problem,id,name,street,city,postcode,street2,company,note"

// The report on a customer who is held back for a blank postcode.
fn lacks_postcode(line: Int, id: Str) -> Text {
  """
    line {line}, id "{id}": HELD BACK: postcode is required, but blank
      the old writer skipped this customer too


    """
}

// Ids as they're typed, once they're cleaned, and as HELD has them.
const odd_ids: List<(Text, Text, Text)> = [
  ("+2", "+2", "'+2"),
  ("  -3", "-3", "'-3"),
  ("\t@4", "@4", "'@4"),
  ("00", "00", "'00"),
  ("07A", "07A", "07A"),
  ("0 7", "0 7", "0 7"),
  ("1=1", "1=1", "1=1"),
  ("100", "100", "100"),
]

// The HELD for customers who have those ids, and no postcode.
fn odd_ids_held() -> Text {
  var held = "{held_titles}\n"
  for i, (_, _, id) in odd_ids {
    held.add("{i + 2},{id},\"postcode is required, but blank\",{id},Bo Day,9 Mill Lane,York,,,,\n")
  }

  held
}

test "a cell is marked by how it begins once it's cleaned" with scenarios {
  rows = odd_ids.map(((typed, _, _)) => "{typed},Bo Day,9 Mill Lane,York,\n")
  with_customers(header + rows.join(""), () => {
    findings = List.filled_by(8, i => lacks_postcode(i + 2, odd_ids[i].1))
    stdout = findings.join("") + totals(held_back: 8)
    expect run_command("in out --held held") == CommandResult { exit_code: 1, stdout }
    expect read_file("held") == odd_ids_held()
  })
}

// Their HELD, once Bo has a new id and Di has been corrected.
const at_risk_corrected_held = """
  {held_titles},'+phone
  3,'007,"city is required, but blank",'0042,Bo Day,9 Mill Lane,,'02139,,,,'+1 617 555 0101
  4,'=1+1,"street is required, but blank",'=1+1,Cy Fox,,Salem,'01970,,"'-Plus, Ltd",,
  5,0,,0,Di Gee,4 High St,Boston,'02134,,'@Home Care of Greater Boston Incorporated,,01904 496000

  """

test "corrections are marked too, and their marks are never sent" with scenarios {
  with_customers(at_risk, () => {
    rows = """
      3,007,0042,Bo Day,9 Mill Lane,,02139,,,
      5,0,0,Di Gee,4 High St,Boston,02134,,@Home Care of Greater Boston Incorporated,

      """
    write_file("fixes", fixes_header + rows)
    stdout = """
      line 3, id "0042": HELD BACK: city is required, but blank
        the old writer skipped this customer too

      line 4, id "=1+1": HELD BACK: street is required, but blank
        the old writer skipped this customer too

      line 5, id "0": sent
        company: "@Home Care of Greater Boston Incorporated"
          old: "@Home Care of Greater Boston I"
          new: whole

      Ignored column: "+phone"
      Corrected: 2
      {totals(sent: 2, held_back: 2, differing: 1, records: 3, old_records: 2)}
      """
    expect run_command("in out --fixes fixes --held held") == CommandResult { exit_code: 1, stdout }
    expect read_file("held") == at_risk_corrected_held

    expect run_command("in third --fixes held") == CommandResult { exit_code: 1, stdout }
    expect read_file("third") == read_file("out")
  })
}

test "an apostrophe in CUSTOMERS is sent, and takes up room" with scenarios {
  input = """
    id,name,street,city,postcode
    '0000007,Ann Lee,1 Elm St,Boston,02134
    '00000008,Bo Day,9 Mill Lane,Boston,02139
    00000009,=Cy Fox,3 High St,Salem,01970

    """
  with_customers(input, () => {
    stdout = """
      line 3, id "'00000008": HELD BACK: the id is over 8 bytes, and can't continue
        the old writer sent this customer
        id: "'00000008"
          old: "'0000000"

      {totals(sent: 2, held_back: 1, differing: 1, records: 2, old_records: 3)}
      """
    expect run_command("in out") == CommandResult { exit_code: 1, stdout }
    records: List<Text> = [
      "C'0000007Ann Lee                       1 Elm St                      Boston              02134",
      "C00000009=Cy Fox                       3 High St                     Salem               01970",
    ]
    expect read_file("out") == file_of(records)
  })
}

// Di has no street, and Ed has no city.
const two_held = header + """
  1,Ann Lee,1 Elm St,Boston,02134
  4,Di Gee,,Salem,01970
  '55,Ed Hay,5 Elm St,,12207

  """

// Their HELD, once the office has filled in Di's street and added to her postcode.
const edited_held = """
  \u{feff}list_line,list_id,problem,id,name,street,city,postcode,street2,company,note
  3,4,"street is required, but blank",4,Di Gee,4 High St,Salem,'01970-1234,,,
  4,''55,"city is required, but blank",''55,Ed Hay,5 Elm St,,12207,,,

  """

fn held_in_use(name: Str, cause: Str = "has other contents") -> Text {
  "HELD {name} already exists and {cause}, so delete it or choose another name"
}

test "repeating a command doesn't erase the corrections in HELD" with scenarios {
  with_customers(two_held, () => {
    expect run_command("in first --held round1.csv").exit_code == 1
    write_file("round1.csv", edited_held)
    expect_refusal("in out --held round1.csv", 2, held_in_use("round1.csv"))
    expect read_file_bytes("round1.csv") == edited_held.bytes
  })
}

test "a HELD that's empty, or has just what would be saved, is accepted" with scenarios {
  with_customers(trial, () => {
    write_file("held", each("", trial_held))
    expect run_command("in out --held held") == run_command("in plain")
    expect read_file_bytes("held") == trial_held.bytes and read_file("out") == read_file("plain")
  })
}

test "any other file is kept, however little it differs" with scenarios {
  others: List<List<u8>> = [
    concat([trial_held, "\n"]),
    concat([trial_held.trim_suffix("\n")]),
    concat([trial_held.trim_prefix("\u{feff}")]),
    concat([trial_held.replace("York", "Hull")]),
    ['\n'],
    [0xeb],
  ]
  with_customers(trial, () => {
    contents = each(others)
    write_file("held", contents)
    expect_refusal("in out --held held", 2, held_in_use("held"))
    expect read_file_bytes("held") == contents
  })
}

test "a HELD that can't be read is refused, whatever it has" with scenarios {
  with_customers(trial, () => {
    contents = each("", trial_held, "corrections")
    write_file("held", contents)
    file_details.chmod("held", each(0, 0o200))
    cause = `can't be read ("held": access is denied)`
    expect_refusal("in out --held held", 2, held_in_use("held", cause))
    expect read_file_bytes("held") == contents.bytes
  })
}

test "one command, run twice at once, doesn't refuse its own HELD" with scenarios {
  with_customers(trial, () => check_concurrent("in out --held held", "in out --held held"))
}

test "flat numbers under a title that's nearly street2 refuse the list" with scenarios {
  (title, shown) = each(
    ("Street 2", `"Street 2"`),
    ("street_2", "street_2"),
    ("street2\u{a0}", "\"street2\u{a0}\""),
  )
  with_customers("{header.trim()},{title}\n{ann.trim()},Flat 2\n", () => {
    message = "the column {shown} would be left out of the addresses, so name it street2"
    expect_refusal(each("in out", "in out --held held"), 2, message)
    expect read_file("held") is none
  })
}

test "beside a street2 column such a title is ignored, as are address2 and a lone list_id"
    with scenarios {
  input = "{header.trim()},street2,street_2,address2,list_id\n{ann.trim()},Flat 2,x,y,z\n"
  with_customers(input, () => {
    stdout = """
      Ignored column: "street_2"
      Ignored column: "address2"
      Ignored column: "list_id"
      {totals(sent: 1, records: 1, old_records: 1)}
      """
    expect run_command("in out") == CommandResult { stdout }
    expect read_file("out") == file_of(["{ann_record}   Flat 2"])
  })
}

test "a mark that's left on an edited postcode isn't sent" with scenarios {
  with_customers(header + "4,Di Gee,,Salem,01970\n", () => {
    postcode = each("12207", "01970-1234")
    expect run_command("in out --held held").exit_code == 1
    saved = read_file("held") else ""
    write_file("held", saved.replace(",,Salem,'01970", ",4 High St,Salem,'{postcode}"))
    expect run_command("in out --fixes held").exit_code == 0
    di = "C4       Di Gee                        4 High St                     Salem               "
    expect read_file("out") == file_of([di + postcode])
  })
}

test "a second round can be repeated, and its HELD given back" with scenarios {
  with_customers(two_held, () => {
    write_file("round1", edited_held)
    stdout = """
      line 4, id "'55": HELD BACK: city is required, but blank
        the old writer skipped this customer too

      Corrected: 1
      {totals(sent: 2, held_back: 1, records: 2, old_records: 2)}
      """
    expected = CommandResult { exit_code: 1, stdout }
    for _ in 0..2 {
      expect run_command("in out --fixes round1 --held round2") == expected
    }

    // Di has no problem now, and her longer postcode needs no mark.
    expect read_file("round2") == """
      {held_titles}
      3,4,,4,Di Gee,4 High St,Salem,01970-1234,,,
      4,''55,"city is required, but blank",''55,Ed Hay,5 Elm St,,12207,,,

      """
    expect run_command("in second --fixes round2") == expected
    expect read_file("second") == read_file("out")
  })
}

test "a correction loses one apostrophe before a digit, and none before a letter" with scenarios {
  typed = ["'12207", "''12207", "'0", "'7A", "'t Hooft", "'LS1", "'"]
  ids = ["12207", "'12207", "0", "7A", "'t Hooft", "'LS1", "'"]
  bo = "Bo Day,9 Mill Lane,York,"
  with_customers(header + List.filled_by(7, i => "{i + 1},{bo}\n").join(""), () => {
    rows = List.filled_by(7, i => "{i + 2},{i + 1},{typed[i]},{bo},,,\n")
    write_file("fixes", fixes_header + rows.join(""))
    stdout = List.filled_by(7, i => lacks_postcode(i + 2, ids[i])).join("")
      + "Corrected: 7\n"
      + totals(held_back: 7)
    expect run_command("in out --fixes fixes") == CommandResult { exit_code: 1, stdout }
  })
}

test "taking the mark off list_id doesn't undo a correction" with scenarios {
  with_customers(header + "007,Ann,1 High St,,'02134\n", () => {
    write_file("round1", fixes_header + "2,'007,'007,Ann,1 High St,Boston,02134,,,\n")
    expect run_command("in first --fixes round1 --held round2").exit_code == 0
    saved = read_file("round2") else ""
    expect saved == "{held_titles}\n2,'007,,'007,Ann,1 High St,Boston,'02134,,,\n"

    write_file("round2", saved.replace("2,'007,,", "2,007,,"))
    expect run_command("in out --fixes round2").exit_code == 0
    corrected = "C007     Ann                           1 High St                     Boston              02134"
    expect read_file("out") == file_of([corrected])
  })
}

test "a cell that's just as CUSTOMERS has it loses its mark, whatever list_id has" with scenarios {
  rows = """
    007,Ann,1 High St,,'02134
    008,Bo,2 High St,,'02134
    009,Cy,3 High St,,'02134

    """
  with_customers(header + rows, () => {
    fix_rows = """
      2,007,'007,Ann,1 High St,,'02134,,,
      3,'008,'008,Bo,2 High St,,'02134,,,
      4,009,009,Cy,3 High St,,''02134,,,

      """
    write_file("fixes", fixes_header + fix_rows)
    stdout = """
      line 2, id "007": HELD BACK: city is required, but blank
        the old writer skipped this customer too

      line 3, id "008": HELD BACK: city is required, but blank
        the old writer skipped this customer too

      line 4, id "009": HELD BACK: city is required, but blank
        the old writer skipped this customer too

      Corrected: 2
      {totals(held_back: 3)}
      """
    expect run_command("in out --fixes fixes") == CommandResult { exit_code: 1, stdout }
  })
}
