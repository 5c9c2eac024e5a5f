// Which files a run may replace, and what's left when a save fails.
import file_details
import server/scenarios {
  check_all_or_nothing, check_concurrent, read_file, read_file_bytes, run_command, start_command,
  write_file,
}
import ../main { expect_refusal, with_customers }
import ./lists { ann, ann_and_bo, edited_held, header, trial, trial_held, two_held }

test "the customers are never overwritten" with scenarios {
  with_customers(header + ann, () => {
    expect_refusal("in ./in", 2, "OUT would overwrite CUSTOMERS")
    expect read_file("in") == header + ann
  })
}

test "HELD can't be CUSTOMERS or OUT, even an OUT that doesn't exist yet" with scenarios {
  with_customers(trial, () => {
    expect_refusal("in out --held ./in", 2, "HELD would overwrite CUSTOMERS")
    expect_refusal("in out --held ./out", 2, "HELD and OUT are the same file")
    expect_refusal("in new --held ./new", 2, "HELD and OUT are the same file")
    expect read_file("in") == trial and read_file("new") is none
  })
}

test "FIXES is never overwritten" with scenarios {
  with_customers(trial, () => {
    write_file("fixes", trial_held)
    expect_refusal("in ./fixes --fixes fixes", 2, "OUT would overwrite FIXES")
    expect_refusal("in out --fixes fixes --held ./fixes", 2, "HELD would overwrite FIXES")
    expect read_file("fixes") == trial_held
  })
}

fn held_in_use(name: Str, cause: Str = "has other contents") -> Text {
  "HELD {name} already exists and {cause}, so delete it or choose another name"
}

test "repeating a command doesn't erase the corrections in HELD" with scenarios {
  with_customers(two_held, () => {
    expect run_command("in first --held round1.csv").exit_code == 1
    write_file("round1.csv", edited_held)
    expect_refusal("in out --held round1.csv", 2, held_in_use("round1.csv"))
    expect read_file_bytes("round1.csv") == edited_held.bytes
  })
}

test "a HELD that's empty, or has just what would be saved, is accepted" with scenarios {
  with_customers(trial, () => {
    write_file("held", each("", trial_held))
    expect run_command("in out --held held") == run_command("in plain")
    expect read_file_bytes("held") == trial_held.bytes and read_file("out") == read_file("plain")
  })
}

test "any other file is kept, however little it differs" with scenarios {
  others: List<List<u8>> = [
    concat([trial_held, "\n"]),
    concat([trial_held.trim_suffix("\n")]),
    concat([trial_held.trim_prefix("\u{feff}")]),
    concat([trial_held.replace("York", "Hull")]),
    ['\n'],
    [0xeb],
  ]
  with_customers(trial, () => {
    contents = each(others)
    write_file("held", contents)
    expect_refusal("in out --held held", 2, held_in_use("held"))
    expect read_file_bytes("held") == contents
  })
}

test "a HELD that can't be read is refused, whatever it has" with scenarios {
  with_customers(trial, () => {
    contents = each("", trial_held, "corrections")
    write_file("held", contents)
    file_details.chmod("held", each(0, 0o200))
    cause = `can't be read ("held": access is denied)`
    expect_refusal("in out --held held", 2, held_in_use("held", cause))
    expect read_file_bytes("held") == contents.bytes
  })
}

test "one command, run twice at once, doesn't refuse its own HELD" with scenarios {
  with_customers(trial, () => check_concurrent("in out --held held", "in out --held held"))
}

test "a file that can't be saved has no report" with scenarios {
  with_customers(
    header + ann,
    () => expect_refusal("in absent/out", 3, `"absent/out": no such file or folder`),
  )
}

test "a report that's lost isn't a success" with scenarios {
  with_customers(header + ann, () => {
    process = start_command("in out")
    process.close_output()
    expect process.wait_for_exit(1m) == 3
  })
}

test "if HELD can't be saved, OUT is left as it was" with scenarios {
  with_customers(each<Text>(trial, ann_and_bo), () => {
    expect_refusal("in out --held absent/held", 3, `"absent/held": no such file or folder`)
  })
}

test "HELD is saved before OUT" with scenarios {
  with_customers(trial, () => {
    expect_refusal("in absent/out --held held", 3, `"absent/out": no such file or folder`)
    expect read_file("held") == trial_held
  })
}

test "whatever fails, the file is the earlier one or the whole new one" with scenarios {
  with_customers(header + ann, () => check_all_or_nothing("in out"))
}

test "whatever fails, HELD is whole, and OUT is never newer than it" with scenarios {
  with_customers(trial, () => {
    if each(false, true) { write_file("held", "") }
    earlier_held = read_file("held")
    _ = run_command("in expected")
    var exit_code = 0
    simulate(() => { exit_code = run_command("in out --held held").exit_code })

    if read_file("out") == "earlier" {
      expect read_file("held") == earlier_held or read_file("held") == trial_held
      expect exit_code > 1
    } else {
      expect read_file("out") == read_file("expected") and read_file("held") == trial_held
    }
  })
}
