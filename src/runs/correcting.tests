// Saving those who are held back with --held, and correcting them with --fixes.
import server/scenarios { CommandResult, read_file, read_file_bytes, run_command, write_file }
import ../helpers { file_of }
import ../main { expect_refusal, lacks_postcode, second_header, totals, with_customers }
import ./lists {
  ann_and_bo, ann_record, edited_held, fixes_header, flat, held_titles, trial, trial_held, two_held,
}

test "--held saves those who are held back, and changes neither the file nor the report"
    with scenarios {
  with_customers(trial, () => {
    stdout = """
      line 3, id "7": HELD BACK: postcode is required, but blank
        the old writer skipped this customer too

      line 5, id "123456789": HELD BACK: the id is over 8 bytes, and can't continue
        the old writer sent this customer
        id: "123456789"
          old: "12345678"

      Ignored column: "phone"
      {totals(sent: 1, held_back: 2, differing: 1, records: 1, old_records: 2)}
      """
    expect run_command("in out --held held") == CommandResult { exit_code: 1, stdout }
    expect read_file_bytes("held") == trial_held.bytes
    expect run_command("in plain") == CommandResult { exit_code: 1, stdout }
    expect read_file("out") == read_file("plain")
  })
}

test "an empty file is replaced by HELD, which can then be given back" with scenarios {
  with_customers(ann_and_bo, () => {
    write_file("held", "")
    finding = lacks_postcode(3, "2")
    ending = totals(sent: 1, held_back: 1, records: 1, old_records: 1)
    expect run_command("in out --held held")
      == CommandResult { exit_code: 1, stdout: finding + ending }
    expect run_command("in second --fixes held")
      == CommandResult { exit_code: 1, stdout: "{finding}Corrected: 0\n{ending}" }
    expect read_file("second") == read_file("out")
  })
}

// These are for the lists `trial` and `ann_and_bo`.
const fix_for_cy = "5,123456789,9,\"Fox, Cy\",3 High St,Bath,BA1 1AA,,,\n"
const fix_for_bo = "3,2,2,Bo Day,9 Mill Lane,York,YO1 7HH,,,\n"

test "one round's corrections are sent, and carry into the next round's HELD" with scenarios {
  with_customers(trial, () => {
    fix_with_flat = "3,7,7,Bo Day,9 Mill Lane,York,YO1 7HH,{flat},,\n"
    write_file("fixes", fixes_header + fix_for_cy.replace("Bath", "") + fix_with_flat)
    stdout = """
      line 3, id "7": sent
        street2: "Wellington Court Apartment 214"
          old: "Wellington Court Apa"
          new: whole

      line 5, id "9": HELD BACK: city is required, but blank
        the old writer skipped this customer too

      Ignored column: "phone"
      Corrected: 2
      {totals(sent: 2, held_back: 1, differing: 1, records: 3, old_records: 2)}
      """
    expect run_command("in out --fixes fixes --held again")
      == CommandResult { exit_code: 1, stdout }
    expect read_file("again") == """
      \u{feff}list_line,list_id,problem,id,name,street,city,postcode,street2,company,note,phone
      3,7,,7,Bo Day,9 Mill Lane,York,YO1 7HH,{flat},,,01904 496000
      5,123456789,"city is required, but blank",9,"Fox, Cy",3 High St,,BA1 1AA,,,,

      """
    expect run_command("in second --fixes again") == CommandResult { exit_code: 1, stdout }
    expect read_file("second") == read_file("out")
  })
}

test "a second round can be repeated, and its HELD given back" with scenarios {
  with_customers(two_held, () => {
    write_file("round1", edited_held)
    stdout = """
      line 4, id "'55": HELD BACK: city is required, but blank
        the old writer skipped this customer too

      Corrected: 1
      {totals(sent: 2, held_back: 1, records: 2, old_records: 2)}
      """
    expected = CommandResult { exit_code: 1, stdout }
    for _ in 0..2 {
      expect run_command("in out --fixes round1 --held round2") == expected
    }

    // Di has no problem now, and her longer postcode needs no mark.
    expect read_file("round2") == """
      {held_titles}
      3,4,,4,Di Gee,4 High St,Salem,01970-1234,,,
      4,''55,"city is required, but blank",''55,Ed Hay,5 Elm St,,12207,,,

      """
    expect run_command("in second --fixes round2") == expected
    expect read_file("second") == read_file("out")
  })
}

test "once everyone is corrected, the file is complete and in the list's order" with scenarios {
  with_customers(trial, () => {
    write_file(
      "fixes",
      """
        ID,Name,Street,City,Postcode,Street2,Company,Note,List_Line,List_ID,rang on
        9,"Fox, Cy",3 High St,Bath,BA1 1AA,,,, 5 ,123456789,Monday
        7,Bo Day,9 Mill Lane,York,YO1 7HH,Flat 2,,,3,7,Tuesday

        """,
    )
    stdout = """
      Ignored column: "phone"
      Corrected: 2
      {totals(sent: 3, records: 3, old_records: 3)}
      """
    expect run_command("in out --fixes fixes") == CommandResult { stdout }
    records: List<Text> = [
      ann_record.replace("C1", "C7"),
      "C7       Bo Day                        9 Mill Lane                   York                YO1 7HH   Flat 2",
      "C9       Fox, Cy                       3 High St                     Bath                BA1 1AA",
    ]
    expect read_file("out") == file_of(records)
  })
}

test "FIXES that changes nothing is still counted in the report" with scenarios {
  with_customers(trial, () => {
    write_file("fixes", each(fixes_header, trial_held))
    stdout = run_command("in plain").stdout.replace("Sent:", "Corrected: 0\nSent:")
    expect run_command("in out --fixes fixes") == CommandResult { exit_code: 1, stdout }
    expect read_file("out") == read_file("plain")
  })
}

test "of two FIXES, the last is taken" with scenarios {
  with_customers(ann_and_bo, () => {
    write_file("first", fixes_header)
    write_file("last", fixes_header + fix_for_bo)
    stdout = "Corrected: 1\n" + totals(sent: 2, records: 2, old_records: 2)
    expect run_command("in out --fixes first --fixes last") == CommandResult { stdout }
  })
}

test "a name that the customer has in an ignored column doesn't make a second header of FIXES"
    with scenarios {
  with_customers("id,name,street,city,postcode, Kind ,KIND\n7,Bo,2 Low St,York,,id,x\n", () => {
    write_file("fixes", "{fixes_header.trim()},Kind\n2,7,7,name,street,city,postcode,,,,id\n")
    stdout = """
      Ignored column: "kind"
      Ignored column: "kind"
      Corrected: 1
      {totals(sent: 1, records: 1, old_records: 1)}
      """
    expect run_command("in out --fixes fixes") == CommandResult { stdout }
  })
}

test "HELD is accepted back even if it has a header's names on one row" with scenarios {
  with_customers("id,name,street,city,postcode,kind\n7,Bo,2 Low St,York,,id\n", () => {
    write_file("fixes", fixes_header + "2,7,7,name,street,city,postcode,,,\n")
    expect run_command("in out --fixes fixes --held held").exit_code == 0
    expect run_command("in second --fixes held").exit_code == 0
    expect read_file("second") == read_file("out")
  })
}

fn expect_bad_fixes(contents: [u8], cause: Str) {
  write_file("fixes", contents)
  expect_refusal("in out --fixes fixes --held held", 2, "\"fixes\": {cause}")
  expect read_file("held") is none
}

test "a refusal of FIXES names the file, the cause and the row, and saves nothing" with scenarios {
  with_customers(trial, () => {
    expect_refusal("in out --fixes absent", 2, `"absent": no such file or folder`)
    expect_bad_fixes([0xeb], "it isn't UTF-8 text")
    expect_bad_fixes(trial, "the header has no column named list_line")
    expect_bad_fixes(
      fixes_header + fix_for_cy + "3,8,8,Di Gee,4 High St,York,YO1 7HH,,,\n",
      "the row that begins on line 3 has a list_id that isn't the id of the customer at its list_line",
    )
    expect_bad_fixes(
      fixes_header + "2,7,7,Bo Day,9 Mill Lane,York,YO1 7HH,Flat 2,,\n",
      "the row that begins on line 2 names a customer who isn't held back",
    )
    expect_bad_fixes(
      fixes_header + "4,7,7,Bo Day,9 Mill Lane,York,YO1 7HH,Flat 2,,\n",
      "the row that begins on line 2 has a list_line on which no customer begins",
    )
    expect_bad_fixes(
      fixes_header + fix_for_cy + fix_for_cy,
      "the row that begins on line 3 names the same customer as an earlier row",
    )
    expect_bad_fixes(fixes_header + fixes_header, second_header(2))
    expect_bad_fixes(fixes_header + "3,7,\"7\n", "a quote isn't closed, on line 2")
  })
}

test "a zero before list_line doesn't let a customer be named twice" with scenarios {
  with_customers(ann_and_bo, () => {
    expect_bad_fixes(
      "{fixes_header}{fix_for_bo}0{fix_for_bo}",
      "the row that begins on line 3 names the same customer as an earlier row",
    )
  })
}
