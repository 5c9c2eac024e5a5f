// Which lists are accepted as CUSTOMERS, and which are refused.
import server/scenarios { CommandResult, read_file, run_command, write_file }
import ../helpers { file_of }
import ../main { expect_refusal, second_header, totals, with_customers }
import ./lists {
  ann, ann_record, at_risk_corrected_held, at_risk_held, edited_held, header, odd_ids_held,
  trial_held,
}

test "a list with only a header gives a file of no customers" with scenarios {
  with_customers(header, () => {
    expect run_command("in out") == CommandResult { stdout: totals() }
    expect read_file("out") == file_of([])
  })
}

test "a list may have a byte-order mark, CR LF, a blank line and its columns in any order"
    with scenarios {
  name = "The Executors of the Estate of the late Sir Reginald Fortescue-Smythe, Baronet"
  street = "The Old Gamekeeper's Cottage, Lower Home Farm, Great Snoring Road, Little Snoring"
  input = """
    \u{feff}Postcode, City ,street,NAME,id\r
    \r
    YO1 7HH,York,12 Mill Lane,Dr Marie-Christine Dupont-Lefèvre,2\r
    NR21 0HW,Fakenham,"{street}","{name}",4\r

    """
  with_customers(input, () => {
    stdout = """
      line 3, id "2": sent
        name: "Dr Marie-Christine Dupont-Lefèvre"
          old: "Dr Marie-Christine Dupont-Lef\u{fffd}", cut in the middle of a character
          new: whole

      line 4, id "4": HELD BACK: required fields need 4 continuations (name 2, street 2), and the limit is 3
        the old writer sent this customer
        name: "{name}"
          old: "The Executors of the Estate of"
        street: "{street}"
          old: "The Old Gamekeeper's Cottage,"

      {totals(sent: 1, held_back: 1, differing: 2, records: 2, old_records: 2)}
      """
    expect run_command("in out") == CommandResult { exit_code: 1, stdout }
  })
}

test "a list that's cut off inside its last cell is taken as it is" with scenarios {
  with_customers(header + ann.trim_suffix("1 4AP\n"), () => {
    expect run_command("in out").exit_code == 0
    expect read_file("out") == file_of([ann_record.trim_suffix("1 4AP")])
  })
}

test "input that can't be read leaves the earlier file alone" with scenarios {
  with_customers(header + ann + "2,Bo\n", () => {
    expect_refusal("in out", 2, "a row has a different number of cells than the header, on line 3")
    expect_refusal("absent out", 2, `"absent": no such file or folder`)
    write_file("in", "id,name\n")
    expect_refusal("in out", 2, "the header has no column named street")
    write_file("in", concat([header, "1,Zo", [0xeb], ",1 High St,Leeds,LS1\n"]))
    expect_refusal("in out", 2, `"in": it isn't UTF-8 text`)
  })
}

test "a misspelled column is left out of the file, and named in the report" with scenarios {
  with_customers("compnay," + header + "Acme," + ann, () => {
    ran = run_command("in out")
    expect ran.exit_code == 0 and ran.stdout.lines()[0] == `Ignored column: "compnay"`
    expect read_file("out") == file_of([ann_record])
  })
}

test "flat numbers under a title that's nearly street2 refuse the list" with scenarios {
  (title, shown) = each(
    ("Street 2", `"Street 2"`),
    ("street_2", "street_2"),
    ("street2\u{a0}", "\"street2\u{a0}\""),
  )
  with_customers("{header.trim()},{title}\n{ann.trim()},Flat 2\n", () => {
    message = "the column {shown} would be left out of the addresses, so name it street2"
    expect_refusal(each("in out", "in out --held held"), 2, message)
    expect read_file("held") is none
  })
}

test "beside a street2 column such a title is ignored, as are address2 and a lone list_id"
    with scenarios {
  input = "{header.trim()},street2,street_2,address2,list_id\n{ann.trim()},Flat 2,x,y,z\n"
  with_customers(input, () => {
    stdout = """
      Ignored column: "street_2"
      Ignored column: "address2"
      Ignored column: "list_id"
      {totals(sent: 1, records: 1, old_records: 1)}
      """
    expect run_command("in out") == CommandResult { stdout }
    expect read_file("out") == file_of(["{ann_record}   Flat 2"])
  })
}

test "HELD is refused as CUSTOMERS, with or without marks and corrections, and nothing is saved"
    with scenarios {
  input = each<Text>(trial_held, at_risk_held, at_risk_corrected_held, odd_ids_held(), edited_held)
  with_customers(input, () => {
    message = "CUSTOMERS has HELD's columns list_line and list_id, so give it with --fixes and the original list"
    expect_refusal(each("in out", "in new", "in out --held held"), 2, message)
    expect read_file("held") is none and read_file("new") is none
  })
}

fn stray_quote(line: Int) -> Text {
  "the row that begins on line {line} seems to have swallowed the next (look for a stray quote)"
}

test "ditto marks that make two customers into one refuse the list" with scenarios {
  ditto_cities = header + ann + "2,Bo,2 Hi St,\",LS1\n3,Cy,3 Hi St,\",LS2\n"
  ditto_phones = """
    id,name,street,city,postcode,phone
    1,Ann Lee,"Flat 2
    1 High St",Leeds,LS1 4AP,0113 496 0000
    2,Bo Day,2 High St,Leeds,LS1 4AP,"
    3,Cy Fox,3 High St,Leeds,LS1 4AP,"

    """
  with_customers(ditto_cities, () => {
    expect_refusal("in out", 2, stray_quote(3))
    write_file("in", ditto_phones)
    expect_refusal("in out", 2, stray_quote(4))
  })
}

test "the header of a second list isn't sent as a customer" with scenarios {
  swapped = "Name,ID,Street,City,Postcode\nBo Day,2,2 High St,York,YO1 7HH\n"
  after_byte_order_mark = """
    2,Bo Day,2 High St,York,YO1 7HH
    \u{feff}id, name ,street,city,postcode
    3,Cy Fox,3 High St,York,YO1 7HH

    """
  with_customers(header + ann + swapped, () => {
    expect_refusal("in out", 2, second_header(3))
    write_file("in", header + ann + after_byte_order_mark)
    expect_refusal("in out", 2, second_header(4))
  })
}

test "an address on two lines, many commas on one, or a few columns' names are all accepted"
    with scenarios {
  rows = """
    1,"Lee, Ann","Flat 2, The Mews,
    1 High St",Leeds,LS1 4AP
    2,"Day, Bo","Flat 3, Mews, 2, High St",Leeds,LS1 4AP
    3,Name,Street,City,LS1 4AP

    """
  with_customers(header + rows, () => {
    stdout = totals(sent: 3, records: 3, old_records: 3)
    expect run_command("in out") == CommandResult { stdout }
  })
}
