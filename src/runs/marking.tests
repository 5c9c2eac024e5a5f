// The marks that HELD puts on cells, and that FIXES takes off.
import server/scenarios { CommandResult, read_file, read_file_bytes, run_command, write_file }
import ../helpers { file_of }
import ../main { lacks_postcode, totals, with_customers }
import ./lists {
  at_risk, at_risk_corrected_held, at_risk_held, fixes_header, header, held_titles, odd_ids,
  odd_ids_held,
}

test "HELD has the marks, and the report doesn't" with scenarios {
  with_customers(at_risk, () => {
    stdout = """
      line 3, id "007": HELD BACK: city is required, but blank
        the old writer skipped this customer too

      line 4, id "=1+1": HELD BACK: street is required, but blank
        the old writer skipped this customer too

      line 5, id "0": HELD BACK: city is required, but blank
        the old writer skipped this customer too

      Ignored column: "+phone"
      {totals(sent: 1, held_back: 3, records: 1, old_records: 1)}
      """
    expect run_command("in out --held held") == CommandResult { exit_code: 1, stdout }
    expect read_file_bytes("held") == at_risk_held.bytes
    expect run_command("in plain") == CommandResult { exit_code: 1, stdout }
    expect read_file("out") == read_file("plain")
  })
}

test "a cell is marked by how it begins once it's cleaned" with scenarios {
  rows = odd_ids.map(((typed, _, _)) => "{typed},Bo Day,9 Mill Lane,York,\n")
  with_customers(header + rows.join(""), () => {
    findings = List.filled_by(8, i => lacks_postcode(i + 2, odd_ids[i].1))
    stdout = findings.join("") + totals(held_back: 8)
    expect run_command("in out --held held") == CommandResult { exit_code: 1, stdout }
    expect read_file("held") == odd_ids_held()
  })
}

test "corrections are marked too, and their marks are never sent" with scenarios {
  with_customers(at_risk, () => {
    rows = """
      3,007,0042,Bo Day,9 Mill Lane,,02139,,,
      5,0,0,Di Gee,4 High St,Boston,02134,,@Home Care of Greater Boston Incorporated,

      """
    write_file("fixes", fixes_header + rows)
    stdout = """
      line 3, id "0042": HELD BACK: city is required, but blank
        the old writer skipped this customer too

      line 4, id "=1+1": HELD BACK: street is required, but blank
        the old writer skipped this customer too

      line 5, id "0": sent
        company: "@Home Care of Greater Boston Incorporated"
          old: "@Home Care of Greater Boston I"
          new: whole

      Ignored column: "+phone"
      Corrected: 2
      {totals(sent: 2, held_back: 2, differing: 1, records: 3, old_records: 2)}
      """
    expect run_command("in out --fixes fixes --held held") == CommandResult { exit_code: 1, stdout }
    expect read_file("held") == at_risk_corrected_held

    expect run_command("in third --fixes held") == CommandResult { exit_code: 1, stdout }
    expect read_file("third") == read_file("out")
  })
}

test "an apostrophe in CUSTOMERS is sent, and takes up room" with scenarios {
  input = """
    id,name,street,city,postcode
    '0000007,Ann Lee,1 Elm St,Boston,02134
    '00000008,Bo Day,9 Mill Lane,Boston,02139
    00000009,=Cy Fox,3 High St,Salem,01970

    """
  with_customers(input, () => {
    stdout = """
      line 3, id "'00000008": HELD BACK: the id is over 8 bytes, and can't continue
        the old writer sent this customer
        id: "'00000008"
          old: "'0000000"

      {totals(sent: 2, held_back: 1, differing: 1, records: 2, old_records: 3)}
      """
    expect run_command("in out") == CommandResult { exit_code: 1, stdout }
    records: List<Text> = [
      "C'0000007Ann Lee                       1 Elm St                      Boston              02134",
      "C00000009=Cy Fox                       3 High St                     Salem               01970",
    ]
    expect read_file("out") == file_of(records)
  })
}

test "a mark that's left on an edited postcode isn't sent" with scenarios {
  with_customers(header + "4,Di Gee,,Salem,01970\n", () => {
    postcode = each("12207", "01970-1234")
    expect run_command("in out --held held").exit_code == 1
    saved = read_file("held") else ""
    write_file("held", saved.replace(",,Salem,'01970", ",4 High St,Salem,'{postcode}"))
    expect run_command("in out --fixes held").exit_code == 0
    di = "C4       Di Gee                        4 High St                     Salem               "
    expect read_file("out") == file_of([di + postcode])
  })
}

test "a correction loses one apostrophe before a digit, and none before a letter" with scenarios {
  typed = ["'12207", "''12207", "'0", "'7A", "'t Hooft", "'LS1", "'"]
  ids = ["12207", "'12207", "0", "7A", "'t Hooft", "'LS1", "'"]
  bo = "Bo Day,9 Mill Lane,York,"
  with_customers(header + List.filled_by(7, i => "{i + 1},{bo}\n").join(""), () => {
    rows = List.filled_by(7, i => "{i + 2},{i + 1},{typed[i]},{bo},,,\n")
    write_file("fixes", fixes_header + rows.join(""))
    stdout = List.filled_by(7, i => lacks_postcode(i + 2, ids[i])).join("")
      + "Corrected: 7\n"
      + totals(held_back: 7)
    expect run_command("in out --fixes fixes") == CommandResult { exit_code: 1, stdout }
  })
}

test "taking the mark off list_id doesn't undo a correction" with scenarios {
  with_customers(header + "007,Ann,1 High St,,'02134\n", () => {
    write_file("round1", fixes_header + "2,'007,'007,Ann,1 High St,Boston,02134,,,\n")
    expect run_command("in first --fixes round1 --held round2").exit_code == 0
    saved = read_file("round2") else ""
    expect saved == "{held_titles}\n2,'007,,'007,Ann,1 High St,Boston,'02134,,,\n"

    write_file("round2", saved.replace("2,'007,,", "2,007,,"))
    expect run_command("in out --fixes round2").exit_code == 0
    corrected = "C007     Ann                           1 High St                     Boston              02134"
    expect read_file("out") == file_of([corrected])
  })
}

test "a cell that's just as CUSTOMERS has it loses its mark, whatever list_id has" with scenarios {
  rows = """
    007,Ann,1 High St,,'02134
    008,Bo,2 High St,,'02134
    009,Cy,3 High St,,'02134

    """
  with_customers(header + rows, () => {
    fix_rows = """
      2,007,'007,Ann,1 High St,,'02134,,,
      3,'008,'008,Bo,2 High St,,'02134,,,
      4,009,009,Cy,3 High St,,''02134,,,

      """
    write_file("fixes", fixes_header + fix_rows)
    stdout = """
      line 2, id "007": HELD BACK: city is required, but blank
        the old writer skipped this customer too

      line 3, id "008": HELD BACK: city is required, but blank
        the old writer skipped this customer too

      line 4, id "009": HELD BACK: city is required, but blank
        the old writer skipped this customer too

      Corrected: 2
      {totals(held_back: 3)}
      """
    expect run_command("in out --fixes fixes") == CommandResult { exit_code: 1, stdout }
  })
}
