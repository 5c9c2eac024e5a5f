// Who is sent, shortened or held back, and what the report says of them.
import server/scenarios { CommandResult, read_file, run_command }
import ../helpers { file_of, record }
import ../main { totals, with_customers }
import ./lists { ann, ann_record, flat, header }

// Rule 1 doesn't cover this customer, since matching the old writer would cut a character in half.
test "a note of one letter under 25 accents is left out and reported, on one record"
    with scenarios {
  note = "e" + "\u{301}".repeat(25)
  with_customers("note," + header + "{note}," + ann, () => {
    stdout = """
      line 2, id "1": sent
        note (SHORTENED): "{note}"
          old: "e{"\u{301}".repeat(14)}\u{fffd}", cut in the middle of a character
          new: ""

      {totals(sent: 1, shortened: 1, differing: 1, records: 1, old_records: 1)}
      """
    expect run_command("in out") == CommandResult { stdout }
    expect read_file("out") == file_of([ann_record])
  })
}

const professor =
  "7,Professor Alexandra Montgomery-Smythe,The Old Rectory 145 Upper Wellington Road"

test "a customer whose flat number can't be sent is held back" with scenarios {
  input = """
    id,name,street,city,postcode,street2
    {professor},Newcastle-under-Lyme North,ST5 1AA,{flat}
    8,Ann Lee,1 High St,Leeds,LS1 4AP,

    """
  with_customers(input, () => {
    stdout = """
      line 2, id "7": HELD BACK: street2 is part of the address, and can't be sent whole
        the old writer sent this customer
        name: "Professor Alexandra Montgomery-Smythe"
          old: "Professor Alexandra Montgomery"
        street: "The Old Rectory 145 Upper Wellington Road"
          old: "The Old Rectory 145 Upper Well"
        city: "Newcastle-under-Lyme North"
          old: "Newcastle-under-Lyme"
        street2: "Wellington Court Apartment 214"
          old: "Wellington Court Apa"

      {totals(sent: 1, held_back: 1, differing: 1, records: 1, old_records: 2)}
      """
    expect run_command("in out") == CommandResult { exit_code: 1, stdout }
    expect read_file("out") == file_of([ann_record.replace("C1", "C8")])
  })
}

test "street2 takes the last continuation, and the note is shortened" with scenarios {
  input = """
    id,name,street,city,postcode,street2,note
    {professor},Leeds,LS1 4AP,{flat},Leave parcels with the stationmaster

    """
  with_customers(input, () => {
    stdout = """
      line 2, id "7": sent
        name: "Professor Alexandra Montgomery-Smythe"
          old: "Professor Alexandra Montgomery"
          new: whole
        street: "The Old Rectory 145 Upper Wellington Road"
          old: "The Old Rectory 145 Upper Well"
          new: whole
        street2: "Wellington Court Apartment 214"
          old: "Wellington Court Apa"
          new: whole
        note (SHORTENED): "Leave parcels with the stationmaster"
          old: "Leave parcels with the station"
          new: "Leave parcels with the station"

      {totals(sent: 1, shortened: 1, differing: 1, records: 4, old_records: 1)}
      """
    expect run_command("in out") == CommandResult { stdout }
    file = read_file("out") else ""
    expect file.lines()[0][99..119] == "Wellington Court Apa"
    expect file.ends_with(record("X7       36020rtment 214") + record("T000000004"))
  })
}

test "a blank postcode is the reason for a hold, even if street2 won't fit either" with scenarios {
  input = """
    id,name,street,city,postcode,street2
    {professor},Newcastle-under-Lyme North,,{flat}

    """
  with_customers(input, () => {
    stdout = """
      line 2, id "7": HELD BACK: postcode is required, but blank
        the old writer skipped this customer too
        name: "Professor Alexandra Montgomery-Smythe"
        street: "The Old Rectory 145 Upper Wellington Road"
        city: "Newcastle-under-Lyme North"
        street2: "Wellington Court Apartment 214"

      {totals(held_back: 1)}
      """
    expect run_command("in out") == CommandResult { exit_code: 1, stdout }
    expect read_file("out") == file_of([])
  })
}
