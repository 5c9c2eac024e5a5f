import ./samples { cells_with, needing }

fn shares_for(changes: [(Field, Text)]) -> List<Size> {
  Layout.of(cells_with(changes)).splits.map(split => split.continuation_count())
}

test "a value that just fills its field needs no continuation, even with spaces around it" {
  field = each(Field.all)
  expect shares_for([(field, " " + "x".repeat(field.width) + " ")]).sum() == 0
}

test "required fields are served first, and then street2, company and note" {
  all_long = [needing(:note, 1), needing(:company, 1), needing(:street2, 1), needing(:postcode, 1)]
  expect shares_for(all_long) == [0, 0, 0, 0, 1, 1, 1, 0]
  expect shares_for([needing(:name, 2), needing(:city, 1), needing(:company, 1)])
    == [0, 2, 0, 1, 0, 0, 0, 0]
  no_room = [needing(:name, 2), needing(:city, 1), needing(:street2, 1)]
  expect shares_for(no_room) fails :street2_not_whole
}

test "a company or note takes what's left, and is shortened" {
  layout = Layout.of(cells_with([needing(:name, 2), needing(:company, 2), needing(:note, 1)]))
  expect layout.splits[Int(Field.company)].kept() == "x".repeat(70)
  expect layout.splits[Int(Field.note)].kept() == "x".repeat(30)
}

test "a customer is held back just when the required fields need more than three" {
  name = each(0..=4)
  street = each(0..=4)
  note = each(0, 5)
  changes = [needing(:name, name), needing(:street, street), needing(:note, note)]
  if name + street > 3 {
    expect shares_for(changes) fails :too_many_continuations(_)
  } else {
    expect shares_for(changes) == [0, name, street, 0, 0, 0, 0, min(note, 3 - name - street)]
  }
}

test "street2 gets all that it needs, or the customer is held back" {
  name = each(0..=4)
  street2 = each(0..=4)
  changes = [needing(:name, name), needing(:street2, street2), needing(:note, 3)]
  if name > 3 {
    expect shares_for(changes) fails :too_many_continuations([0, 4, 0, 0, 0, 0, 0, 0])
  } else if name + street2 > 3 {
    expect shares_for(changes) fails :street2_not_whole
  } else {
    expect shares_for(changes) == [0, name, 0, 0, 0, street2, 0, 3 - name - street2]
  }
}

test "any other reason for a hold comes before street2" {
  too_wide: Text = "e" + "\u{301}".repeat(20)
  street2 = each(needing(:street2, 4), (:street2, too_wide))
  expect shares_for([street2, (:postcode, "")]) fails :blank(:postcode)
  expect shares_for([street2, (:id, "123456789")]) fails :long_id
  expect shares_for([street2, (:city, too_wide)]) fails :wide_character(:city)
  expect shares_for([street2, needing(:city, 4)]) fails :too_many_continuations(_)
}

test "a hold says what each required field needs" {
  expect shares_for([
    needing(:name, 1),
    needing(:city, 3),
    needing(:note, 1),
  ]) fails :too_many_continuations([0, 1, 0, 3, 0, 0, 0, 0])
}

test "a blank required field or a long id holds the customer back" {
  expect shares_for([(:city, " \n")]) fails :blank(:city)
  expect shares_for([(:id, "123456789")]) fails :long_id
}

test "a character too wide for any record holds a customer back, except in a company or note" {
  value: Text = "Ann e" + "\u{301}".repeat(20)
  expect shares_for([(:name, value)]) fails :wide_character(:name)
  expect shares_for([(:street2, value)]) fails :street2_not_whole

  // The company can't use a continuation, so it leaves all three to the note.
  expect shares_for([(:company, value), needing(:note, 3)]) == [0, 0, 0, 0, 0, 0, 0, 3]
}

test "an invisible character is text, so a name that has only that isn't blank" {
  name = each("\u{a0}", "\u{200b}", "\u{85}", "\u{2028}")
  expect Layout.of(cells_with([(:name, name)])).split(:name).kept() == name
}

test "a continuation may go to just the space before a character that's too wide" {
  company: Text = "x".repeat(30) + " e" + "\u{301}".repeat(20)
  expect shares_for([(:company, company), needing(:note, 3)]) == [0, 0, 0, 0, 0, 0, 1, 2]
}
