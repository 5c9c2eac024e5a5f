import ./samples { cells_with, customers_with, needing }

fn findings_for(changes: [List<(Field, Text)>]) -> List<Finding> {
  customers = customers_with(changes)
  compare(customers, Export.of(customers)).findings
}

test "there's nothing to say about customers who fit" {
  expect findings_for([[], [(:name, " Zoë\nLee ")], [(:note, "x".repeat(30))]]).is_empty()
}

test "a continued value is shown as the old reader found it in each file" {
  name = "a".repeat(29) + "é"
  overflow = Overflow {
    field: :name,
    value: name,
    from_old: name.bytes[..30],
    from_new: name.bytes,
  }

  expect findings_for([[], [(:name, name)]])
    == [Finding { line: 3, id: "17", hold: none, writers_differ: true, overflows: [overflow] }]
}

test "the files stay lined up after customers that one writer or both left out" {
  findings = findings_for([[(:city, "")], [needing(:name, 4)], [needing(:city, 2)], [(:id, "18")]])
  expect findings.map(finding => (finding.line, finding.hold is not none, finding.writers_differ))
    == [(2, true, false), (3, true, true), (4, false, true)]
  expect findings[1].overflows[0].from_old == "x".repeat(30).bytes
  expect findings[1].overflows[0].from_new is none
}

test "the comparison fails if a customer who fits isn't written just as before" {
  customers = customers_with([[], []])
  export = Export.of(customers)
  second = each(cells_with([(:name, "Ann Lea")]), cells_with([(:name, "")]))
  Legacy.write.answer_next(Legacy.write([cells_with([]), second]))
  expect compare(customers, export) fails Incompatible { line: 3 }
}
