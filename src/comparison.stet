// Runs the old writer on the same customers, and lines up what the two writers made of each.
import ./customers { Customer }
import ./exporting { Export }
import ./fields { Field, cleaned, value_of }
import ./layout { Hold, Layout, can_be_sent, every_value_fits }
import ./legacy { Entry, Legacy }
import ./records { record_size }

pub data Comparison { findings: List<Finding>, old_record_count: Size }

// A customer who was held back, or who has a value that's too long for its field.
pub data Finding {
  line: Size,
  id: Text,
  hold: Hold?,
  writers_differ: Bool,
  overflows: List<Overflow>,
}

// A value that's too long, and what the old reader found of it in each file that has the customer.
pub data Overflow { field: Field, value: Text, from_old: List<u8>?, from_new: List<u8>? }

// The customer on this line needs no continuation, but the writers didn't treat it alike.
pub data Incompatible { line: Size }

Incompatible is Shown {
  fn text(self) -> LogLine {
    "the writers disagree on line {@line}, which needs no continuation"
  }
}

// What one writer made of one customer.
data Output { records: [u8], entry: read Entry }

// Steps through a file, and what the old reader found in it, one customer at a time.
type Cursor { file: [u8], entries: [Entry] }

fn Cursor.next(edit self) -> Output {
  entry = @entries[0]
  size = record_size * (1 + entry.continuation_count)
  records = @file[..size]
  @file = @file[size..]
  @entries = @entries[1..]
  Output { records, entry }
}

spec fn needs_finding(customer: Customer) -> Bool {
  opaque

  not can_be_sent(customer.cells) or not every_value_fits(customer.cells)
}

// The finding names the customer, says whether they were held back, and has each overlong field.
spec fn is_finding_for(finding: Finding, customer: Customer) -> Bool {
  opaque

  finding.line == customer.line
    and finding.id == value_of(customer.cells[0])
    and (finding.hold is none) == can_be_sent(customer.cells)
    and every field: Field {
      finding.overflows.any(overflow => overflow.field == field)
        == (value_of(customer.cells[Int(field)]).size > field.width)
    }
}

spec fn are_findings_for(findings: [Finding], customers: [Customer]) -> Bool {
  expected = customers.filter(needs_finding)
  findings.size == expected.size
    and every i, finding in findings { is_finding_for(finding, expected[i]) }
}

pub fn compare(customers: [Customer], export: Export) -> Comparison {
  proved require export.is_for(customers)
  claim if succeeds { are_findings_for(result.findings, customers) }
  claim before Legacy.write(rows) { rows == customers.map(customer => customer.cells) }

  // The old writer is run, every customer is compared, and no difference is overlooked.
  claim if succeeds {
    Legacy.write returned _
      and finding_for.calls.size == customers.size
      and finding_for never failed
  }

  written = Legacy.write(customers.map(customer => customer.cells))
  old_entries = Legacy.read(written.bytes)
  skipped = Set.of(written.skipped)
  var old_file = Cursor { file: written.bytes, entries: old_entries }
  var new_file = Cursor { file: export.file, entries: export.entries }
  var findings = List<Finding>()
  for index, customer in customers {
    invariant are_findings_for(findings, customers[..index])

    hold: Hold? = if export.outcomes[index] is :held(reason) { reason } else { none }
    from_old = if skipped.has(index) { none } else { some(old_file.next()) }
    from_new = if hold is none { some(new_file.next()) } else { none }
    if finding_for(customer, hold, from_old, from_new) is some(finding) { findings.push(finding) }
  }

  Comparison { findings, old_record_count: old_entries.size }
}

fn finding_for(customer: Customer, hold: Hold?, from_old: Output?, from_new: Output?) -> Finding? {
  proved require (hold is none) == can_be_sent(customer.cells)

  // Any difference between the writers stops the run, if the customer needs no continuation.
  claim fails == (every_value_fits(customer.cells) and from_old?.records != from_new?.records)
  claim if succeeds { (result is not none) == needs_finding(customer) }
  claim if succeeds and result is some(finding) { is_finding_for(finding, customer) }

  var overflows = List<Overflow>()
  for i, field in Field.all {
    invariant every other: Field {
      overflows.any(overflow => overflow.field == other)
        == (Int(other) < i and value_of(customer.cells[Int(other)]).size > other.width)
    }

    value = cleaned(customer.cells[i])
    if value.size <= field.width { continue }
    overflows.push(Overflow {
      field,
      value,
      from_old: from_old?.entry.values[i],
      from_new: from_new?.entry.values[i],
    })
  }

  writers_differ = from_old?.records != from_new?.records
  if overflows.is_empty() and writers_differ { fail Incompatible { line: customer.line } }
  if overflows.is_empty() and hold is none { return none }
  Finding {
    line: customer.line,
    id: cleaned(customer.cells[Int(Field.id)]),
    hold,
    writers_differ,
    overflows,
  }
}
