// Writes the customers with the new writer, and has the old reader vouch for the file.
import ./customers { Customer }
import ./fields { Field, address_count, field_count, value_of }
import ./file_format { records_of, trailer_line }
import ./layout { Hold, Layout, can_be_sent }
import ./legacy { Entry, Legacy }
import ./records { Writer, record_size }

part proofs/exporting

pub type Outcome = sent(Layout) | held(Hold)

// There's an outcome for each customer, and an entry from the old reader for each one who was sent.
pub type Export {
  pub readonly file: List<u8>,
  pub readonly outcomes: List<Outcome>,
  pub readonly entries: List<Entry>,
}
  // The file has the records of those who were sent, in order, and a trailer that counts them.
  claim @file == body_of(@outcomes) + trailer_line(@outcomes.sum(records_in))

  // The line above counts by the outcomes. This says that the file really has that many records,
  // which is what `record_count` relies on.
  claim @file.size == 180 * (@outcomes.sum(records_in) + 1)

  // The entries are those same customers.
  claim are_entries_for(@entries, sent_layouts(@outcomes))

spec fn sent_layouts(outcomes: [Outcome]) -> [Layout] {
  last = outcomes.last() else return []
  sent_layouts(outcomes[..outcomes.size - 1]) + if last is :sent(layout) { [layout] } else { [] }
}

spec fn body_of(outcomes: [Outcome]) -> [u8] {
  sent_layouts(outcomes).flat_map(layout => records_of(layout))
}

spec fn records_in(outcome: Outcome) -> Int {
  if outcome is :sent(layout) { 1 + layout.continuation_count() } else { 0 }
}

spec fn are_entries_for(entries: [Entry], layouts: [Layout]) -> Bool {
  entries.size == layouts.size and every i, entry in entries { is_entry_for(entry, layouts[i]) }
}

spec fn is_entry_for(entry: Entry, layout: Layout) -> Bool {
  entry.continuation_count == layout.continuation_count()
    and every i in 0..field_count { entry.values[i] == layout.splits[i].kept().trim_end().bytes }
}

// Whoever fits is sent, with their own values, and everyone else is held back.
spec fn is_outcome_for(outcome: Outcome, customer: Customer) -> Bool {
  match outcome {
    :sent(layout) => can_be_sent(customer.cells) and layout.is_for(customer.cells)
    :held(_) => not can_be_sent(customer.cells)
  }
}

pub spec fn Export.is_for(self, customers: [Customer]) -> Bool {
  @outcomes.size == customers.size
    and every i, customer in customers { is_outcome_for(@outcomes[i], customer) }
}

// The old reader accepted the file, but didn't find what was meant to be in it.
pub data Misread {}

Misread is Shown {
  fn text(self) -> LogLine { "the old reader didn't get back what was written" }
}

// Fails with Damaged or Misread if the writer and the old reader disagree about the format.
pub fn Export.of(customers: [Customer]) -> Export {
  claim if succeeds { result.is_for(customers) }
  claim if succeeds { Legacy.read(result.file) returned result.entries }

  outcomes = customers.map(customer => outcome_for(customer))
  var writer = Writer.new()
  for i, outcome in outcomes {
    invariant writer.bytes == body_of(outcomes[..i])
    invariant writer.bytes.size == 180 * outcomes[..i].sum(records_in)

    if outcome is :sent(layout) { writer.add(layout) }
  }

  file = writer.finish()
  entries = Legacy.read(file)
  if not is_read_back(outcomes, entries) { fail Misread {} }
  Export { file, outcomes, entries }
}

pub fn Export.held_count(self) -> Size { @outcomes.count(outcome => outcome is :held(_)) }

// Returns the number of records before the trailer.
pub fn Export.record_count(self) -> Int {
  claim result == @outcomes.sum(records_in)

  @file.size / record_size - 1
}

fn outcome_for(customer: Customer) -> Outcome {
  claim is_outcome_for(result, customer)

  layout = Layout.of(customer.cells) catch hold { return :held(hold) }
  :sent(layout)
}

// The entries have to be just the customers who were sent, in order.
fn is_read_back(outcomes: [Outcome], entries: [Entry]) -> Bool {
  claim result == are_entries_for(entries, sent_layouts(outcomes))

  var unmatched = entries
  for i, outcome in outcomes {
    invariant unmatched.size <= entries.size
      and unmatched == entries[entries.size - unmatched.size..]
    invariant are_entries_for(entries[..entries.size - unmatched.size], sent_layouts(outcomes[..i]))

    :sent(layout) = outcome else continue
    if unmatched.is_empty() or not matches(unmatched[0], layout) { return false }
    unmatched = unmatched[1..]
  }

  unmatched.is_empty()
}

// A shortened value may end in spaces, which the reader takes for padding.
fn matches(entry: Entry, layout: Layout) -> Bool {
  claim result == is_entry_for(entry, layout)

  entry.continuation_count == layout.continuation_count()
    and Field.all.all(
      field => entry.values[Int(field)] == layout.split(field).kept().trim_end().bytes
    )
}

// From the cells to the old reader: nobody who fits is missing, and neither a required field nor
// street2 is shortened.
pub proof fn addresses_arrive_whole(customers: [Customer], export: Export) {
  require export.is_for(customers)

  spec fitting = customers.filter(customer => can_be_sent(customer.cells))
  claim export.entries.size == fitting.size
  claim every i, customer in fitting {
    every field in 0..address_count {
      export.entries[i].values[field] == value_of(customer.cells[field]).bytes
    }
  }

  layouts_follow_customers(customers, export.outcomes)
  prove every i, customer in fitting {
    every field in 0..address_count {
      export.entries[i].values[field] == value_of(customer.cells[field]).bytes
    }
  } by {
    entry_is_whole(export.entries[i], sent_layouts(export.outcomes)[i], customer)
  }
}
