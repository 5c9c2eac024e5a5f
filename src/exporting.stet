// Writes the customers with the new writer, and has the old reader vouch for the file.
import ./customers { Customer }
import ./fields { Field }
import ./layout { Hold, Layout }
import ./legacy { Entry, Legacy }
import ./records { Writer, record_size }

pub type Outcome = sent(Layout) | held(Hold)

// There's an outcome for each customer, and an entry from the old reader for each one who was sent.
pub type Export {
  pub readonly file: List<u8>,
  pub readonly outcomes: List<Outcome>,
  pub readonly entries: List<Entry>,
}
  claim is_read_back(@outcomes, @entries)

// The old reader accepted the file, but didn't find what was meant to be in it.
pub data Misread {}

// Fails with Damaged or Misread if the writer and the old reader disagree about the format.
pub fn Export.of(customers: [Customer]) -> Export {
  claim if succeeds { result.outcomes.size == customers.size }
  claim if succeeds { Legacy.read(result.file) returned result.entries }

  outcomes = customers.map(customer => outcome_for(customer))
  var writer = Writer.new()
  for outcome in outcomes {
    if outcome is :sent(layout) { writer.add(layout) }
  }

  file = writer.finish()
  entries = Legacy.read(file)
  if not is_read_back(outcomes, entries) { fail Misread {} }
  Export { file, outcomes, entries }
}

pub fn Export.held_count(self) -> Size { @outcomes.count(outcome => outcome is :held(_)) }

// Returns the number of records before the trailer.
pub fn Export.record_count(self) -> Int { @file.size / record_size - 1 }

fn outcome_for(customer: Customer) -> Outcome {
  layout = Layout.of(customer.cells) catch hold { return :held(hold) }
  :sent(layout)
}

// The entries have to be just the customers who were sent, in order.
fn is_read_back(outcomes: [Outcome], entries: [Entry]) -> Bool {
  var unmatched = entries
  for outcome in outcomes {
    :sent(layout) = outcome else continue
    if unmatched.is_empty() or not matches(unmatched[0], layout) { return false }
    unmatched = unmatched[1..]
  }

  unmatched.is_empty()
}

// A shortened value may end in spaces, which the reader takes for padding.
fn matches(entry: Entry, layout: Layout) -> Bool {
  entry.continuation_count == layout.continuation_count()
    and Field.all.all(
      field => entry.values[Int(field)] == layout.split(field).kept().trim_end().bytes
    )
}
