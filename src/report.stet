// Words the report for the office.
import printf
import unicode
import ./comparison { Comparison, Finding, Overflow }
import ./exporting { Export }
import ./fields { Field }
import ./layout { Hold, max_continuations }

pub fn text(
  export: Export,
  comparison: Comparison,
  ignored_names: [Text],
  corrected_count: Size? = none,
) -> Text {
  var report = ""
  for finding in comparison.findings { report.add(describe(finding) + "\n") }
  for name in ignored_names { report.add("Ignored column: {quoted(name)}\n") }
  if corrected_count is some(count) { report.add("Corrected: {count}\n") }

  shortened = comparison.findings.count(finding => finding.overflows.any(is_shortened))
  differing = comparison.findings.count(finding => finding.writers_differ)
  report.add("Sent: {export.entries.size}, of whom {shortened} with an optional field shortened\n")
  report.add("Held back: {export.held_count()}\n")
  report.add("Customers on whom the writers differ: {differing}\n")
  report.add(
    "Trailer's count: {export.record_count()} (old writer: {comparison.old_record_count})\n"
  )
  report
}

fn describe(finding: Finding) -> Text {
  verdict: Text = if finding.hold is some(hold) { "HELD BACK: {explain(hold)}" } else { "sent" }
  var lines = "line {finding.line}, id {quoted(finding.id)}: {verdict}\n"
  if finding.hold is not none {
    action = if finding.writers_differ { "sent this customer" } else { "skipped this customer too" }
    lines.add("  the old writer {action}\n")
  }

  for overflow in finding.overflows { lines.add(describe_overflow(overflow)) }
  lines
}

pub fn explain(hold: Hold) -> Text {
  match hold {
    :blank(field) => "{field.name} is required, but blank"
    :long_id => "the id is over {Field.id.width} bytes, and can't continue"
    :wide_character(field) => "{field.name} has a character that's too wide for a continuation"
    :too_many_continuations(needs) => {
      needy = Field.all.filter(field => needs[Int(field)] > 0)
      each_need = needy.map(field => "{field.name} {needs[Int(field)]}").join(", ")
      "required fields need {needs.sum()} continuations ({each_need}), and the limit is {max_continuations}"
    }
    :street2_not_whole => "street2 is part of the address, and can't be sent whole"
  }
}

fn is_shortened(overflow: Overflow) -> Bool {
  overflow.from_new is some(kept) and kept.size < overflow.value.size
}

fn describe_overflow(overflow: Overflow) -> Text {
  label = if is_shortened(overflow) { " (SHORTENED)" } else { "" }
  var lines = "  {overflow.field.name}{label}: {quoted(overflow.value)}\n"
  if overflow.from_old is some(kept) {
    // The cut is at the field's edge. `kept` may stop before that, as the reader drops spaces.
    cut = overflow.field.width
    is_split = unicode.grapheme_start(overflow.value, cut) != cut
    warning = if is_split { ", cut in the middle of a character" } else { "" }
    lines.add("    old: {quoted(kept)}{warning}\n")
  }

  if overflow.from_new is some(kept) {
    lines.add(if is_shortened(overflow) { "    new: {quoted(kept)}\n" } else { "    new: whole\n" })
  }

  lines
}

// A customer's text mustn't be able to control the terminal.
fn quoted(text: [u8]) -> Text { "\"{printf.replace_control_chars(text.utf8_lossy())}\"" }
