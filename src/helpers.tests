// Helpers that the tests of several modules share.

// Returns a row of CSV with every cell in quotes, and no line break after it.
pub fn quoted_row(cells: [Text]) -> Text {
  cells.map(cell => "\"{cell.replace("\"", "\"\"")}\"").join(",")
}

// Returns the message with which a call fails, or "accepted" if it doesn't.
pub fn refusal_of<T, E: Shown>(call: fn() -> T fails E) -> Text {
  _ = call() catch e { return "{e}" }
  "accepted"
}

pub fn record(start: Str) -> Text { start.pad_end(179) + "\n" }

// Each record is padded, and a trailer with the right count is added.
pub fn file_of(starts: [Text]) -> Text {
  starts.map(start => record(start)).join("") + record("T{starts.size.zero_pad(9)}")
}
