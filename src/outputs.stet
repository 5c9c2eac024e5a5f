// Decides which files a run may write, and saves them.
import file_details
import io
import ./exits { Failure, bad_input, output_failed }
import ./options { Options }

// Saving there would mix the report into the file, or replace the file that's collecting it. A
// terminal or /dev/null keeps neither, so it may take both.
fn is_where_report_goes(path: Path) -> Bool {
  stdout = io.stat("/dev/stdout") else return false
  stdout.kind != :char_device and io.is_same_file(path, "/dev/stdout")
}

// Says whether saving to one would replace what was saved to the other, which needn't exist yet.
fn is_same_output(first: Path, second: Path) -> Bool {
  if (io.stat(first) else io.stat(second)) is some(stat) {
    return stat.kind != :char_device and io.is_same_file(first, second)
  }

  // A save follows a link even to a missing file, which io.is_within doesn't.
  first_target = file_details.resolve_link(first)
  second_target = file_details.resolve_link(second)
  io.is_within(first_target, second_target) and io.is_within(second_target, first_target)
}

// Says what else an output is being used for, if anything.
fn clash_with(name: LogLine, output: Path, options: Options) -> LogLine? {
  if io.is_same_file(options.customers.path(), output) { return "{name} would overwrite CUSTOMERS" }
  if options.fixes is some(file) and io.is_same_file(file.path(), output) {
    return "{name} would overwrite FIXES"
  }

  if is_where_report_goes(output) {
    return "{name} can't be standard output, where the report goes"
  }

  none
}

fn find_clash(options: Options) -> LogLine? {
  out = options.out.path()
  if clash_with("OUT", out, options) is some(clash) { return clash }

  held_path = try options.held?.path()
  if clash_with("HELD", held_path, options) is some(clash) { return clash }
  if is_same_output(held_path, out) { return "HELD and OUT are the same file" }
  none
}

// Fails if an output is also an input, the other output or where the report goes.
pub fn refuse_clashes(options: Options) {
  clash = find_clash(options) catch e { fail output_failed("{e}") }
  if clash is some(message) { fail bad_input(message) }
}

pub fn save(path: Path, bytes: [u8]) {
  io.save(path, bytes) catch e { fail output_failed("{e}") }
}

fn refusal_to_replace(path: Path, cause: LogLine) -> Failure {
  bad_input("HELD {path} already exists and {cause}, so delete it or choose another name")
}

// A file that's already there may have the office's corrections.
pub fn save_held(path: Path, bytes: [u8]) {
  found = io.stat(path) catch e { fail output_failed("{e}") }
  if found?.kind == :file {
    differs = refusal_to_replace(path, "has other contents")
    contents = io.read(path, max_bytes: bytes.size) catch e {
      fail if e.reason is :too_large {
        differs
      } else {
        refusal_to_replace(path, "can't be read ({e})")
      }
    }

    if not contents.is_empty() and contents != bytes { fail differs }
  }

  save(path, bytes)
}
