// customer-export CUSTOMERS OUT [--held HELD] [--fixes FIXES]
import cli
import file_details
import io
import ./comparison { Incompatible }
import ./customers { Customer, CustomerList }
import ./exits { Exit, Failure, bad_input, cause_of, check_failed, output_failed }
import ./exporting { Export, Misread }
import ./fixes { Corrected, is_corrected }
import ./held
import ./layout { can_be_sent }
import ./legacy { Damaged, Legacy, TooManyRecords }
import ./report

// Nothing is saved but an export that has been compared with the old writer's file, and the CSV of
// those held back. The export goes to OUT, after the CSV has gone to HELD.
claim before io.save(path, bytes, _) {
  any cli.read<Options>(_, _, _, _, _) returned options {
    any comparison.compare(_, export) returned _ {
      (path == options.held?.path() and is_held_csv(bytes))
        or (path == options.out.path() and bytes == export.file and is_held_saved(options))
    }
  }
}

spec fn is_held_csv(bytes: [u8]) -> Bool {
  any held.text(_, _, _) returned text { bytes == text.bytes }
}

spec fn is_held_saved(options: Options) -> Bool {
  if options.held is some(file) {
    any io.save(path, bytes, _) returned _ { path == file.path() and is_held_csv(bytes) }
  }
}

// The CSV is made from the list that was read, and that same export.
claim before held.text(list, current, export) {
  customers.parse(_, _) returned list and comparison.compare(current, export) returned _
}

// The export is of the customers who were read, with any corrections, and the old reader has read
// it back.
claim before comparison.compare(current, export) {
  any cli.read<Options>(_, _, _, _, _) returned options {
    any customers.parse(_, _) returned list {
      is_list_with_fixes(current, list, options)
        and export.is_for(current)
        and Legacy.read(export.file) returned export.entries
    }
  }
}

// A correction never replaces a good address, and never gets anyone held back who wasn't already.
claim before comparison.compare(current, _) {
  any customers.parse(_, _) returned list {
    current.size == list.customers.size and every index, customer in list.customers {
      current[index].line == customer.line
        and if can_be_sent(customer.cells) { current[index] == customer }
    }
  }
}

spec fn is_list_with_fixes(current: [Customer], list: CustomerList, options: Options) -> Bool {
  if options.fixes is none {
    current == list.customers
  } else {
    any fixes.parse(_, listed) returned rows {
      listed == list.customers and is_corrected(current, listed, rows)
    }
  }
}

// The customers are those in CUSTOMERS.
claim before customers.parse(text, _) {
  any cli.read<Options>(_, _, _, _, _) returned options {
    any io.read_text(path, _) returned contents {
      path == options.customers.path() and text == contents
    }
  }
}

// The corrections are those in FIXES.
claim before fixes.parse(text, _) {
  any cli.read<Options>(_, _, _, _, _) returned options {
    any io.read_text(path, _) returned contents {
      path == options.fixes?.path() and text == contents
    }
  }
}

// Nothing is saved over CUSTOMERS, FIXES or where the report goes, and HELD isn't OUT.
claim before io.save(path, _, _) {
  any cli.read<Options>(_, _, _, _, _) returned options {
    io.is_same_file(options.customers.path(), path) returned false
      and (if options.fixes is some(file) { io.is_same_file(file.path(), path) returned false })
      and is_where_report_goes(path) returned false
      and if options.held is some(file) {
        is_same_output(file.path(), options.out.path()) returned false
      }
  }
}

// OUT is the only file whose contents a run may replace. Any other could have the office's work.
claim before io.save(path, bytes, _) {
  any cli.read<Options>(_, _, _, _, _) returned options {
    path == options.out.path() or has_nothing_to_lose(path, bytes)
  }
}

// At the last look, there was no ordinary file, or it was empty, or it had just these bytes.
spec fn has_nothing_to_lose(path: Path, bytes: [u8]) -> Bool {
  (last io.stat(path) returned found and found?.kind != :file)
    or (last io.read(path, _) returned contents and (contents.is_empty() or contents == bytes))
}

// The only report is that of the file that was saved.
claim before io.write_stdout(printed) {
  any report.text(export, differences, _, _) returned text {
    printed == text.bytes
      and comparison.compare(_, export) returned differences
      and io.save(_, export.file, _) returned _
  }
}

claim never uses files except [
  io.read,
  io.read_text,
  io.is_same_file,
  io.is_within,
  io.stat,
  file_details.resolve_link,
  io.save,
]

// Writes customers as fixed-width records for the mailing house, and reports who was held back and
// where the old writer would have differed.
data Options {
  customers: cli.File,  // a CSV file, with a header row
  out: cli.File,        // the file to write
  held: cli.File?,      // save those who are held back as a CSV, for correcting
  fixes: cli.File?,     // read such a CSV back, and use its corrections
}

Options is cli.Cli {
  customers as "CUSTOMERS", out as "OUT", held as "--held HELD", fixes as "--fixes FIXES"
}

fn read_customers(path: Path, keep_ignored: Bool) -> CustomerList {
  text = io.read_text(path) catch e { fail bad_input("{e}") }
  customers.parse(text, keep_ignored) catch e { fail bad_input(cause_of(e)) }
}

fn read_fixes(path: Path, listed: [Customer]) -> Corrected {
  text = io.read_text(path) catch e { fail bad_input("{e}") }
  rows = fixes.parse(text, listed) catch e { fail bad_input("{path}: {cause_of(e)}") }
  fixes.apply(rows, listed)
}

// Saving there would mix the report into the file, or replace the file that's collecting it. A
// terminal or /dev/null keeps neither, so it may take both.
fn is_where_report_goes(path: Path) -> Bool {
  stdout = io.stat("/dev/stdout") else return false
  stdout.kind != :char_device and io.is_same_file(path, "/dev/stdout")
}

// Says whether saving to one would replace what was saved to the other, which needn't exist yet.
fn is_same_output(first: Path, second: Path) -> Bool {
  if (io.stat(first) else io.stat(second)) is some(stat) {
    return stat.kind != :char_device and io.is_same_file(first, second)
  }

  // A save follows a link even to a missing file, which io.is_within doesn't.
  first_target = file_details.resolve_link(first)
  second_target = file_details.resolve_link(second)
  io.is_within(first_target, second_target) and io.is_within(second_target, first_target)
}

// Says what else an output is being used for, if anything.
fn clash_with(name: LogLine, output: Path, options: Options) -> LogLine? {
  if io.is_same_file(options.customers.path(), output) { return "{name} would overwrite CUSTOMERS" }
  if options.fixes is some(file) and io.is_same_file(file.path(), output) {
    return "{name} would overwrite FIXES"
  }

  if is_where_report_goes(output) {
    return "{name} can't be standard output, where the report goes"
  }

  none
}

fn find_clash(options: Options) -> LogLine? {
  out = options.out.path()
  if clash_with("OUT", out, options) is some(clash) { return clash }

  held_path = try options.held?.path()
  if clash_with("HELD", held_path, options) is some(clash) { return clash }
  if is_same_output(held_path, out) { return "HELD and OUT are the same file" }
  none
}

// Returns an export that has passed every check, and its report.
fn prepare(current: [Customer], ignored_columns: [Text], corrected_count: Size?) -> (Export, Text) {
  {
    export = Export.of(current)
    differences = comparison.compare(current, export)
    text = report.text(export, differences, ignored_columns, corrected_count)
    (export, text)
  } catch e {
    fail match e {
      TooManyRecords(_) => bad_input("{e}")
      Damaged(_) | Misread(_) | Incompatible(_) => check_failed("{e}")
    }
  }
}

fn save(path: Path, bytes: [u8]) {
  io.save(path, bytes) catch e { fail output_failed("{e}") }
}

fn refusal_to_replace(path: Path, cause: LogLine) -> Failure {
  bad_input("HELD {path} already exists and {cause}, so delete it or choose another name")
}

// A file that's already there may have the office's corrections.
fn save_held(path: Path, bytes: [u8]) {
  found = io.stat(path) catch e { fail output_failed("{e}") }
  if found?.kind == :file {
    differs = refusal_to_replace(path, "has other contents")
    contents = io.read(path, max_bytes: bytes.size) catch e {
      fail if e.reason is :too_large {
        differs
      } else {
        refusal_to_replace(path, "can't be read ({e})")
      }
    }

    if not contents.is_empty() and contents != bytes { fail differs }
  }

  save(path, bytes)
}

fn run(options: Options) -> Exit {
  claim if succeeds {
    io.save(options.out.path(), _, _) returned _ and io.write_stdout returned _
  }

  claim if succeeds {
    any customers.parse(_, _) returned list {
      any comparison.compare(current, _) returned _ {
        is_list_with_fixes(current, list, options)
          and result
            == if every customer in current { can_be_sent(customer.cells) } {
              Exit.all_sent
            } else {
              Exit.some_held_back
            }
      }
    }
  }

  keep_ignored = options.held is not none or options.fixes is not none
  list = read_customers(options.customers.path(), keep_ignored)
  corrected: Corrected? = if options.fixes is some(file) {
    read_fixes(file.path(), list.customers)
  } else {
    none
  }

  clash = find_clash(options) catch e { fail output_failed("{e}") }
  if clash is some(message) { fail bad_input(message) }

  current = if corrected is some(fixed) { fixed.customers[..] } else { list.customers[..] }
  (export, report_text) = prepare(current, list.ignored_columns, corrected?.count)
  if options.held is some(file) { save_held(file.path(), held.text(list, current, export)) }
  save(options.out.path(), export.file)

  io.write_stdout(report_text) catch e {
    fail output_failed("{options.out} was saved, but the report is incomplete: {e}")
  }

  if export.held_count() == 0 { :all_sent } else { :some_held_back }
}

fn main() -> u8 {
  options = cli.read<Options>("customer-export") catch e { return cli.report(e) }
  exit = run(options) catch failure {
    return io.report(failure.exit.code, "customer-export: {failure.message}")
  }

  exit.code
}
