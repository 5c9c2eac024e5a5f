// customer-export CUSTOMERS OUT
import cli
import csv
import io
import system
import ./comparison { Incompatible }
import ./customers { CustomerList, MissingColumn }
import ./exporting { Export, Misread }
import ./legacy { Damaged, TooManyRecords }
import ./report

// Nothing is saved but a file that the old reader has read back, and that has been compared with
// the old writer's.
claim before io.save(_, bytes, _) {
  any comparison.compare(_, export) returned _ { export.file == bytes }
}

claim never uses files except [io.read_text, io.is_same_file, io.save]

// Writes customers as fixed-width records for the mailing house, and reports who was held back and
// where the old writer would have differed.
data Options {
  customers: cli.File,  // a CSV file, with a header row
  out: cli.File,        // the file to write
}

Options is cli.Cli { customers as "CUSTOMERS", out as "OUT" }

table Exit       | code: u8 {
  all_sent       | 0
  some_held_back | 1
  bad_input      | 2
  output_failed  | 3
  check_failed   | 4
}

data Failure { exit: Exit, message: LogLine }

fn read_customers(path: Path) -> CustomerList {
  text = io.read_text(path) catch e { fail Failure { exit: :bad_input, message: "{e}" } }
  customers.parse(text) catch e {
    fail match e {
      csv.ParseError(problem) => Failure {
        exit: :bad_input,
        message: system.unquoted_line("{problem}"),
      }
      MissingColumn(problem) => Failure { exit: :bad_input, message: "{problem}" }
    }
  }
}

fn check_failure(problem: LogLine) -> Failure {
  Failure { exit: :check_failed, message: "nothing was saved, because {problem}" }
}

// Returns an export that has passed every check, and its report.
fn prepare(list: CustomerList) -> (Export, Text) {
  {
    export = Export.of(list.customers)
    differences = comparison.compare(list.customers, export)
    text = report.text(export, differences, list.ignored_columns)
    (export, text)
  } catch e {
    fail match e {
      TooManyRecords(_) => Failure {
        exit: :bad_input,
        message: "there are more records than a trailer can count",
      }
      Damaged(damage) => check_failure(
        "the old reader says that record {damage.record_number} {damage.fault.message}"
      )
      Misread(_) => check_failure("the old reader didn't get back what was written")
      Incompatible(customer) =>
        check_failure("the writers disagree on line {customer.line}, which needs no continuation")
    }
  }
}

fn run(options: Options) -> Exit {
  list = read_customers(options.customers.path())
  is_input = io.is_same_file(options.customers.path(), options.out.path()) catch e {
    fail Failure { exit: :output_failed, message: "{e}" }
  }

  if is_input {
    fail Failure { exit: :bad_input, message: "OUT would overwrite CUSTOMERS" }
  }

  (export, report_text) = prepare(list)
  io.save(options.out.path(), export.file) catch e {
    fail Failure { exit: :output_failed, message: "{e}" }
  }

  io.write_stdout(report_text) catch e {
    fail Failure {
      exit: :output_failed,
      message: "{options.out} was saved, but the report is incomplete: {e}",
    }
  }

  if export.held_count() == 0 { :all_sent } else { :some_held_back }
}

fn main() -> u8 {
  options = cli.read<Options>("customer-export") catch e { return cli.report(e) }
  exit = run(options) catch failure {
    return io.report(failure.exit.code, "customer-export: {failure.message}")
  }

  exit.code
}
