// customer-export CUSTOMERS OUT [--held HELD] [--fixes FIXES]
//
// running.stet has the steps of a run. The claims below say what a run may read, save and print.
// They cover the whole program, which Stet allows only in this file.
import cli
import file_details
import io
import ./comparison
import ./customers
import ./fixes
import ./held
import ./layout { can_be_sent }
import ./legacy { Legacy }
import ./options { Options }
import ./outputs
import ./report
import ./running { is_list_with_fixes, run }

fn main() -> u8 {
  options = cli.read<Options>("customer-export") catch e { return cli.report(e) }
  exit = run(options) catch failure {
    return io.report(failure.exit.code, "customer-export: {failure.message}")
  }

  exit.code
}

// Nothing is saved but an export that has been compared with the old writer's file, and the CSV of
// those held back. The export goes to OUT, after the CSV has gone to HELD.
claim before io.save(path, bytes, _) {
  any cli.read<Options>(_, _, _, _, _) returned options {
    any comparison.compare(_, export) returned _ {
      (path == options.held?.path() and is_held_csv(bytes))
        or (path == options.out.path() and bytes == export.file and is_held_saved(options))
    }
  }
}

spec fn is_held_csv(bytes: [u8]) -> Bool {
  any held.text(_, _, _) returned text { bytes == text.bytes }
}

spec fn is_held_saved(options: Options) -> Bool {
  if options.held is some(file) {
    any io.save(path, bytes, _) returned _ { path == file.path() and is_held_csv(bytes) }
  }
}

// The CSV is made from the list that was read, and that same export.
claim before held.text(list, current, export) {
  customers.parse(_, _) returned list and comparison.compare(current, export) returned _
}

// The export is of the customers who were read, with any corrections, and the old reader has read
// it back.
claim before comparison.compare(current, export) {
  any cli.read<Options>(_, _, _, _, _) returned options {
    any customers.parse(_, _) returned list {
      is_list_with_fixes(current, list, options)
        and export.is_for(current)
        and Legacy.read(export.file) returned export.entries
    }
  }
}

// A correction never replaces a good address, and never gets anyone held back who wasn't already.
claim before comparison.compare(current, _) {
  any customers.parse(_, _) returned list {
    current.size == list.customers.size and every index, customer in list.customers {
      current[index].line == customer.line
        and if can_be_sent(customer.cells) { current[index] == customer }
    }
  }
}

// The customers are those in CUSTOMERS.
claim before customers.parse(text, _) {
  any cli.read<Options>(_, _, _, _, _) returned options {
    any io.read_text(path, _) returned contents {
      path == options.customers.path() and text == contents
    }
  }
}

// The corrections are those in FIXES.
claim before fixes.parse(text, _) {
  any cli.read<Options>(_, _, _, _, _) returned options {
    any io.read_text(path, _) returned contents {
      path == options.fixes?.path() and text == contents
    }
  }
}

// Nothing is saved over CUSTOMERS, FIXES or where the report goes, and HELD isn't OUT.
claim before io.save(path, _, _) {
  any cli.read<Options>(_, _, _, _, _) returned options {
    io.is_same_file(options.customers.path(), path) returned false
      and (if options.fixes is some(file) { io.is_same_file(file.path(), path) returned false })
      and outputs.is_where_report_goes(path) returned false
      and if options.held is some(file) {
        outputs.is_same_output(file.path(), options.out.path()) returned false
      }
  }
}

// OUT is the only file whose contents a run may replace. Any other could have the office's work.
claim before io.save(path, bytes, _) {
  any cli.read<Options>(_, _, _, _, _) returned options {
    path == options.out.path() or has_nothing_to_lose(path, bytes)
  }
}

// At the last look, there was no ordinary file, or it was empty, or it had just these bytes.
spec fn has_nothing_to_lose(path: Path, bytes: [u8]) -> Bool {
  (last io.stat(path) returned found and found?.kind != :file)
    or (last io.read(path, _) returned contents and (contents.is_empty() or contents == bytes))
}

// The only report is that of the file that was saved.
claim before io.write_stdout(printed) {
  any report.text(export, differences, _, _) returned text {
    printed == text.bytes
      and comparison.compare(_, export) returned differences
      and io.save(_, export.file, _) returned _
  }
}

claim never uses files except [
  io.read,
  io.read_text,
  io.is_same_file,
  io.is_within,
  io.stat,
  file_details.resolve_link,
  io.save,
]
