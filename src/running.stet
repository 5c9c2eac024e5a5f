// One run, from reading the list to printing the report.
import io
import ./comparison { Incompatible }
import ./customers { Customer, CustomerList }
import ./exits { Exit, bad_input, check_failed, output_failed }
import ./exporting { Export, Misread }
import ./fixes { Corrected, is_corrected }
import ./held
import ./inputs
import ./layout { can_be_sent }
import ./legacy { Damaged, TooManyRecords }
import ./options { Options }
import ./outputs
import ./report

pub fn run(options: Options) -> Exit {
  claim if succeeds {
    io.save(options.out.path(), _, _) returned _ and io.write_stdout returned _
  }

  claim if succeeds { is_exit_for(result, options) }

  // HELD shows the ignored cells. FIXES needs them too, since it may be a HELD whose ignored cells
  // would otherwise make a row look like a second header.
  keep_ignored = options.held is not none or options.fixes is not none
  list = inputs.read_customers(options.customers.path(), keep_ignored)
  corrected: Corrected? = if options.fixes is some(file) {
    inputs.read_fixes(file.path(), list)
  } else {
    none
  }

  outputs.refuse_clashes(options)

  current = if corrected is some(fixed) { fixed.customers[..] } else { list.customers[..] }
  (export, report_text) = prepare(current, list.ignored_names(), corrected?.count)
  if options.held is some(file) {
    outputs.save_held(file.path(), held.text(list, current, export))
  }

  outputs.save(options.out.path(), export.file)

  io.write_stdout(report_text) catch e {
    fail output_failed("{options.out} was saved, but the report is incomplete: {e}")
  }

  if export.held_count() == 0 { :all_sent } else { :some_held_back }
}

// Returns an export that has passed every check, and its report.
fn prepare(current: [Customer], ignored_names: [Text], corrected_count: Size?) -> (Export, Text) {
  {
    export = Export.of(current)
    differences = comparison.compare(current, export)
    text = report.text(export, differences, ignored_names, corrected_count)
    (export, text)
  } catch e {
    fail match e {
      TooManyRecords(_) => bad_input("{e}")
      Damaged(_) | Misread(_) | Incompatible(_) => check_failed("{e}")
    }
  }
}

// A run counts as "all sent" just when nobody is held back, after any corrections.
spec fn is_exit_for(exit: Exit, options: Options) -> Bool {
  any customers.parse(_, _) returned list {
    any comparison.compare(current, _) returned _ {
      is_list_with_fixes(current, list, options)
        and exit
          == if every customer in current { can_be_sent(customer.cells) } {
            Exit.all_sent
          } else {
            Exit.some_held_back
          }
    }
  }
}

pub spec fn is_list_with_fixes(current: [Customer], list: CustomerList, options: Options) -> Bool {
  if options.fixes is none {
    current == list.customers
  } else {
    any fixes.parse(_, listed) returned rows {
      listed == list and is_corrected(current, list.customers, rows)
    }
  }
}
