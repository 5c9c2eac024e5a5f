// The command line. The comments on Options are what --help prints.
import cli

// Writes customers as fixed-width records for the mailing house, and reports who was held back and
// where the old writer would have differed.
pub data Options {
  customers: cli.File,  // a CSV file, with a header row
  out: cli.File,        // the file to write
  held: cli.File?,      // save those who are held back as a CSV, for correcting
  fixes: cli.File?,     // read such a CSV back, and use its corrections
}

pub Options is cli.Cli {
  customers as "CUSTOMERS", out as "OUT", held as "--held HELD", fixes as "--fixes FIXES"
}
