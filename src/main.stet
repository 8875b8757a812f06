// mast SITE
//
// Reads a mast's description, and says what load the old rule would put on it.
import cli
import io
import system
import ./legacy
import ./site_file

// Finds out whether every antenna fits on a mast, and where each should go.
data Options {
  site: cli.File,  // the mast, its antennas and the winds, in JSON
}

Options is cli.Cli { site as "SITE" }

const exit_bad_input: u8 = 2
const exit_failed: u8 = 4

// Prints the message on standard error, with any control characters escaped, and returns the code.
fn report_error(exit_code: u8, message: Str) -> u8 {
  io.report(exit_code, "mast: {system.unquoted_line(message)}")
}

fn main() -> u8 {
  options = cli.read<Options>("mast") catch e { return cli.report(e) }
  source = io.read(options.site.path()) catch e { return report_error(exit_bad_input, "{e}") }
  site = site_file.parse(source) catch e {
    return report_error(exit_bad_input, "{options.site}: {e.message}")
  }

  (study, old_arrangement) = (legacy.study_site(site), legacy.old_arrangement(site)) catch e {
    return report_error(exit_failed, "the Python module failed: {e.reason}")
  }

  io.write_stdout("Old rule: {study.worst_load(old_arrangement)} N·m\n") catch e {
    return report_error(exit_failed, "the report is incomplete: {e}")
  }

  0
}
