// mast SITE
//
// Reads a mast's description, and says what it holds.
import cli
import io
import system
import ./site_file

// Finds out whether every antenna fits on a mast, and where each should go.
data Options {
  site: cli.File,  // the mast, its antennas and the winds, in JSON
}

Options is cli.Cli { site as "SITE" }

const exit_bad_input: u8 = 2
const exit_failed: u8 = 4

// Prints the message on standard error, with any control characters escaped, and returns the code.
fn report_error(exit_code: u8, message: Str) -> u8 {
  io.report(exit_code, "mast: {system.unquoted_line(message)}")
}

fn main() -> u8 {
  options = cli.read<Options>("mast") catch e { return cli.report(e) }
  source = io.read(options.site.path()) catch e { return report_error(exit_bad_input, "{e}") }
  site = site_file.parse(source) catch e {
    return report_error(exit_bad_input, "{options.site}: {e.message}")
  }

  io.write_stdout("{site.antennas.size} antennas, {site.mounts.size} mounts\n") catch e {
    return report_error(exit_failed, "the report is incomplete: {e}")
  }

  0
}
