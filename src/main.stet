// The command line, and the only code that touches a file.
import cli
import io
import system
import ./report
import ./search
import ./search_file

// Keeps exact odds for a wreck's location, and allocates the remaining dives.
data Options { command: Command }

type Command =
  | show(file: cli.File)  // print the map, the standing of each account and the plan

Options is cli.Cli { command as "COMMAND" }

const contradiction =
  "the empty dives rule out every square, so an account or a certain detection must be wrong"

fn show(file: cli.File) -> Text {
  entered = search_file.parse(io.read_text(file.path()))
  report.write(entered, entered.outlook())
}

// Prints the message on standard error, with any control characters escaped, and returns the code.
fn complain(exit_code: u8, message: Str) -> u8 {
  io.report(exit_code, "dive: {system.unquoted_line(message)}")
}

fn main() -> u8 {
  options = cli.read<Options>("dive") catch e { return cli.report(e) }
  :show(file) = options.command
  text = show(file) catch e {
    return match e {
      search_file.Mistake(mistake) => complain(1, "{file.text()}: {mistake}")
      search.Contradiction(_) => complain(1, "{file.text()}: {contradiction}")
      io.Error(error) => complain(2, "{error.unquoted()}")
    }
  }

  io.write_stdout(text) catch e {
    return complain(3, "the report is incomplete: {e.unquoted()}")
  }

  0
}
