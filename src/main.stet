// The command line, and the only code that touches a file.
import cli
import io
import system
import ./dive
import ./report
import ./search { Contradiction, Search }
import ./search_file { Mistake }

// Only this one function changes a file, so its claims cover all that's ever saved.
claim never uses files except [files.read, enter_empty_dives]

// Keeps exact odds for a wreck's location, and allocates the remaining dives.
// A dive is one word: a square, or several joined by +, as in B2, B2@30% or B1@1/4+B2+C1@0.1.
// After @ comes that dive's chance of spotting the wreck there, in place of the square's detection.
data Options { command: Command }

type Command =
  | show(file: cli.File)                 // print the map, the accounts' standing and the plan
  | empty(file: cli.File, dives: Dives)  // save these empty dives, and then show
  | searched(file: cli.File)             // print how well each square and account has been searched

type Dives = List<Text> where it.size > 0

Options is cli.Cli { command as "COMMAND" }

const contradiction =
  "the empty dives rule out every square, so an account or a certain detection must be wrong"

fn print_report(file: cli.File, write: fn(Search) -> Text fails Contradiction) -> u8 {
  claim never uses files except [files.read]

  text = write(search_file.parse(io.read_text(file.path()))) catch e {
    return match e {
      Mistake(mistake) => complain(1, "{file.text()}: {mistake}")
      Contradiction(_) => complain(1, "{file.text()}: {contradiction}")
      io.Error(error) => complain(2, "{error.unquoted()}")
    }
  }

  io.write_stdout(text) catch e {
    return complain(3, "the report is incomplete: {e.unquoted()}")
  }

  0
}

// A search file with more dives in it, and what to print once it's saved.
data Update { contents: Text, report: Text, warnings: List<Text> }

fn add_dives(contents: Str, words: [Text]) -> Update {
  claim if succeeds { result.contents.starts_with(contents) }

  // What's saved can be shown, and the report is the one that `show` then prints.
  claim if succeeds { search_file.parse(result.contents) succeeds }
  claim if succeeds and search_file.parse(result.contents) returns saved {
    result.report == report.write(saved, saved.outlook())
  }

  before = search_file.parse(contents)
  dives = words.map(word => search_file.parse_dive(none, word, before.bay))
  longer = search_file.with_empty_dives(contents, before.bay, dives)

  // The report comes from the new text, so a file that `show` would refuse is never saved.
  after = search_file.parse(longer)
  warnings = dive.parts_of(dives)
    .filter(part => after.closed.has(part.square))
    .map(part => "{after.bay.name(part.square)} is closed, but its dive was saved")
  Update { contents: longer, report: report.write(after, after.outlook()), warnings }
}

// Entering a dive twice would skew the odds, so each failure says whether the dives were saved.
fn enter_empty_dives(file: cli.File, words: [Text]) -> u8 {
  // All of the dives go into one update, and the file is changed in no other way.
  claim io.update.calls.size <= 1
  claim never uses files except [io.update]

  path = file.path()
  var update: Update? = none
  io.update(path, saved => {
    // Nothing that was in the file is lost, and a missing file isn't made.
    claim if succeeds { saved is some(had) and result.starts_with(had) }

    bytes = saved else fail io.error(path, :missing)
    next = add_dives(bytes.utf8() else fail io.error(path, :not_utf8), words)
    update = next
    next.contents.into_bytes()
  }) catch e {
    return match e {
      Mistake(mistake) => complain(1, "{file.text()}: {mistake}; nothing was saved")
      Contradiction(_) => complain(1, "{file.text()}: {contradiction}; nothing was saved")
      io.Error(error) if update is none => complain(2, "{error.unquoted()}; nothing was saved")
      io.Error(error) =>
        complain(2, "{error.unquoted()}; see if the file has these dives before you retry")
    }
  }

  done = update else panic("an update that succeeds has called its closure")
  for warning in done.warnings { io.print_error("dive: {warning}") }
  io.write_stdout(done.report) catch e {
    return complain(3, "the dives were saved, but the report is incomplete: {e.unquoted()}")
  }

  0
}

// Prints the message on standard error, with any control characters escaped, and returns the code.
fn complain(exit_code: u8, message: Str) -> u8 {
  io.report(exit_code, "dive: {system.unquoted_line(message)}")
}

fn main() -> u8 {
  // Dives are saved once at most, and only the ones that an `empty` command names.
  claim enter_empty_dives.calls.size <= 1
  claim before enter_empty_dives(_, words) {
    any cli.read<Options> returned given { given.command is :empty(_, typed) and typed == words }
  }

  options = cli.read<Options>("dive") catch e { return cli.report(e) }
  match options.command {
    :show(file) => print_report(file, entered => report.write(entered, entered.outlook()))
    :empty(file, words) => enter_empty_dives(file, words)
    :searched(file) =>
      print_report(file, entered => report.write_searched(entered, entered.searched()))
  }
}
