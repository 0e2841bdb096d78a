// Runs the real main on a simulated machine. This file has the tests of the command line, and the
// helpers for main_saving.tests, main_refusals.tests and main_reports.tests.
import server/scenarios { CommandResult, run_command, start_command }

pub const small_bay = "dives 3\ndetection\n1 1/2 1\naccount 1 The log\n1 2 .\n"

// All of a search but its `dives` line.
pub const harbor = """
  detection
    100%  3/4  0.5
     80%  1/2  0.25

  account 1 The harbor log
    .  .  1
    .  1  2

  account 3 The sponge diver
    1  2  .
    .  1  .

  closed C2

  """

pub const no_square_left =
  "the empty dives rule out every square, so an account or a certain detection must be wrong"

// Runs the scene on a machine that has one file, named "bay".
pub fn with_file(contents: Str, scene: fn()) {
  scenarios.run(main, autostart: false, files: [("bay", contents)], scene)
}

// Runs a command that should succeed, and returns its report.
pub fn output_of(command: Str, warnings: Str = "") -> Text {
  printed = run_command(command)
  expect printed.exit_code == 0 and printed.stderr == warnings
  printed.stdout
}

pub fn refusal(exit_code: u8, message: Str) -> CommandResult {
  CommandResult { exit_code, stderr: "dive: {message}\n" }
}

test "show prints the report" with scenarios {
  with_file(small_bay, () => {
    entered = search_file.parse(small_bay)
    expect run_command("show bay")
      == CommandResult { stdout: report.write(entered, entered.outlook()) }
  })
}

test "a wrong command line is refused, and help is given" with scenarios {
  with_file(small_bay, () => {
    expect run_command(
      each("", "show", "swim bay", "show bay A1", "empty bay", "searched")
    ).exit_code == 2
    expect run_command("--help").stdout.contains("usage")
  })
}

test "the help lists searched, and shows how a dive is written" with scenarios {
  with_file(small_bay, () => {
    expect run_command("--help").stdout.contains(each("searched FILE", "B1@1/4+B2+C1@0.1"))
  })
}

test "show and searched say so if their report is lost" with scenarios {
  with_file(small_bay, () => {
    process = start_command(each("show bay", "searched bay"))
    process.close_output()
    expect process.wait_for_exit(1m) == 3
  })
}
