// These tests run the real main on a simulated machine.
import server/scenarios { CommandResult, run_command, write_file }

const bay = "dives 3\ndetection\n1 1/2 1\naccount 1 The log\n1 2 .\n"

fn with_bay(scene: fn()) {
  scenarios.run(main, autostart: false, files: [("bay", bay)], scene)
}

fn refusal(exit_code: u8, message: Str) -> CommandResult {
  CommandResult { exit_code, stderr: "dive: {message}\n" }
}

test "show prints the report" with scenarios {
  with_bay(() => {
    entered = search_file.parse(bay)
    expect run_command("show bay")
      == CommandResult { stdout: report.write(entered, entered.outlook()) }
  })
}

test "show says what's wrong with a file" with scenarios {
  with_bay(() => {
    expect run_command("show other") == refusal(2, "other: no such file or folder")
    write_file("other", "{bay}empty A2")
    expect run_command("show other")
      == refusal(1, `other: line 6: "A2" isn't a square from A1 to C1`)
    write_file("other", "{bay.replace("1/2", "1")}empty A1 B1")
    expect run_command("show other") == refusal(1, "other: {contradiction}")
  })
}

test "a wrong command line is refused, and help is given" with scenarios {
  with_bay(() => {
    expect run_command(each("", "show", "swim bay", "show bay A1")).exit_code == 2
    expect run_command("--help").stdout.contains("usage")
  })
}
