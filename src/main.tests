// These tests run the real main on a simulated machine.
import server/scenarios {
  CommandResult, check_all_or_nothing, check_concurrent, read_file, run_command, start_command,
  write_file,
}
import ./drawn { Case, Draw, Swim }
import ./model

const bay = "dives 3\ndetection\n1 1/2 1\naccount 1 The log\n1 2 .\n"

fn with_bay(scene: fn()) {
  scenarios.run(main, autostart: false, files: [("bay", bay)], scene)
}

fn refusal(exit_code: u8, message: Str) -> CommandResult {
  CommandResult { exit_code, stderr: "dive: {message}\n" }
}

test "show prints the report" with scenarios {
  with_bay(() => {
    entered = search_file.parse(bay)
    expect run_command("show bay")
      == CommandResult { stdout: report.write(entered, entered.outlook()) }
  })
}

test "show and searched say what's wrong with a file" with scenarios {
  command = each("show other", "searched other")
  with_bay(() => {
    expect run_command(command) == refusal(2, "other: no such file or folder")
    write_file("other", "{bay}empty A2")
    expect run_command(command) == refusal(1, `other: line 6: "A2" isn't a square from A1 to C1`)
    write_file("other", "{bay.replace("1/2", "1")}empty A1 B1")
    expect run_command(command) == refusal(1, "other: {contradiction}")
  })
}

test "a wrong command line is refused, and help is given" with scenarios {
  with_bay(() => {
    expect run_command(
      each("", "show", "swim bay", "show bay A1", "empty bay", "searched")
    ).exit_code == 2
    expect run_command("--help").stdout.contains("usage")
  })
}

test "empty saves the dives, and prints what show then would" with scenarios {
  with_bay(() => {
    printed = run_command("empty bay b1 B1")
    expect read_file("bay") == "{bay}empty B1 B1\n"
    expect printed == run_command("show bay")
    expect printed.stdout.contains("1  2/3  1/3  0\n")
  })
}

type NewDives = List<Swim> where 1 <= it.size <= 3

test "on a drawn file, empty saves just its dives or refuses them all" (draw: Draw, swims: NewDives)
    with scenarios {
  before = draw.case()
  dives = swims.map(swim => swim.legs(before.seabeds.size))
  after = Case { ..before, dives: before.dives + dives, left: before.left - dives.size }
  expected = if after.left < 0 { none } else { model.expected_report(after) }
  with_bay(() => {
    write_file("bay", before.file())
    printed = run_command("empty bay {dives.map(legs => before.typed_dive(legs)).join(" ")}")
    saved = read_file("bay") else panic("the file is gone")
    if expected is some(text) {
      warnings = dives
        .flat_map(legs => legs.map(leg => leg.square).sorted())
        .filter(square => before.seabeds[square].is_closed)
        .map(square => "dive: {before.name(square)} is closed, but its dive was saved\n")
      expect printed == CommandResult { stdout: text, stderr: warnings.join("") }
      expect search_file.parse(saved) == search_file.parse(after.file())
      expect run_command("show bay") == CommandResult { stdout: text }
      searched = model.expected_searched(after) else panic("it's no contradiction")
      expect run_command("searched bay") == CommandResult { stdout: searched }
      expect read_file("bay") == saved
    } else {
      total = before.dives.size + before.left
      reason = if after.left < 0 {
        "the empty dives come to {after.dives.size}, but the \"dives\" line allows {total}"
      } else {
        copy contradiction
      }

      expect printed == refusal(1, "bay: {reason}; nothing was saved")
      expect saved == before.file()
    }
  })
}

test "a dive in a closed square counts, with a warning" with scenarios {
  with_bay(() => {
    write_file("bay", "{bay}closed B1\n")
    printed = run_command("empty bay B1")
    expect printed == CommandResult {
      stdout: run_command("show bay").stdout,
      stderr: "dive: B1 is closed, but its dive was saved\n",
    }

    expect read_file("bay") == "{bay}closed B1\nempty B1\n"
  })
}

test "each closed square of each new dive gets a warning" with scenarios {
  with_bay(() => {
    write_file("bay", "{bay}closed B1 C1\nempty B1+C1\n")
    warnings = ["B1", "C1", "C1"].map(name => "dive: {name} is closed, but its dive was saved\n")
    expect run_command("empty bay c1+a1@30%+b1 C1@0").stderr == warnings.join("")
  })
}

test "a plain part follows later edits of the detection, and an entered chance doesn't"
    with scenarios {
  with_bay(() => {
    expect run_command("empty bay b1@50% b1").stdout.contains("1  2/3  1/3  0\n")
    saved = "{bay}empty B1@1/2 B1\n"
    expect read_file("bay") == saved
    write_file("bay", saved.replace("1 1/2 1", "1 3/4 1"))
    expect run_command("show bay").stdout.contains("1  4/5  1/5  0\n")
  })
}

test "the help lists searched, and shows how a dive is written" with scenarios {
  with_bay(() => {
    expect run_command("--help").stdout.contains(each("searched FILE", "B1@1/4+B2+C1@0.1"))
  })
}

test "if one dive is refused, none is saved" with scenarios {
  with_bay(() => {
    expect run_command("empty bay A1 D1")
      == refusal(1, `bay: "D1" isn't a square from A1 to C1; nothing was saved`)
    expect run_command("empty bay B1 B1 B1 B1") == refusal(
      1,
      `bay: the empty dives come to 4, but the "dives" line allows 3; nothing was saved`,
    )
    expect read_file("bay") == bay

    certain = bay.replace("1/2", "1")
    write_file("bay", certain)
    expect run_command("empty bay A1 B1") == refusal(1, "bay: {contradiction}; nothing was saved")
    expect read_file("bay") == certain
  })
}

test "empty leaves a file alone if it's missing or isn't text" with scenarios {
  with_bay(() => {
    expect run_command("empty other A1")
      == refusal(2, "other: no such file or folder; nothing was saved")
    expect read_file("other") is none
    write_file("other", [0xff])
    expect run_command("empty other A1")
      == refusal(2, "other: it isn't UTF-8 text; nothing was saved")
  })
}

test "if the report is lost, the message says that the dives weren't" with scenarios {
  with_bay(() => {
    process = start_command("empty bay A1")
    process.close_output()
    expect process.wait_for_exit(1m) == 3
    expect read_file("bay") == "{bay}empty A1\n"
  })
}

test "show and searched say so if their report is lost" with scenarios {
  with_bay(() => {
    process = start_command(each("show bay", "searched bay"))
    process.close_output()
    expect process.wait_for_exit(1m) == 3
  })
}

table Concurrent | arguments: Str {
  show           | "show bay"
  searched       | "searched bay"
  one_dive       | "empty bay A1"
  two_dives      | "empty bay B1 C1"
}

test "two commands at once act as if one ran after the other" with scenarios {
  (first, second) = (each(Concurrent.all), each(Concurrent.all))
  with_bay(() => check_concurrent(first.arguments, second.arguments))
}

test "whatever fails, all of the dives are saved or none" with scenarios {
  with_bay(() => check_all_or_nothing("empty bay A1 B1", reads: ["show bay"]))
}
