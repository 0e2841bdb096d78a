// What `empty` saves, and what it says of that.
import server/scenarios {
  CommandResult, check_all_or_nothing, check_concurrent, read_file, run_command, start_command,
  write_file,
}
import ./drawn { Case, Draw, NewDives }
import ./main { no_square_left, refusal, small_bay, with_file }
import ./model
import ./search_file

test "empty saves the dives, and prints what show then would" with scenarios {
  with_file(small_bay, () => {
    printed = run_command("empty bay b1 B1")
    expect read_file("bay") == "{small_bay}empty B1 B1\n"
    expect printed == run_command("show bay")
    expect printed.stdout.contains("1  2/3  1/3  0\n")
  })
}

test "a plain part follows later edits of the detection, and an entered chance doesn't"
    with scenarios {
  with_file(small_bay, () => {
    expect run_command("empty bay b1@50% b1").stdout.contains("1  2/3  1/3  0\n")
    saved = "{small_bay}empty B1@1/2 B1\n"
    expect read_file("bay") == saved
    write_file("bay", saved.replace("1 1/2 1", "1 3/4 1"))
    expect run_command("show bay").stdout.contains("1  4/5  1/5  0\n")
  })
}

test "a dive in a closed square counts, with a warning" with scenarios {
  with_file("{small_bay}closed B1\n", () => {
    printed = run_command("empty bay B1")
    expect printed == CommandResult {
      stdout: run_command("show bay").stdout,
      stderr: "dive: B1 is closed, but its dive was saved\n",
    }

    expect read_file("bay") == "{small_bay}closed B1\nempty B1\n"
  })
}

test "each closed square of each new dive gets a warning" with scenarios {
  with_file("{small_bay}closed B1 C1\nempty B1+C1\n", () => {
    warnings = ["B1", "C1", "C1"].map(name => "dive: {name} is closed, but its dive was saved\n")
    expect run_command("empty bay c1+a1@30%+b1 C1@0").stderr == warnings.join("")
  })
}

test "if the report is lost, the message says that the dives weren't" with scenarios {
  with_file(small_bay, () => {
    process = start_command("empty bay A1")
    process.close_output()
    expect process.wait_for_exit(1m) == 3
    expect read_file("bay") == "{small_bay}empty A1\n"
  })
}

// A drawn search has four dives left at most, so longer lists would seldom get as far as a save.
type FewNewDives = NewDives where it.size <= 3

test "on a drawn file, empty saves just its dives or refuses them all" (
  draw: Draw,
  new_dives: FewNewDives,
) with scenarios {
  before = draw.case()
  dives = new_dives.map(made => made.fitted(before.seabeds.size))
  after = Case { ..before, dives: before.dives + dives, left: before.left - dives.size }
  expected = if after.left < 0 { none } else { model.expected_report(after) }
  with_file(before.file(), () => {
    printed = run_command("empty bay {dives.map(parts => before.typed_dive(parts)).join(" ")}")
    saved = read_file("bay") else panic("the file is gone")
    if expected is some(text) {
      warnings = dives
        .flat_map(parts => parts.map(part => part.square).sorted())
        .filter(square => before.seabeds[square].is_closed)
        .map(square => "dive: {before.name(square)} is closed, but its dive was saved\n")
      expect printed == CommandResult { stdout: text, stderr: warnings.join("") }
      expect search_file.parse(saved) == search_file.parse(after.file())
      expect run_command("show bay") == CommandResult { stdout: text }
      searched = model.expected_searched(after) else panic("it's no contradiction")
      expect run_command("searched bay") == CommandResult { stdout: searched }
      expect read_file("bay") == saved
    } else {
      total = before.dives.size + before.left
      reason = if after.left < 0 {
        "the empty dives come to {after.dives.size}, but the \"dives\" line allows {total}"
      } else {
        copy no_square_left
      }

      expect printed == refusal(1, "bay: {reason}; nothing was saved")
      expect saved == before.file()
    }
  })
}

table Concurrent | arguments: Str {
  show           | "show bay"
  searched       | "searched bay"
  one_dive       | "empty bay A1"
  two_dives      | "empty bay B1 C1"
}

test "two commands at once act as if one ran after the other" with scenarios {
  (first, second) = (each(Concurrent.all), each(Concurrent.all))
  with_file(small_bay, () => check_concurrent(first.arguments, second.arguments))
}

test "whatever fails, all of the dives are saved or none" with scenarios {
  with_file(small_bay, () => check_all_or_nothing("empty bay A1 B1", reads: ["show bay"]))
}
