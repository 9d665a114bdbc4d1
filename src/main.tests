// These tests run the real main on a simulated machine.
import server/scenarios { CommandResult, run_command, write_file }
import ./report { rows_after }

const line_scenario: [u8] = embed "../examples/line.txt"
const line_report: [u8] = embed "../test/line.out"
const cases = embed "../test/cases/"

fn with_tool(scene: fn()) {
  scenarios.run(main, autostart: false, () => {
    write_file("line", line_scenario)
    scene()
  })
}

test "the whole report on a small example" with scenarios {
  with_tool(() => {
    expect run_command("line --nodes") == CommandResult { stdout: line_report.utf8_lossy() }
  })
}

fn case_file(name: Str) -> Text {
  (_, contents) = cases.first_where(file => file.0 == name) else panic("there's no such case")
  contents.utf8_lossy()
}

// Runs the command on a scenario in test/cases, and compares all that it prints with a file there.
fn expect_report(scenario: Str, options: Str, expected: Str) {
  expect run_command("- {options}", input: case_file(scenario))
    == CommandResult { stdout: case_file(expected) }
}

test "a scenario is read from a file in a folder, whose lines end in CR LF" with scenarios {
  with_tool(() => {
    write_file("jobs/mesh.txt", case_file("mesh.txt"))
    expect run_command("jobs/mesh.txt --chain") == CommandResult { stdout: case_file("mesh.out") }
  })
}

test "a step may wait in groups, for nobody and along links" with scenarios {
  with_tool(() => expect_report("patterns.txt", "--nodes", "patterns.out"))
}

test "a seed always draws the same phases and clock errors" with scenarios {
  with_tool(() => expect_report("seed.txt", "--spacing 15 --chain --nodes", "seed.out"))
}

test "the search adds a spacing that gains time" with scenarios {
  with_tool(() => expect_report("pairs.txt", "", "pairs.out"))
}

test "a tie goes to the smaller added spacing, and then to the plan so far" with scenarios {
  with_tool(() => expect_report("ties.txt", "", "ties.out"))
}

test "a chore suggests a spacing as long as itself, but no shorter one" with scenarios {
  with_tool(() => expect_report("suggested.txt", "", "suggested.out"))
}

test "the search stops at four spacings" with scenarios {
  with_tool(() => expect_report("four.txt", "", "four.out"))
}

test "two spacings may be given in either order" with scenarios {
  spacings = each("5_000+2_000", "2000+5000")
  with_tool(() => expect_report("pairs.txt", "--spacing {spacings} --nodes", "pairs-given.out"))
}

test "a spacing that holds no slot gets no line" with scenarios {
  with_tool(() => expect_report("pairs.txt", "--spacing 5000+9000", "pairs-unused.out"))
}

test "slots at two spacings overlap, and each misfit has the smaller one's reason" with scenarios {
  with_tool(() => expect_report("misfits.txt", "--spacing 9+20 --chain --nodes", "misfits.out"))
}

test "a chore joins a leader on other nodes" with scenarios {
  with_tool(() => expect_report("racks.txt", "--spacing 10 --chain --nodes", "racks.out"))
}

test "a chore joins its leader under each plan that the search tries" with scenarios {
  with_tool(() => expect_report("racks-search.txt", "", "racks-search.out"))
}

test "a leader may have a leader" with scenarios {
  with_tool(() => expect_report("leaders.txt", "--spacing 40+10 --chain", "leaders.out"))
}

test "a chore that can't join isn't shown with its leader, but may lead another" with scenarios {
  with_tool(() => expect_report("unjoined.txt", "--spacing 10+30", "unjoined.out"))
}

test "a chore doesn't join windows that are too far apart for it" with scenarios {
  leader = """
    nodes 2
    steps 30
    work 10 wait all
    chore flush period 60 length 4 allowance 60 on 0
    """
  limits = each("period 60 length 4 allowance 58", "period 59 length 4 allowance 60")
  input = "{leader}\nchore scrub {limits} on 1"
  with_tool(() => {
    result = run_command("- --spacing 10", input: "{input} with flush")
    expect result.stdout.contains("slot at +0, every 50\n")
    expect result == run_command("- --spacing 10", input: input)
  })
}

test "a bad list of spacings is a bad option" with scenarios {
  not_a_spacing = "a spacing has to be a whole number from 1 to 1,000,000,000,000,000,000, but is"
  (spacings, message) = each(
    ("2_000+2000", "2,000 is given twice"),
    ("1+2+3+4+5", "a plan can't have more than 4 spacings"),
    ("2,000", "{not_a_spacing} \"2,000\""),
    ("+30", "{not_a_spacing} \"\""),
  )
  with_tool(() => {
    expect run_command("- --spacing {spacings}", input: case_file("pairs.txt"))
      == failure(2, "--spacing: {message} (see --help)")
  })
}

test "a second --spacing is a bad option" with scenarios {
  arguments = each(
    "- --spacing 10 --spacing 20",
    "--spacing=20 - --spacing 20",
    "- --spacing bad --spacing 40",
    "- --spacing 40 --chain --spacing=bad",
    "- --spacing= --spacing=40",
  )
  input = "nodes 8\nsteps 6\nwork 10 wait all\nchore flush period 40 length 3 allowance 20\n"
  with_tool(() => {
    expect run_command(arguments, input: input)
      == failure(2, "--spacing was given twice (see --help)")
  })
}

test "repeating --chain or --nodes changes nothing" with scenarios {
  options = "--nodes --chain --spacing 10 --chain --nodes"
  with_tool(() => expect_report("racks.txt", options, "racks.out"))
}

test "a spacing that the user chose may lose time, or gather nothing" with scenarios {
  // On their own schedules, these chores already run at the same time.
  input = """
    nodes 2
    steps 10
    work 1 wait all
    chore a period 100 length 5 allowance 9 phase 1 on 0
    chore b period 100 length 5 allowance 0 phase 1 on 1
    """
  with_tool(() => {
    expect run_command("-", input: input).stdout.contains("Recovered no time.")
    expect run_command("- --spacing 10", input: input).stdout.contains("Lost 5 ticks: 33.3%")
    expect run_command("- --spacing 11", input: input).stdout.contains("No chore is gathered.")
  })
}

test "the whole report on a spacing that loses time" with scenarios {
  with_tool(() => expect_report("loss.txt", "--spacing 10", "loss.out"))
}

test "a long route is shortened, and says how many hops it has" with scenarios {
  with_tool(() => expect_report("hops.txt", "--spacing 100", "hops.out"))
}

test "a long chain is shortened unless it's asked for" with scenarios {
  input = """
    nodes 9
    steps 14
    work 10 wait grid 9
    chore far period 999 length 50 allowance 0 phase 0 on 0
    chore near period 11 length 1 allowance 0 phase 0 on 8
    """
  with_tool(() => {
    short = run_command("-", input: input).stdout
    expect short.contains("has 7 delays. The longest:\n")
    expect short.contains("1  far       50  0 > 1 > 2 > 3 > ... > 8 (8 hops)\n")
    whole = run_command("- --chain", input: input).stdout
    expect whole.contains("1  far       50  0 > 1 > 2 > 3 > 4 > 5 > 6 > 7 > 8\n")
    expect whole.lines().size == short.lines().size + 4
  })
}

test "a job with no chores, whose totals pass 64 bits" with scenarios {
  with_tool(() => expect_report("totals.txt", "", "totals.out"))
}

fn failure(exit_code: u8, message: Str) -> CommandResult {
  CommandResult { exit_code, stderr: "lineup: {message}\n" }
}

test "each failure has a message and an exit code" with scenarios {
  endless = """
    nodes 1
    steps 1
    work {max_ticks} wait all
    chore a period {max_ticks} length 1 allowance 0
    """
  with_tool(() => {
    write_file("binary", [u8(255)])
    expect run_command("missing") == failure(2, `"missing": no such file or folder`)
    expect run_command("binary") == failure(1, "the scenario isn't UTF-8")
    expect run_command("-", input: "nodes 1") == failure(1, "there's no steps line")
    expect run_command("-", input: endless)
      == failure(1, "the job would run for more than 1,000,000,000,000,000,000 ticks")
    expect run_command("line --spacing 0").exit_code == 2
  })
}

test "a node whose chores take all of its time is named" with scenarios {
  input = """
    nodes 8
    steps 2
    work 10 wait all
    chore timer period 3 length 1 allowance 0
    chore flush period 30 length 10 allowance 5 on 2-5
    chore scrub period 60 length 20 allowance 5 on 5-7
    """
  with_tool(() => {
    expect run_command("-", input: input)
      == failure(1, "the chores on node 5 leave no time for work")
  })
}

test "a chore's name is refused as a repeat before the order of its ending is" with scenarios {
  flush = "chore flush period 40 length 3 allowance 20"
  input = "nodes 4\nsteps 2\nwork 10 wait all\n{flush}\n{flush} on 1 phase 3\n"
  with_tool(() => {
    expect run_command("-", input: input)
      == failure(1, "line 5: there's already a chore named flush")
  })
}

test "a leader has to be a chore on an earlier line" with scenarios {
  flush = "chore flush period 60 length 4 allowance 30"
  scrub = "chore scrub period 60 length 4 allowance 40"
  (lines, message) = each(
    ("{scrub} with flush\n{flush}", "line 4: there's no chore named flush on an earlier line"),
    ("{flush}\n{scrub} with scrub", "line 5: there's no chore named scrub on an earlier line"),
    ("{flush}\n{scrub} with flsh", "line 5: there's no chore named flsh on an earlier line"),
    (
      "{flush}\n{scrub} on 1 with",
      "line 5: expected the name of an earlier chore, but found the end of the line",
    ),
  )
  with_tool(() => {
    expect run_command("-", input: "nodes 2\nsteps 3\nwork 10 wait all\n{lines}\n")
      == failure(1, message)
  })
}

test "a chore's phase, on and with have to be in order" with scenarios {
  flush = "chore flush period 40 length 3 allowance 20"
  (lines, number) = each(
    ("{flush} on 0-1 phase 3", 4),
    ("{flush}\nchore scrub period 40 length 2 allowance 20 with flush with flush", 5),
  )
  with_tool(() => {
    expect run_command("-", input: "nodes 8\nsteps 6\nwork 10 wait all\n{lines}\n")
      == failure(1, "line {number}: phase, on and with have to come in that order, once each")
  })
}

test "a clock line can't replace all of an earlier one" with scenarios {
  flush = "chore flush period 40 length 3 allowance 20"
  several = """
    clock within 2
    clock ahead 5 on 0-2

    # the second rack
    clock ahead 4 on 2-5
    clock behind 1 on 3
    {flush}
    clock ahead 4 on 2-5
    clock within 9
    work 0 wait all
    """
  (lines, message) = each(
    ("{flush}\nclock behind 30 on 0-3\nclock within 2", "line 6: this replaces line 5"),
    (several, "line 11: this replaces line 8"),
  )
  with_tool(() => {
    expect run_command("-", input: "nodes 8\nsteps 6\nwork 10 wait all\n{lines}\n")
      == failure(1, "{message} on all of its nodes")
  })
}

test "several clock lines may replace all of a default between them" with scenarios {
  with_tool(() => expect_report("clocks.txt", "--chain --nodes --chain", "clocks.out"))
}

test "a run that's postponed past the job's end has used some of its allowance" with scenarios {
  // It's due at tick 1, the job ends at 100, and its slot comes at 1,000.
  input = """
    nodes 1
    steps 1
    work 100 wait all
    chore flush period 1000 length 50 allowance 999 phase 1
    """
  with_tool(() => {
    expect rows_after("most used", run_command("-", input: input).stdout)
      == ["flush 999 999 0 1 slot at +0 every 1000"]
  })
}
