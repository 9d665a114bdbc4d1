// These tests run the real main on a simulated machine, and check the reports that it prints.
// refusals.tests has those in which it prints none.
import server/scenarios { CommandResult, run_command, write_file }
import ./report { rows_after }

const cases = embed "../test/cases/"
const examples = embed "../examples/"
const readme: [u8] = embed "../README.md"

pub fn with_tool(scene: fn()) { scenarios.run(main, autostart: false, scene) }

// The text of a file in test/cases or examples.
pub fn case_file(name: Str) -> Text {
  (_, contents) = cases.first_where(file => file.0 == name)
    else examples.first_where(file => file.0 == name)
    else panic("there's no such case")
  contents.utf8_lossy()
}

// Runs the command on one case file, and compares all that it prints with another.
fn expect_report(scenario: Str, options: Str, expected: Str) {
  expect run_command("- {options}", input: case_file(scenario))
    == CommandResult { stdout: case_file(expected) }
}

test "the whole report on a small example" with scenarios {
  with_tool(() => expect_report("line.txt", "--nodes", "line.out"))
}

// As a block of code in Markdown.
fn indented(text: Str) -> Text {
  text.lines().map(line => if line.is_empty() { "" } else { "    {line}" }).join("\n")
}

test "README.md's first run is just as it's shown" with scenarios {
  shown = readme.utf8_lossy()
  with_tool(() => {
    write_file("examples/line.txt", case_file("line.txt"))
    printed = run_command("examples/line.txt").stdout
    expect shown.contains("examples/line.txt:\n\n{indented(case_file("line.txt"))}\n\n")
    expect shown.contains("this report:\n\n{indented(printed)}\n\nIn the scattered job")
  })
}

test "a scenario is read from a file in a folder, whose lines end in CR LF" with scenarios {
  with_tool(() => {
    write_file("jobs/mesh.txt", case_file("mesh.txt"))
    expect run_command("jobs/mesh.txt --chain") == CommandResult { stdout: case_file("mesh.out") }
  })
}

test "a step may wait in groups, for nobody and along links" with scenarios {
  with_tool(() => expect_report("patterns.txt", "--nodes", "patterns.out"))
}

test "a seed always draws the same phases and clock errors" with scenarios {
  with_tool(() => expect_report("seed.txt", "--spacing 15 --chain --nodes", "seed.out"))
}

test "the search adds a spacing that gains time" with scenarios {
  with_tool(() => expect_report("pairs.txt", "", "pairs.out"))
}

test "a tie goes to the smaller added spacing, and then to the plan so far" with scenarios {
  with_tool(() => expect_report("ties.txt", "", "ties.out"))
}

test "a chore suggests a spacing as long as itself, but no shorter one" with scenarios {
  with_tool(() => expect_report("suggested.txt", "", "suggested.out"))
}

test "the search stops at four spacings" with scenarios {
  with_tool(() => expect_report("four.txt", "", "four.out"))
}

test "two spacings may be given in either order" with scenarios {
  spacings = each("5_000+2_000", "2000+5000")
  with_tool(() => expect_report("pairs.txt", "--spacing {spacings} --nodes", "pairs-given.out"))
}

test "a spacing that holds no slot gets no line" with scenarios {
  with_tool(() => expect_report("pairs.txt", "--spacing 5000+9000", "pairs-unused.out"))
}

test "slots at two spacings overlap, and each misfit has the smaller one's reason" with scenarios {
  with_tool(() => expect_report("misfits.txt", "--spacing 9+20 --chain --nodes", "misfits.out"))
}

test "a chore joins a leader on other nodes" with scenarios {
  with_tool(() => expect_report("racks.txt", "--spacing 10 --chain --nodes", "racks.out"))
}

test "a chore joins its leader under each plan that the search tries" with scenarios {
  with_tool(() => expect_report("racks-search.txt", "", "racks-search.out"))
}

test "a leader may have a leader" with scenarios {
  with_tool(() => expect_report("leaders.txt", "--spacing 40+10 --chain", "leaders.out"))
}

test "a chore that can't join isn't shown with its leader, but may lead another" with scenarios {
  with_tool(() => expect_report("unjoined.txt", "--spacing 10+30", "unjoined.out"))
}

test "a chore doesn't join windows that are too far apart for it" with scenarios {
  leader = """
    nodes 2
    steps 30
    work 10 wait all
    chore flush period 60 length 4 allowance 60 on 0
    """
  limits = each("period 60 length 4 allowance 58", "period 59 length 4 allowance 60")
  input = "{leader}\nchore scrub {limits} on 1"
  with_tool(() => {
    result = run_command("- --spacing 10", input: "{input} with flush")
    expect result.stdout.contains("slot at +0, every 50\n")
    expect result == run_command("- --spacing 10", input: input)
  })
}

test "repeating --chain or --nodes changes nothing" with scenarios {
  options = "--nodes --chain --spacing 10 --chain --nodes"
  with_tool(() => expect_report("racks.txt", options, "racks.out"))
}

test "a spacing that the user chose may lose time, or gather nothing" with scenarios {
  // On their own schedules, these chores already run at the same time.
  input = """
    nodes 2
    steps 10
    work 1 wait all
    chore a period 100 length 5 allowance 9 phase 1 on 0
    chore b period 100 length 5 allowance 0 phase 1 on 1
    """
  with_tool(() => {
    expect run_command("-", input: input).stdout.contains("Recovered no time.")
    expect run_command("- --spacing 10", input: input).stdout.contains("Lost 5 ticks: 33.3%")
    expect run_command("- --spacing 11", input: input).stdout.contains("No chore is gathered.")
  })
}

test "the whole report on a spacing that loses time" with scenarios {
  with_tool(() => expect_report("loss.txt", "--spacing 10", "loss.out"))
}

test "a long route is shortened, and says how many hops it has" with scenarios {
  with_tool(() => expect_report("hops.txt", "--spacing 100", "hops.out"))
}

test "a long chain is shortened unless it's asked for" with scenarios {
  input = """
    nodes 9
    steps 14
    work 10 wait grid 9
    chore far period 999 length 50 allowance 0 phase 0 on 0
    chore near period 11 length 1 allowance 0 phase 0 on 8
    """
  with_tool(() => {
    short = run_command("-", input: input).stdout
    expect short.contains("has 7 delays. The longest:\n")
    expect short.contains("1  far       50  0 > 1 > 2 > 3 > ... > 8 (8 hops)\n")
    whole = run_command("- --chain", input: input).stdout
    expect whole.contains("1  far       50  0 > 1 > 2 > 3 > 4 > 5 > 6 > 7 > 8\n")
    expect whole.lines().size == short.lines().size + 4
  })
}

test "a job with no chores, whose totals pass 64 bits" with scenarios {
  with_tool(() => expect_report("totals.txt", "", "totals.out"))
}

test "chores may take most of each node's time" with scenarios {
  name = each("busy-racks", "nearly-full")
  with_tool(() => expect_report("{name}.txt", "", "{name}.out"))
}

test "several clock lines may replace all of a default between them" with scenarios {
  with_tool(() => expect_report("clocks.txt", "--chain --nodes --chain", "clocks.out"))
}

test "a run that's postponed past the job's end has used some of its allowance" with scenarios {
  // It's due at tick 1, the job ends at 100, and its slot comes at 1,000.
  input = """
    nodes 1
    steps 1
    work 100 wait all
    chore flush period 1000 length 50 allowance 999 phase 1
    """
  with_tool(() => {
    expect rows_after("most used", run_command("-", input: input).stdout)
      == ["flush 999 999 0 1 slot at +0 every 1000"]
  })
}
