// These tests run the real main on a simulated machine, and check how it refuses bad options and
// scenarios.
import server/scenarios { CommandResult, run_command, write_file }
import ./main { case_file, with_tool }
import ./units { max_ticks }

fn failure(exit_code: u8, message: Str) -> CommandResult {
  CommandResult { exit_code, stderr: "lineup: {message}\n" }
}

test "each failure has a message and an exit code" with scenarios {
  endless = """
    nodes 1
    steps 1
    work {max_ticks} wait all
    chore a period {max_ticks} length 1 allowance 0
    """
  with_tool(() => {
    write_file("line", case_file("line.txt"))
    write_file("binary", [u8(255)])
    expect run_command("missing") == failure(2, `"missing": no such file or folder`)
    expect run_command("binary") == failure(1, "the scenario isn't UTF-8")
    expect run_command("-", input: "nodes 1") == failure(1, "there's no steps line")
    expect run_command("-", input: endless)
      == failure(1, "the job would run for more than 1,000,000,000,000,000,000 ticks")
    expect run_command("line --spacing 0").exit_code == 2
  })
}

test "a bad list of spacings is a bad option" with scenarios {
  not_a_spacing = "a spacing has to be a whole number from 1 to 1,000,000,000,000,000,000, but is"
  (spacings, message) = each(
    ("2_000+2000", "2,000 is given twice"),
    ("1+2+3+4+5", "a plan can't have more than 4 spacings"),
    ("2,000", "{not_a_spacing} \"2,000\""),
    ("+30", "{not_a_spacing} \"\""),
  )
  with_tool(() => {
    expect run_command("- --spacing {spacings}", input: case_file("pairs.txt"))
      == failure(2, "--spacing: {message} (see --help)")
  })
}

test "a second --spacing is a bad option" with scenarios {
  arguments = each(
    "- --spacing 10 --spacing 20",
    "--spacing=20 - --spacing 20",
    "- --spacing bad --spacing 40",
    "- --spacing 40 --chain --spacing=bad",
    "- --spacing= --spacing=40",
  )
  input = "nodes 8\nsteps 6\nwork 10 wait all\nchore flush period 40 length 3 allowance 20\n"
  with_tool(() => {
    expect run_command(arguments, input: input)
      == failure(2, "--spacing was given twice (see --help)")
  })
}

test "a node whose chores take all of its time is named" with scenarios {
  thirds = """
    nodes 8
    steps 2
    work 10 wait all
    chore timer period 3 length 1 allowance 0
    chore flush period 30 length 10 allowance 5 on 2-5
    chore scrub period 60 length 20 allowance 5 on 5-7
    """
  hog = """
    nodes 4
    steps 2
    work 5 wait all
    chore c0 period 100 length 1 allowance 10 phase 0
    chore c1 period 100 length 1 allowance 10 phase 5
    chore hog period 10 length 10 allowance 0 phase 0 on 3-3
    """
  everywhere = """
    nodes 4
    steps 2
    work 5 wait all
    chore timer period 2 length 1 allowance 0 phase 0
    chore flush period 4 length 1 allowance 3 phase 1
    chore scrub period 4 length 1 allowance 3 phase 2
    """
  two_racks = """
    nodes 8
    steps 2
    work 5 wait all
    chore timer period 2 length 1 allowance 0 phase 0
    chore flush period 10 length 5 allowance 9 phase 1 on 5-6
    chore scrub period 10 length 5 allowance 9 phase 2 on 2-3
    """
  (input, node) = each((thirds, 5), (hog, 3), (everywhere, 0), (two_racks, 5))
  with_tool(() => {
    expect run_command("-", input: input)
      == failure(1, "the chores on node {node} leave no time for work")
  })
}

test "a chore's name is refused as a repeat before the order of its ending is" with scenarios {
  flush = "chore flush period 40 length 3 allowance 20"
  input = "nodes 4\nsteps 2\nwork 10 wait all\n{flush}\n{flush} on 1 phase 3\n"
  with_tool(() => {
    expect run_command("-", input: input)
      == failure(1, "line 5: there's already a chore named flush")
  })
}

test "a leader has to be a chore on an earlier line" with scenarios {
  flush = "chore flush period 60 length 4 allowance 30"
  scrub = "chore scrub period 60 length 4 allowance 40"
  (lines, message) = each(
    ("{scrub} with flush\n{flush}", "line 4: there's no chore named flush on an earlier line"),
    ("{flush}\n{scrub} with scrub", "line 5: there's no chore named scrub on an earlier line"),
    ("{flush}\n{scrub} with flsh", "line 5: there's no chore named flsh on an earlier line"),
    (
      "{flush}\n{scrub} on 1 with",
      "line 5: expected the name of an earlier chore, but found the end of the line",
    ),
  )
  with_tool(() => {
    expect run_command("-", input: "nodes 2\nsteps 3\nwork 10 wait all\n{lines}\n")
      == failure(1, message)
  })
}

test "a chore's phase, on and with have to be in order" with scenarios {
  flush = "chore flush period 40 length 3 allowance 20"
  (lines, number) = each(
    ("{flush} on 0-1 phase 3", 4),
    ("{flush}\nchore scrub period 40 length 2 allowance 20 with flush with flush", 5),
  )
  with_tool(() => {
    expect run_command("-", input: "nodes 8\nsteps 6\nwork 10 wait all\n{lines}\n")
      == failure(1, "line {number}: phase, on and with have to come in that order, once each")
  })
}

test "a clock line can't replace all of an earlier one" with scenarios {
  flush = "chore flush period 40 length 3 allowance 20"
  several = """
    clock within 2
    clock ahead 5 on 0-2

    # the second rack
    clock ahead 4 on 2-5
    clock behind 1 on 3
    {flush}
    clock ahead 4 on 2-5
    clock within 9
    work 0 wait all
    """
  (lines, message) = each(
    ("{flush}\nclock behind 30 on 0-3\nclock within 2", "line 6: this replaces line 5"),
    (several, "line 11: this replaces line 8"),
  )
  with_tool(() => {
    expect run_command("-", input: "nodes 8\nsteps 6\nwork 10 wait all\n{lines}\n")
      == failure(1, "{message} on all of its nodes")
  })
}
