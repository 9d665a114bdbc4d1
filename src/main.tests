// These tests run the real main on a simulated machine.
import server/scenarios { CommandResult, run_command, write_file }

const line_scenario: [u8] = embed "../examples/line.txt"
const line_report: [u8] = embed "../test/line.out"

fn with_tool(scene: fn()) {
  scenarios.run(main, autostart: false, () => {
    write_file("line", line_scenario)
    scene()
  })
}

test "the whole report on a small example" with scenarios {
  with_tool(() => {
    expect run_command("line --nodes") == CommandResult { stdout: line_report.utf8_lossy() }
  })
}

test "a spacing that the user chose may lose time, or gather nothing" with scenarios {
  // On their own schedules, these chores already run at the same time.
  input = """
    nodes 2
    steps 10
    work 1 wait all
    chore a period 100 length 5 allowance 9 phase 1 on 0
    chore b period 100 length 5 allowance 0 phase 1 on 1
    """
  with_tool(() => {
    expect run_command("-", input: input).stdout.contains("Recovered no time.")
    expect run_command("- --spacing 10", input: input).stdout.contains("Lost 5 ticks: 33.3%")
    expect run_command("- --spacing 11", input: input).stdout.contains("No chore is gathered.")
  })
}

test "a long chain is shortened unless it's asked for" with scenarios {
  input = """
    nodes 9
    steps 14
    work 10 wait grid 9
    chore far period 999 length 50 allowance 0 phase 0 on 0
    chore near period 11 length 1 allowance 0 phase 0 on 8
    """
  with_tool(() => {
    short = run_command("-", input: input).stdout
    expect short.contains("has 7 delays. The longest:\n")
    expect short.contains("1  far       50  0 > 1 > 2 > 3 > ... > 8 (8 hops)\n")
    whole = run_command("- --chain", input: input).stdout
    expect whole.contains("1  far       50  0 > 1 > 2 > 3 > 4 > 5 > 6 > 7 > 8\n")
    expect whole.lines().size == short.lines().size + 4
  })
}

test "a job with no chores, whose totals pass 64 bits" with scenarios {
  with_tool(() => {
    output = run_command("-", input: "nodes 20\nsteps 1\nwork {max_ticks} wait all").stdout
    expect output.contains("20,000,000,000,000,000,000")
    expect output.ends_with("No chore delayed the aligned job.\n")
  })
}

fn failure(exit_code: u8, message: Str) -> CommandResult {
  CommandResult { exit_code, stderr: "lineup: {message}\n" }
}

test "each failure has a message and an exit code" with scenarios {
  endless = """
    nodes 1
    steps 1
    work {max_ticks} wait all
    chore a period {max_ticks} length 1 allowance 0
    """
  with_tool(() => {
    write_file("binary", [u8(255)])
    expect run_command("missing") == failure(2, `"missing": no such file or folder`)
    expect run_command("binary") == failure(1, "the scenario isn't UTF-8")
    expect run_command("-", input: "nodes 1") == failure(1, "there's no steps line")
    expect run_command("-", input: endless)
      == failure(1, "the job would run for more than 1,000,000,000,000,000,000 ticks")
    expect run_command("line --spacing 0").exit_code == 2
  })
}
