import cli
import io
import parallel
import system
import ./outcome
import ./parser
import ./report { Detail, Report }
import ./scenario { Scenario }
import ./search { Trial }
import ./units { max_ticks }
import ./windows { Spacings }

// Gathers a cluster's kernel chores into shared windows, and reports the time that a job recovers.
data Options {
  file: cli.FileOrDash,  // the scenario, or - for standard input
  spacing: Text?,        // use 1 to 4 window spacings, as in 2_000+10_000, instead of searching
  chain: Bool,           // list every delay on the chains of waiting nodes
  nodes: Bool,           // list each node's work, chores and waiting
}

Options is cli.Cli { file as "FILE", spacing as "--spacing TICKS[+TICKS...]" }

fn study(take job: Scenario, fixed_spacings: Spacings?) -> Report {
  // Windows that the command chooses never make the job slower, and no trial beats them.
  claim if succeeds and fixed_spacings is none {
    result.aligned.job_ticks <= result.scattered.job_ticks
      and every trial in result.trials { result.aligned.job_ticks <= trial.job_ticks }
  }

  // The trials that are reported are the ones that were run, and their times are right.
  claim if succeeds and fixed_spacings is none {
    result.trials == search.search_plans(result.job)
      and every trial in result.trials { trial.is_true_of(result.job) }
  }

  // The two outcomes are of the same job, with no windows and with the plan that's reported.
  claim if succeeds {
    result.job == old job
      and result.plan == windows.plan(result.job.chores, fixed_spacings else result.plan.spacings)
      and result.scattered == outcome.measure(result.job, windows.plan(result.job.chores, []))
      and result.aligned == outcome.measure(result.job, result.plan)
  }

  trials = if fixed_spacings is none { search.search_plans(job) } else { List<Trial>() }
  plan = windows.plan(job.chores, fixed_spacings else search.fastest(trials).spacings)
  (scattered, aligned) = parallel.both_complete(
    () => outcome.measure(job, windows.plan(job.chores, [])),
    () => outcome.measure(job, plan),
  )
  Report { job, trials, plan, scattered, aligned }
}

// Giving the chosen plan's spacings finds all that the search did, apart from its trials. This
// is only here for its claim.
pub fn chosen_plan_can_be_given(job: Scenario) -> Bool {
  claim if succeeds { result }

  searched = study(job, none)
  study(job, searched.plan.spacings) == Report { ..searched, trials: [] }
}

fn report_error(exit_code: u8, message: Str) -> u8 {
  io.report(exit_code, "lineup: {system.unquoted_line(message)}")
}

fn main() -> u8 {
  options = cli.read<Options>("lineup", reject_repeats: true) catch e { return cli.report(e) }
  fixed_spacings = options.spacing.map(text => parser.parse_spacings(text)) catch e {
    return cli.report(cli.invalid("lineup", "--spacing: {system.unquoted_line(e.message)}"))
  }

  input = io.reader_or_stdin(options.file.path()).read_all() catch e {
    return report_error(2, "{e}")
  }

  text = input.utf8() else return report_error(1, "the scenario isn't UTF-8")
  job = parser.parse(text) catch e { return report_error(1, e.message) }
  findings = study(job, fixed_spacings) catch _ {
    return report_error(1, "the job would run for more than {max_ticks.with_commas()} ticks")
  }

  detail = Detail { whole_chain: options.chain, every_node: options.nodes }
  io.with_stdout(add => add(findings.text(detail))) catch e {
    return report_error(3, "the report is incomplete: {e}")
  }

  0
}
