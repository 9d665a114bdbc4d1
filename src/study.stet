// Finds all that a report says: the plan, and the job's outcomes with and without it.
import parallel
import ./outcome
import ./report { Report }
import ./scenario { Scenario }
import ./search { Trial }
import ./windows { Spacings }

pub fn study(take job: Scenario, fixed_spacings: Spacings?) -> Report {
  // Windows that the command chooses never make the job slower, and no trial beats them.
  claim if succeeds and fixed_spacings is none {
    result.aligned.job_ticks <= result.scattered.job_ticks
      and every trial in result.trials { result.aligned.job_ticks <= trial.job_ticks }
  }

  // The trials that are reported are the ones that were run, and their times are right.
  claim if succeeds and fixed_spacings is none {
    result.trials == search.search_plans(result.job)
      and every trial in result.trials { trial.is_true_of(result.job) }
  }

  // The two outcomes are of the same job, with no windows and with the plan that's reported.
  claim if succeeds {
    result.job == old job
      and result.plan == windows.plan(result.job.chores, fixed_spacings else result.plan.spacings)
      and result.scattered == outcome.measure(result.job, windows.plan(result.job.chores, []))
      and result.aligned == outcome.measure(result.job, result.plan)
  }

  trials = if fixed_spacings is none { search.search_plans(job) } else { List<Trial>() }
  plan = windows.plan(job.chores, fixed_spacings else search.fastest(trials).spacings)
  (scattered, aligned) = parallel.both_complete(
    () => outcome.measure(job, windows.plan(job.chores, [])),
    () => outcome.measure(job, plan),
  )
  Report { job, trials, plan, scattered, aligned }
}

// Giving the chosen plan's spacings finds all that the search did, apart from its trials. This
// is only here for its claim.
pub fn chosen_plan_can_be_given(job: Scenario) -> Bool {
  claim if succeeds { result }

  searched = study(job, none)
  study(job, searched.plan.spacings) == Report { ..searched, trials: [] }
}
