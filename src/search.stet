// Chooses how far apart the windows are. Close windows suit chores that can't wait long, but have
// little room, so it simulates the spacing that's best for each chore and takes the fastest. Then
// it adds other chores' spacings to that plan, one at a time, for as long as that gains time.
import parallel
import ./chores { Chore }
import ./cluster { Cluster }
import ./scenario { Scenario }
import ./timeline
import ./units { Length, Ticks }
import ./windows { Spacings, max_spacings }

// How long the job takes under the plan with these spacings.
pub data Trial { spacings: Spacings, job_ticks: Ticks }

// Its time is the job's time under its spacings.
pub spec fn Trial.is_true_of(self, job: Scenario) -> Bool {
  timeline.ends_at(job, Cluster(job, windows.plan(job.chores, @spacings)).schedules, @job_ticks)
}

// Runs the whole search, and returns its trials in the order tried. The first has no windows.
pub fn search_plans(job: Scenario) -> List<Trial> {
  claim if succeeds { result.size > 0 and result[0].spacings.is_empty() }
  claim if succeeds {
    every trial in result { trial.is_true_of(job) }
  }

  // No plan is listed twice, so only one can be marked as chosen.
  claim if succeeds { has_no_repeats(result) }

  suggested = suggested_spacings(job.chores)
  no_windows: Spacings = []
  var trials = time_plans(job, [no_windows] + extensions(no_windows, suggested))
  for size in 1..max_spacings {
    invariant has_no_repeats(trials) and every trial in trials { trial.spacings.size <= size }

    best = fastest(trials).spacings
    if best.size < size { break }  // No plan of this size gained anything.
    trials.append(time_plans(job, extensions(best, suggested)))
  }

  trials
}

spec fn has_no_repeats(trials: [Trial]) -> Bool {
  every later in 0..trials.size, earlier in 0..later {
    trials[earlier].spacings != trials[later].spacings
  }
}

// The plan with one more spacing, for each of the suggested ones that it lacks.
fn extensions(spacings: Spacings, suggested: [Length]) -> List<Spacings> {
  proved require every later in 0..suggested.size, earlier in 0..later {
    suggested[earlier] < suggested[later]
  }

  claim every plan in result { plan.size == spacings.size + 1 }
  claim every later in 0..result.size, earlier in 0..later { result[earlier] != result[later] }

  var plans = List<Spacings>()
  for done, added in suggested {
    invariant every plan in plans {
      every spacing in plan { spacings.has(spacing) or suggested[..done].has(spacing) }
    }

    // allow(slow-guard): it checks at most four spacings, once for each plan that's simulated
    if not spacings.has(added) { plans.push((spacings + [added]).sorted()) }
  }

  plans
}

fn time_plans(job: Scenario, plans: [Spacings]) -> List<Trial> {
  claim if succeeds {
    result.size == plans.size
      and every i, trial in result { trial.spacings == plans[i] and trial.is_true_of(job) }
  }

  times =
    parallel.map(plans, spacings => cluster.job_ticks(job, windows.plan(job.chores, spacings)))
  List.filled_by(plans.size, i => Trial { spacings: plans[i], job_ticks: times[i] })
}

// A tie goes to the earlier trial, so that nothing is postponed and no spacing is added for no
// gain.
pub fn fastest(trials: [Trial]) -> Trial {
  claim trials.has(result) and every trial in trials { result.job_ticks <= trial.job_ticks }

  trials.min_by(trial => trial.job_ticks) else panic("there's always a trial with no windows")
}

// They're in rising order, with no repeats.
fn suggested_spacings(chores: [Chore]) -> List<Length> {
  var spacings = chores.filter_map(chore => spacing_suggested_by(chore)).sorted()
  spacings.dedup()
  spacings
}

// A chore could also take one tick more than its allowance, but that would seldom divide the other
// chores' allowances.
fn spacing_suggested_by(chore: Chore) -> Length? {
  spacing = if chore.allowance >= chore.period - 1 { chore.period } else { chore.allowance }
  if spacing >= chore.length { spacing } else { none }
}
