// Chooses how far apart the windows are. Close windows suit chores that can't wait long, but have
// little room, so it simulates the spacing that's best for each chore and takes the fastest.
import parallel
import ./chores { Chore }
import ./cluster { Cluster }
import ./scenario { Scenario }
import ./timeline
import ./units { Length, Ticks }
import ./windows { Spacings }

// How long the job takes under the plan with these spacings.
pub data Trial { spacings: Spacings, job_ticks: Ticks }

// Its time is the job's time under its spacings.
pub spec fn Trial.is_true_of(self, job: Scenario) -> Bool {
  timeline.ends_at(job, Cluster(job, windows.plan(job.chores, @spacings)).schedules, @job_ticks)
}

// The first trial has no windows, and the rest are in rising order of spacing.
pub fn try_spacings(job: Scenario) -> List<Trial> {
  claim if succeeds { result.size > 0 and result[0].spacings.is_empty() }
  claim if succeeds {
    every trial in result { trial.is_true_of(job) }
  }

  var plans: List<Spacings> = [[]]
  for spacing in suggested_spacings(job.chores) { plans.push([spacing]) }
  times =
    parallel.map(plans, spacings => cluster.job_ticks(job, windows.plan(job.chores, spacings)))
  List.filled_by(plans.size, i => Trial { spacings: plans[i], job_ticks: times[i] })
}

// A tie goes to the earlier trial, so that nothing is postponed for no gain.
pub fn fastest(trials: [Trial]) -> Trial {
  claim trials.has(result) and every trial in trials { result.job_ticks <= trial.job_ticks }

  trials.min_by(trial => trial.job_ticks) else panic("there's always a trial with no windows")
}

// They're in rising order, with no repeats.
fn suggested_spacings(chores: [Chore]) -> List<Length> {
  var spacings = chores.filter_map(chore => widest_spacing(chore)).sorted()
  spacings.dedup()
  spacings
}

// A chore could also take one tick more than its allowance, but that would seldom divide the other
// chores' allowances.
fn widest_spacing(chore: Chore) -> Length? {
  spacing = if chore.allowance >= chore.period - 1 { chore.period } else { chore.allowance }
  if spacing >= chore.length { spacing } else { none }
}
