import random
import ./model
import ./parser
import ./samples

fn trials_of(lines: Str) -> List<Trial> {
  search_plans(parser.parse("nodes 50\nsteps 100\nwork 10 wait all\n{lines}"))
}

test "each chore that could fit a window suggests one spacing" {
  trials = trials_of("""
    chore a period 400 length 5 allowance 399
    chore b period 400 length 5 allowance 50
    chore c period 50 length 5 allowance 900
    chore d period 400 length 5 allowance 3
    """)
  expect trials.map(trial => trial.spacings) == [[], [50], [400], [50, 400]]
}

test "with true clocks, a chore costs the whole cluster only what it costs one node" {
  trials = trials_of("chore a period 110 length 10 allowance 110")
  expect trials[0].job_ticks > 1900
  expect fastest(trials) == Trial { spacings: [110], job_ticks: 1090 }
}

test "windows aren't used where they gain nothing" {
  expect fastest(trials_of("")) == Trial { spacings: [], job_ticks: 1000 }
  expect fastest(trials_of("chore a period 110 length 10 allowance 110 phase 0"))
    == Trial { spacings: [], job_ticks: 1100 }
}

test "a long chore on one node doesn't keep the others' chores out of the window" {
  trials = trials_of("""
    chore log period 1000 length 60 allowance 100 on 0
    chore balance period 1000 length 1 allowance 100
    chore flush period 1000 length 40 allowance 100 on 1-49
    """)
  expect 2 * fastest(trials).job_ticks < trials[0].job_ticks
}

test "the search stops if no windows wins" {
  trials = trials_of("""
    chore a period 110 length 10 allowance 110 phase 0
    chore b period 55 length 1 allowance 55 phase 0
    """)
  expect trials.map(trial => trial.spacings) == [[], [55], [110]]
  expect fastest(trials).spacings.is_empty()
}

test "the plans that are tried and chosen are the model's" (seed: Int) {
  var rng = random.new(seed)
  job = samples.many_allowances(edit rng)
  trials = search_plans(job)
  expected = model.search(job)
  expect trials.map(trial => (trial.spacings.map(spacing => Int(spacing)), Int(trial.job_ticks)))
    == expected.tried
  expect fastest(trials) == trials[expected.chosen]
}
