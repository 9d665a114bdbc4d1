import random
import ./model
import ./parser
import ./samples
import ./kernel

test "the ledgers and tallies are the model's" (seed: Int) {
  var rng = random.new(seed)
  job = samples.scenario(each(samples.Shape.all), edit rng)
  spacings = samples.spacings(edit rng)
  plan = windows.plan(job.chores, spacings)
  (end, nodes) = model.run(job, spacings)
  measured = measure(job, plan)

  expect measured.job_ticks == end
  expect measured.ledgers
    == nodes.map(node => Ledger { work: node.work, chores: node.chores, waiting: node.waiting })
  expect measured.tallies == model.tallies(job, spacings, end, nodes).map(tally => Tally {
    started: tally.started,
    pending: tally.pending,
    longest_postponement: tally.longest_postponement,
  })
}

// The proofs are about jobs that aren't refused, so this checks where refusing begins.
test "a job may end on the very last tick, and no later" {
  half = units.max_ticks / 2
  job = parser.parse("""
    nodes 2
    steps 2
    work {half - 5} wait all
    chore early period {units.max_ticks} length 3 allowance 0 phase 0 on 0
    chore late period {units.max_ticks} length 7 allowance 0 phase {half} on 1
    """)
  measured = measure(job, windows.plan(job.chores, []))
  expect measured.job_ticks == units.max_ticks
  expect measured.ledgers == [
    Ledger { work: units.max_ticks - 10, chores: 3, waiting: 7 },
    Ledger { work: units.max_ticks - 10, chores: 7, waiting: 3 },
  ]
  expect measured.chain.nodes == [0, 1]
  expect [measured.chain.ticks_lost_to(0), measured.chain.ticks_lost_to(1)] == [3, 7]

  var longer = job
  longer.chores[1].length += 1
  expect measure(longer, windows.plan(longer.chores, [])) fails kernel.OutOfTicks {}
}
