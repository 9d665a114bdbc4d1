import random
import ./model
import ./samples

test "the ledgers and tallies are the model's" (seed: Int) {
  var rng = random.new(seed)
  job = samples.scenario(each(samples.Shape.all), edit rng)
  spacing = samples.spacing(edit rng)
  plan = windows.plan(job.chores, spacing)
  (end, nodes) = model.run(job, spacing)
  measured = measure(job, plan)

  expect measured.job_ticks == end
  expect measured.ledgers
    == nodes.map(node => Ledger { work: node.work, chores: node.chores, waiting: node.waiting })
  for id, tally in measured.tallies {
    runs = nodes.flat_map(node => node.runs).filter(((_, chore, _)) => chore == id)
    expect tally == Tally {
      started: runs.size,
      pending: nodes.sum(node => node.pending.count(((chore, _)) => chore == id)),
      longest_postponement: runs.map(((start, _, due)) => start - due).max() else 0,
    }
  }
}
