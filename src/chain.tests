import random
import ./samples
import ./model
import ./outcome
import ./parser
import ./windows

fn chain_of(text: Str) -> Chain {
  job = parser.parse(text)
  outcome.measure(job, windows.plan(job.chores, [])).chain
}

test "a delay travels one neighbor a round, and only counts if it reaches the end" {
  chain = chain_of("""
    nodes 6
    steps 4
    work 10 wait grid 6
    chore first period 999 length 7 allowance 0 phase 5 on 0
    chore second period 999 length 4 allowance 0 phase 41 on 3
    chore hidden period 999 length 6 allowance 0 phase 5 on 5
    """)
  expect chain.nodes == [0, 1, 2, 3]
  expect chain.delays
    == [Delay { round: 0, chore: 0, ticks: 7 }, Delay { round: 3, chore: 1, ticks: 4 }]
  expect chain.route(chain.delays[0]) == [0, 1, 2, 3]
  expect chain.route(chain.delays[1]) == [3]
}

test "chores that outlast a wait are blamed only for what's left" {
  chain = chain_of("""
    nodes 2
    steps 2
    work 10 wait all
    chore first period 999 length 10 allowance 0 phase 0 on 0
    chore long period 999 length 8 allowance 0 phase 15 on 1
    chore short period 999 length 2 allowance 0 phase 16 on 1
    chore hidden period 999 length 3 allowance 0 phase 11 on 1
    """)
  expect List.filled_by(4, chore => chain.ticks_lost_to(chore)) == [10, 3, 2, 0]
}

test "the blame adds up to the job's delay" (seed: Int) {
  var rng = random.new(seed)
  job = Scenario { ..samples.scenario(:busy, edit rng), steps: rng.between(1, 100) }
  measured = outcome.measure(job, windows.plan(job.chores, samples.spacings_up_to(20, edit rng)))
  chain = measured.chain
  expect chain.delays.sum(delay => delay.ticks) == measured.job_ticks - job.ideal_ticks()
  expect chain.delays.all(delay => job.chores[delay.chore].nodes.has(chain.nodes[delay.round]))
}

test "the chain and its blame are the model's" (seed: Int) {
  var rng = random.new(seed)
  job = samples.scenario(each(samples.Shape.all), edit rng)
  spacings = samples.spacings(edit rng)
  (_, nodes) = model.run(job, spacings)
  chain = outcome.measure(job, windows.plan(job.chores, spacings)).chain

  expect chain.nodes.map(node => Int(node)) == model.chain(job, nodes)
  expect chain.delays.map(delay => (delay.round, Int(delay.chore), delay.ticks))
    == model.delays(job, nodes)
}

test "the chain doesn't depend on how far apart the checkpoints are" (seed: Int) {
  var rng = random.new(seed)
  job = samples.scenario(:busy, edit rng)
  plan = windows.plan(job.chores, samples.spacings_up_to(20, edit rng))
  var cluster = Cluster(job, plan)
  var checkpoints = Checkpoints { interval: rng.between(1, 5), saved: [] }
  for round in 0..job.rounds() {
    checkpoints.offer(round, cluster)
    cluster.run_round(job.stage_of(round), _ => {})
  }

  expect checkpoints.trace(job, cluster.last_node(), cluster.schedules)
    == outcome.measure(job, plan).chain
}
