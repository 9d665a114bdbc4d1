import ./chores { Chore }
import ./model
import ./samples { chore }
import ./scenario { Clocks }
import ./units { NodeRange }

test "jumping between events agrees with going tick by tick" (seed: Int) {
  var rng = random.new(seed)
  job = samples.scenario(each(samples.Shape.all), edit rng)
  spacings = samples.spacings(edit rng)
  plan = windows.plan(job.chores, spacings)
  (end, nodes) = model.run(job, spacings)

  var cluster = Cluster(job, plan), runs = List<Run>()
  for round in 0..job.rounds() {
    cluster.run_round(job.stage_of(round), run => runs.push(run))
  }

  cluster.finish(run => runs.push(run))

  expect job_ticks(job, plan) == end
  expect cluster.kernels.map(
    kernel => (Int(kernel.work_ticks), Int(kernel.chore_ticks), Int(kernel.waiting_ticks))
  ) == nodes.map(node => (node.work, node.chores, node.waiting))
  expect runs.map(run => (run.start, Int(run.chore), run.due)).sorted()
    == nodes.flat_map(node => node.runs).sorted()
  expect runs.all(run => 0 <= run.start - run.due <= job.chores[run.chore].allowance)
}

fn with_one_chore(phase: Ticks?, take clocks: List<Clocks>) -> Scenario {
  Scenario {
    nodes: 200,
    steps: 1,
    stages: [Stage { work: 1, wait: :groups(1) }],
    chores: [Chore { ..chore(100, 1, 99), phase }],
    clocks,
  }
}

fn due_times(job: Scenario, plan: Plan) -> List<Int> {
  Cluster(job, plan).kernels.map(kernel => kernel.timers.queue[0].due)
}

test "clock errors cover their range, and a later one replaces an earlier" {
  job = with_one_chore(50, [
    Clocks { nodes: NodeRange { first: 1, last: 199 }, least: -2, most: 2 },
    Clocks { nodes: NodeRange { first: 1, last: 1 }, least: 30, most: 30 },
  ])
  due = due_times(job, windows.plan(job.chores, []))
  expect due[..2] == [50, 20]
  expect Set.of(due[2..]) == Set.of([48, 49, 50, 51, 52])
}

test "random phases depend on the node and the seed, and not on the plan" {
  job = with_one_chore(none, [])
  scattered = windows.plan(job.chores, [])
  due = due_times(job, scattered)
  expect Set.of(due).size > 70
  expect due == due_times(job, windows.plan(job.chores, [100]))
  expect due != due_times(Scenario { ..job, seed: 1 }, scattered)
}

test "a node's clock error and each of its phases are drawn apart" {
  drawn = chore(3, 1, 0)
  job = Scenario {
    ..with_one_chore(none, [Clocks { nodes: NodeRange.all(500), least: -1, most: 1 }]),
    nodes: 500,
    chores: [Chore { ..drawn, phase: 0 }, drawn, drawn],
  }

  kernels = Cluster(job, windows.plan(job.chores, [])).kernels
  due = kernels.map(
    kernel => kernel.timers.queue.sorted_by(timer => timer.duty.id).map(timer => timer.due)
  )
  expect Set.of(due).size == 3 * 3 * 3
}

test "a node whose kernel is asleep can't pass the last tick" {
  job = Scenario {
    nodes: 1,
    steps: 1,
    stages: [
      Stage { work: units.max_ticks, wait: :groups(1) },
      Stage { work: 1, wait: :groups(1) },
    ],
  }

  expect job_ticks(job, windows.plan([], [])) fails OutOfTicks {}
}
