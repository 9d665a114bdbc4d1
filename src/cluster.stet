// Runs the job on all of the kernels.
//
// Nodes only affect each other at waits, so there's no shared queue of events. In each round, every
// node jumps ahead to its next wait, and then the wait says when each may go on. Most nodes meet no
// chore in a round, so their kernels are left asleep, and catch up when one does start.
import random
import ./kernel { Kernel, OutOfTicks }
import ./scenario { Scenario, Stage }
import ./timeline { busy_ticks, work_end }
import ./timers { Run, Timer, Timers }
import ./units { Length, Ticks }
import ./windows { Duty, Plan }

pub type Cluster {
  pub readonly kernels: List<Kernel>,
  pub readonly arrivals: List<Ticks>,  // when each node reached its latest wait
  releases: List<Ticks>,  // when it passes that wait
  next_starts: List<Int>,  // when its next chore starts, packed for a quick scan
  work_done: Ticks = 0,  // by each node, in all rounds so far
  interrupted: List<u32>,  // scratch space for run_round
  pub readonly schedules: ProofOnly<List<List<Timer>>>,  // each node's timers at tick 0
}
  where arrivals.size == kernels.size,
    releases.size == kernels.size,
    next_starts.size == kernels.size,
    interrupted.size == kernels.size
  claim @schedules.size == @kernels.size

// The cluster is where the timeline says that it should be before this round.
pub spec fn Cluster.is_before(self, job: Scenario, round: Int) -> Bool {
  @is_at_a_wait()
    and @releases == timeline.beginnings(job, @schedules, round)
    and if round == 0 {
      every arrival in @arrivals { arrival == 0 }
    } else {
      @arrivals == timeline.arrivals(job, @schedules, round - 1)
    }
    and @work_done == timeline.work_before(job, round)
}

pub spec fn Cluster.is_at_a_wait(self) -> Bool {
  every node, kernel in @kernels {
    kernel.schedule == @schedules[node]
      and can_catch_up(kernel, @work_done, @arrivals[node])
      and @next_starts[node] == kernel.timers.next_start
      and @arrivals[node] <= @releases[node]
  }
}

// The kernel may be asleep, but it has room for the work that it missed, and has missed no chore.
spec fn can_catch_up(kernel: Kernel, work_done: Int, arrival: Int) -> Bool {
  kernel.is_on_schedule()
    and kernel.backlog == 0
    and kernel.work_ticks <= work_done
    and kernel.now + work_done - kernel.work_ticks <= arrival <= kernel.timers.next_start
}

pub fn Cluster.new(job: Scenario, plan: Plan) -> Cluster {
  claim result.is_before(job, 0) and result.schedules.size == job.nodes
  claim every node, schedule in result.schedules { are_timers_for(job, plan, node, schedule) }

  kernels = List.filled_by(job.nodes, node => boot(job, plan, node))
  Cluster {
    arrivals: List.filled(job.nodes, 0),
    releases: List.filled(job.nodes, 0),
    next_starts: kernels.map(kernel => kernel.timers.next_start),
    interrupted: List.filled(job.nodes, 0),
    schedules: proof_only(kernels.map(kernel => kernel.schedule)),
    kernels,
  }
}

// What's drawn at random doesn't depend on the plan, so all plans meet the same clocks and chores.
fn boot(job: Scenario, plan: Plan, node: Int) -> Kernel {
  claim are_timers_for(job, plan, node, result.schedule)
  claim result.is_on_schedule() and result.now == 0 and result.backlog == 0

  var clock_rng = random.stream(job.seed, 2 * node)
  var phase_rng = random.stream(job.seed, 2 * node + 1)
  clocks = job.clocks.last_where(line => line.nodes.has(node))
  clock_error = if clocks is some(range) { clock_rng.between(range.least, range.most) } else { 0 }

  var queue = Timers()
  for done, duty in plan.duties {
    invariant every other: Frozen<Duty> {
      queue.queue.count(timer => timer.duty == other)
        == if other.chore.nodes.has(node) { plan.duties[..done].count_of(other) } else { 0 }
    }

    invariant every timer in queue.queue {
      0 <= timer.due < timer.duty.chore.period
        and timer.clock_error == clock_error
        and if timer.duty.chore.phase is some(given) { timer.phase == given }
    }

    if not duty.chore.nodes.has(node) { continue }
    phase = duty.chore.phase else phase_rng.below(duty.chore.period)
    queue.add(Timer(duty, phase, clock_error))
  }

  Kernel(queue)
}

// The node has one timer for each chore that runs on it, and no others. Each is set for the first
// time that its chore falls due, by the phase and the clock that the scenario gives.
pub spec fn are_timers_for(job: Scenario, plan: Plan, node: Int, queue: [Timer]) -> Bool {
  clocks = job.clocks.last_where(line => line.nodes.has(node))
  (least, most) = if clocks is some(range) { (range.least, range.most) } else { (0, 0) }
  (every duty: Frozen<Duty> {
    queue.count(timer => timer.duty == duty)
      == if duty.chore.nodes.has(node) { plan.duties.count_of(duty) } else { 0 }
  })
    and every timer in queue {
      0 <= timer.due < timer.duty.chore.period
        and timer.phase == (timer.duty.chore.phase else timer.phase)
        and least <= timer.clock_error <= most
        and timer.clock_error == queue[0].clock_error
    }
}

// Takes every node past its last wait, through the stage's work and up to the stage's wait.
pub fn Cluster.run_round(edit self, stage: Stage, on_start: fn(Run)) {
  proved require @is_at_a_wait()
  claim @schedules == old @schedules
  claim if succeeds {
    @is_at_a_wait() and @work_done == old @work_done + stage.work
  }

  // No node starts this work before it passes the last wait.
  claim if succeeds {
    every node, arrival in @arrivals { arrival >= (old @releases)[node] + stage.work }
  }

  // No node passes this wait before its required neighbors arrive.
  claim if succeeds {
    every node in 0..@kernels.size, other in 0..@kernels.size {
      if stage.wait.requires(node, other) { @releases[node] >= @arrivals[other] }
    }
  }

  // No node is kept at a wait any longer than that, or from its work by anything but chores.
  claim if succeeds {
    @arrivals == timeline.after_work(@schedules, old @releases, stage.work)
      and @releases == timeline.after_wait(stage.wait, @arrivals)
  }

  count = @arrive_undisturbed(stage.work)
  spec listed = @interrupted[..count]
  prove every node, kernel in @kernels {
    if @arrivals[node] <= @next_starts[node] { @has_arrived(node, stage.work) }
  } by {
    kernel.works_undisturbed(@releases[node], stage.work)
  }

  // On a large cluster, these nodes' timers have left the processor's cache. Asking for them all
  // first lets the loads overlap, which saves about a third of the time on 64,000 nodes.
  for node in @interrupted[..count] { @kernels[node].timers.queue.prefetch(0) }
  for done, node in @interrupted[..count] {
    invariant every at in done..count { @kernels[listed[at]] == (old @kernels)[listed[at]] }
    invariant every other in 0..@kernels.size {
      @has_arrived(other, stage.work) or any at in done..count { listed[at] == other }
    }

    edit kernel = @kernels[node]
    kernel.catch_up(@work_done)
    kernel.wait_until(@releases[node], on_start)
    kernel.work(stage.work, on_start)
    @arrivals[node] = kernel.now
    @next_starts[node] = kernel.timers.next_start
  }

  @work_done += stage.work
  stage.wait.release(@arrivals, edit @releases)
}

// Partway through a round, this node has done the round's work.
spec fn Cluster.has_arrived(self, node: Int, work: Length) -> Bool {
  0 <= node < @kernels.size
    and @kernels[node].schedule == @schedules[node]
    and can_catch_up(@kernels[node], @work_done + work, @arrivals[node])
    and @next_starts[node] == @kernels[node].timers.next_start
    and @arrivals[node] == work_end(@schedules[node], @releases[node], work)
}

// Sets each arrival as if there were no chores. Lists the nodes for which that's wrong at the start
// of `interrupted`, and returns their number.
fn Cluster.arrive_undisturbed(edit self, work: Length) -> Size {
  claim identical(self, Cluster { ..old self, arrivals: @arrivals, interrupted: @interrupted })
  claim if succeeds {
    result <= @interrupted.size
      and (every node, arrival in @arrivals { arrival == @releases[node] + work })
      and @lists_interrupted(result, @kernels.size)
  }

  var count: Size = 0
  for node, release in @releases {
    arrival = Ticks.of(release + work) else fail OutOfTicks {}
    @arrivals[node] = arrival

    // An `if` here would be too hard for the processor to predict.
    @interrupted[count] = u32(node)
    count += Int(@next_starts[node] < arrival)
  }

  count
}

// The first `count` entries rise, and include each of the first `nodes` nodes that a chore
// disturbs.
spec fn Cluster.lists_interrupted(self, count: Int, nodes: Int) -> Bool {
  0 <= count <= nodes <= @kernels.size
    and (every at in 0..count { @interrupted[at] < nodes })
    and (every at in 0..count, later in at + 1..count { @interrupted[at] < @interrupted[later] })
    and every node in 0..nodes {
      @arrivals[node] <= @next_starts[node] or any at in 0..count { @interrupted[at] == node }
    }
}

// The node that was last to reach its latest wait.
pub fn Cluster.last_node(self) -> Int {
  @arrivals.find(@last_arrival()) else panic("the latest arrival is some node's")
}

// When the last node reached its latest wait. After the last round, that's when the job ends.
pub fn Cluster.last_arrival(self) -> Ticks { @arrivals.max() else panic("a cluster has a node") }

// Has every node wait for the last one, so that all of their ledgers cover the same time.
pub fn Cluster.finish(edit self, on_start: fn(Run)) {
  proved require @is_at_a_wait()
  claim if succeeds {
    every kernel in @kernels { kernel.now == (old self).last_arrival() }
  }

  claim if succeeds {
    every node, kernel in @kernels {
      kernel.work_ticks == old @work_done
        and kernel.chore_ticks == busy_ticks((old @schedules)[node], kernel.now)
    }
  }

  end = @last_arrival()
  for edit kernel in @kernels {
    kernel.catch_up(@work_done)
    kernel.wait_until(end, on_start)
  }
}

pub fn job_ticks(job: Scenario, plan: Plan) -> Ticks {
  claim if succeeds { timeline.ends_at(job, Cluster(job, plan).schedules, result) }

  var cluster = Cluster(job, plan)
  spec schedules = cluster.schedules
  for round in 0..job.rounds() {
    invariant cluster.is_before(job, round) and cluster.schedules == schedules

    cluster.run_round(job.stage_of(round), _ => {})
  }

  cluster.last_arrival()
}
