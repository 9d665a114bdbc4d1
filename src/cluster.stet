// Runs the job on all of the kernels.
//
// Nodes only affect each other at waits, so there's no shared queue of events. In each round, every
// kernel jumps ahead to its next wait, and then the wait says when each may go on.
import random
import ./kernel { Kernel }
import ./scenario { Scenario, Stage }
import ./timers { Run, Timer, Timers }
import ./units { Ticks }
import ./windows { Plan }

pub type Cluster {
  pub readonly kernels: List<Kernel>,
  pub readonly arrivals: List<Ticks>,  // when each node reached its latest wait
  releases: List<Ticks>,               // when it passes that wait
} where arrivals.size == kernels.size, releases.size == kernels.size

pub fn Cluster.new(job: Scenario, plan: Plan) -> Cluster {
  Cluster {
    kernels: List.filled_by(job.nodes, node => boot(job, plan, node)),
    arrivals: List.filled(job.nodes, 0),
    releases: List.filled(job.nodes, 0),
  }
}

// What's drawn at random doesn't depend on the plan, so all plans meet the same clocks and chores.
pub fn boot(job: Scenario, plan: Plan, node: Int) -> Kernel {
  var clock_rng = random.stream(job.seed, 2 * node)
  var phase_rng = random.stream(job.seed, 2 * node + 1)
  clocks = job.clocks.last_where(each => each.nodes.has(node))
  clock_error = if clocks is some(range) { clock_rng.between(range.least, range.most) } else { 0 }

  var queue = Timers()
  for duty in plan.duties {
    if not duty.chore.runs_on(node) { continue }
    phase = duty.chore.phase else phase_rng.below(duty.chore.period)
    queue.add(Timer(duty, phase, clock_error))
  }

  Kernel(queue)
}

// Takes every node past its last wait, through the stage's work and up to the stage's wait.
pub fn Cluster.run_round(edit self, stage: Stage, on_start: fn(Run)) {
  for node, edit each in @kernels {
    each.wait_until(@releases[node], on_start)
    each.work(stage.work, on_start)
    @arrivals[node] = each.now
  }

  stage.wait.release(@arrivals, edit @releases)
}

// The node that was last to reach its latest wait.
pub fn Cluster.last_node(self) -> Int {
  @arrivals.find(@last_arrival()) else panic("the latest arrival is some node's")
}

// When the last node reached its latest wait. After the last round, that's when the job ends.
pub fn Cluster.last_arrival(self) -> Ticks { @arrivals.max() else panic("a cluster has a node") }

// Has every node wait for the last one, so that all of their ledgers cover the same time.
pub fn Cluster.finish(edit self, on_start: fn(Run)) {
  end = @last_arrival()
  for edit each in @kernels { each.wait_until(end, on_start) }
}

pub fn job_ticks(job: Scenario, plan: Plan) -> Ticks {
  var cluster = Cluster(job, plan)
  for round in 0..job.rounds() {
    cluster.run_round(job.stage_of(round), _ => {})
  }

  cluster.last_arrival()
}
