// Finds the chain of nodes that decided when the job ended, and the chores that held it up.
//
// The chain is traced backward from the last node to finish: at each wait, it moves to the node
// whose arrival ended that wait. Nothing on the chain is ever idle, so the job's whole delay is
// time that chores took there.
import ./cluster { Cluster }
import ./kernel { Kernel }
import ./scenario { Scenario }
import ./timeline
import ./timers { Timer }
import ./units { Length, Ticks }

// A chore held up the chain for this long in one round.
pub data Delay { round: Int, chore: Size, ticks: Int }

pub data Chain {
  nodes: List<u32>,     // the chain's node in each round
  delays: List<Delay>,  // in order of round
}

// In each round, the chain's node is one that the next had to wait for, and whose arrival let the
// next go on. A node counts as waiting for itself.
pub spec fn is_chain(job: Scenario, schedules: [List<Timer>], nodes: [u32]) -> Bool {
  is_chain_from(job, schedules, nodes, 0)
}

spec fn is_chain_from(job: Scenario, schedules: [List<Timer>], nodes: [u32], from: Int) -> Bool {
  nodes.size == job.steps * job.stages.size
    and (every node in nodes { node < schedules.size })
    and every round in max(from, 0)..nodes.size - 1 {
      timeline.stage_in(job, round).wait.requires(nodes[round + 1], nodes[round])
        and timeline.arrivals(job, schedules, round)[nodes[round]]
          == timeline.beginnings(job, schedules, round + 1)[nodes[round + 1]]
    }
}

// The cluster as it was before every `interval` rounds. Tracing needs each round's arrivals, last
// first. Keeping them all would take gigabytes, so they're replayed from here, a piece at a time.
pub type Checkpoints { interval: Int, saved: List<Cluster> }

// There's a checkpoint for each piece of this many rounds.
pub spec fn Checkpoints.cover(self, job: Scenario, schedules: [List<Timer>], rounds: Int) -> Bool {
  @interval > 0
    and (@saved.size - 1) * @interval < rounds <= @saved.size * @interval
    and every index, cluster in @saved {
      cluster.schedules == schedules and cluster.is_before(job, index * @interval)
    }
}

// A checkpoint takes about as much memory as this many rounds' arrivals.
const checkpoint_cost = 36

// This interval gives the checkpoints and one piece the same memory, which makes their sum least.
pub fn Checkpoints.new(job: Scenario) -> Checkpoints {
  Checkpoints { interval: job.rounds().isqrt() * checkpoint_cost.isqrt(), saved: [] }
}

// Call this before each round.
pub fn Checkpoints.offer(edit self, round: Int, cluster: Cluster) {
  if round % @interval == 0 { @saved.push(cluster) }
}

pub fn Checkpoints.trace(
  take self,
  job: Scenario,
  last_node: Int,
  schedules: ProofOnly<List<List<Timer>>>,
) -> Chain {
  proved require @cover(job, schedules, job.steps * job.stages.size),
    schedules.size == job.nodes,
    0 <= last_node < job.nodes
  claim if succeeds {
    is_chain(job, schedules, result.nodes) and result.nodes.last() == last_node
  }

  claim if succeeds {
    result.delays.sum(delay => delay.ticks) == delay_at_end(job, schedules, last_node)
  }

  fresh_kernels = copy @saved[0].kernels
  nodes = @follow_back(job, last_node, schedules)
  Chain { delays: find_delays(job, fresh_kernels, nodes, schedules), nodes }
}

fn Checkpoints.follow_back(
  edit self,
  job: Scenario,
  last_node: Int,
  schedules: ProofOnly<List<List<Timer>>>,
) -> List<u32> {
  proved require @cover(job, schedules, job.steps * job.stages.size),
    schedules.size == job.nodes,
    0 <= last_node < job.nodes
  claim if succeeds {
    is_chain(job, schedules, result) and result.last() == last_node
  }

  last_round = job.rounds() - 1
  var nodes = List.filled(job.rounds(), u32(last_node)), arrivals = List<Ticks>()
  for index in reverse 0..@saved.size {
    invariant @interval == old @interval and @saved == (old @saved)[..index] and arrivals.is_empty()
    invariant is_chain_from(job, schedules, nodes, index * @interval)
      and nodes[last_round] == last_node

    var cluster = @saved.remove(index)
    first = index * @interval
    end = min(first + @interval, last_round)
    for round in first..end {
      invariant cluster.schedules == schedules and cluster.is_before(job, round)
      invariant arrivals == joined_arrivals(job, schedules, first, round)

      cluster.run_round(job.stage_of(round), _ => {})
      arrivals.extend(cluster.arrivals)
    }

    for round in reverse first..end {
      invariant arrivals == joined_arrivals(job, schedules, first, round)
      invariant is_chain_from(job, schedules, nodes, round) and nodes[last_round] == last_node

      wait = job.stage_of(round).wait
      prove arrivals.last_items(job.nodes) == timeline.arrivals(job, schedules, round)
      nodes[round] = u32(wait.last_to_arrive(nodes[round + 1], arrivals.last_items(job.nodes)))
      arrivals.truncate(arrivals.size - job.nodes)
    }
  }

  nodes
}

// The arrivals of the rounds from `first` up to `end`, one round after another.
spec fn joined_arrivals(job: Scenario, schedules: [List<Timer>], first: Int, end: Int) -> [Int] {
  decreases end - first

  if end <= first { return [] }
  joined_arrivals(job, schedules, first, end - 1) + timeline.arrivals(job, schedules, end - 1)
}

// A node's chores run at the same times whatever the job does, so the chain can be run again
// without the rest of the cluster.
fn find_delays(
  job: Scenario,
  take kernels: List<Kernel>,
  nodes: [u32],
  schedules: ProofOnly<List<List<Timer>>>,
) -> List<Delay> {
  proved require is_chain(job, schedules, nodes), are_ready(kernels, schedules, 0)
  claim if succeeds {
    result.sum(delay => delay.ticks) == delay_at_end(job, schedules, nodes[nodes.size - 1])
  }

  var delays = List<Delay>(), release: Ticks = 0, charges = List.filled(job.chores.size, 0)
  for round, node in nodes {
    invariant are_ready(kernels, schedules, release) and every ticks in charges { ticks == 0 }
    invariant release
      == if round == 0 {
        0
      } else {
        timeline.arrivals(job, schedules, round - 1)[nodes[round - 1]]
      }

    invariant delays.sum(delay => delay.ticks) == release - timeline.work_before(job, round)

    charge_round(edit kernels[node], release, job.stage_of(round).work, edit charges)
    release = kernels[node].now
    spec total = delays.sum(delay => delay.ticks) + charges.sum()
    for chore, edit ticks in charges {
      invariant delays.sum(delay => delay.ticks) + charges.sum() == total

      // The charges that have become delays are cleared for the next round.
      invariant every at, left in charges { left >= 0 and (at >= chore or left == 0) }

      if ticks > 0 { delays.push(Delay { round, chore, ticks }) }
      ticks = 0
    }
  }

  delays
}

// How much later a node finishes the job than it would with no chores.
pub spec fn delay_at_end(job: Scenario, schedules: [List<Timer>], node: Int) -> Int {
  rounds = job.steps * job.stages.size
  (timeline.arrivals(job, schedules, rounds - 1).get(node) else 0)
    - timeline.work_before(job, rounds)
}

// Any of these kernels could begin a round at `release`.
spec fn are_ready(kernels: [Kernel], schedules: [List<Timer>], release: Int) -> Bool {
  kernels.size == schedules.size and every node, kernel in kernels {
    kernel.schedule == schedules[node]
      and kernel.is_on_schedule()
      and kernel.backlog == 0
      and kernel.now <= release
  }
}

// Charges each chore for the ticks that it takes after the release. Chores that overlap are charged
// as if each had its turn in the order that they started.
fn charge_round(edit kernel: Kernel, release: Ticks, work: Length, edit charges: [Int]) {
  proved require kernel.is_on_schedule(),
    kernel.backlog == 0,
    kernel.now <= release,
    every ticks in charges { ticks == 0 }
  claim if succeeds {
    kernel.schedule == old kernel.schedule
      and kernel.is_on_schedule()
      and kernel.backlog == 0
      and kernel.now == timeline.work_end(kernel.schedule, release, work)
      and kernel.now >= release + work
  }

  // Each tick by which the work ends late is charged once.
  claim if succeeds { charges.sum() == kernel.now - release - work }

  claim if succeeds {
    every ticks in charges { ticks >= 0 }
  }

  while kernel.timers.next_start < release {
    // What's charged so far is the part of the backlog that will outlast the wait.
    invariant charges.sum() == max(kernel.now + kernel.backlog - release, 0)

    run = kernel.wait_for_run()
    overrun = kernel.now + kernel.backlog - release
    if overrun > 0 { charges[run.chore] += min(run.length, overrun) }
  }

  kernel.wait_until(release, _ => {})

  // This follows the `end` in Kernel.work, which the invariant can't name.
  spec var end = release + kernel.backlog + work
  kernel.work(work, run => {
    // Each run puts off the end by just what it's charged.
    invariant charges.sum() == end - release - work

    spec end += run.length
    charges[run.chore] += run.length
  })
}

pub fn Chain.ticks_lost_to(self, chore: Int) -> Int {
  @delays.sum(delay => if delay.chore == chore { delay.ticks } else { 0 })
}

// The node where a delay struck, and then each that waited for the one before, as far as the
// chain's next delay or the end of the job.
pub fn Chain.route(self, delay: Delay) -> List<u32> {
  next = @delays.get(@delays.partition_point(other => other.round <= delay.round))
  last_round = next?.round else (@nodes.size - 1)
  var route = copy @nodes[delay.round..last_round + 1]
  route.dedup()
  route
}
