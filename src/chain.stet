// Finds the chain of nodes that decided when the job ended, and the chores that held it up.
//
// The chain is traced backward from the last node to finish: at each wait, it moves to the node
// whose arrival ended that wait. Nothing on the chain is ever idle, so the job's whole delay is
// time that chores took there.
import ./cluster { Cluster }
import ./kernel { Kernel }
import ./scenario { Scenario }
import ./units { Length, Ticks }

// A chore held up the chain for this long in one round.
pub data Delay { round: Int, chore: Size, ticks: Int }

pub data Chain {
  nodes: List<u32>,     // the chain's node in each round
  delays: List<Delay>,  // in order of round
}

// The cluster as it was before every `interval` rounds. Tracing needs each round's arrivals, last
// first. Keeping them all would take gigabytes, so they're replayed from here, a piece at a time.
pub type Checkpoints { interval: Int, saved: List<Cluster> }

// A checkpoint takes about as much memory as this many rounds' arrivals.
const checkpoint_cost = 36

// This interval gives the checkpoints and one piece the same memory, which makes their sum least.
pub fn Checkpoints.new(job: Scenario) -> Checkpoints {
  Checkpoints { interval: job.rounds().isqrt() * checkpoint_cost.isqrt(), saved: [] }
}

// Call this before each round.
pub fn Checkpoints.offer(edit self, round: Int, machine: Cluster) {
  if round % @interval == 0 { @saved.push(machine) }
}

pub fn Checkpoints.trace(take self, job: Scenario, last_node: Int) -> Chain {
  fresh_kernels = copy @saved[0].kernels
  nodes = @follow_back(job, last_node)
  Chain { delays: find_delays(job, fresh_kernels, nodes), nodes }
}

fn Checkpoints.follow_back(edit self, job: Scenario, last_node: Int) -> List<u32> {
  last_round = job.rounds() - 1
  var nodes = List.filled(job.rounds(), u32(last_node)), arrivals = List<Ticks>()
  for index in reverse 0..@saved.size {
    var machine = @saved.remove(index)
    first = index * @interval
    end = min(first + @interval, last_round)
    for round in first..end {
      machine.run_round(job.stage_of(round), _ => {})
      arrivals.extend(machine.arrivals)
    }

    for round in reverse first..end {
      wait = job.stage_of(round).wait
      nodes[round] = u32(wait.last_to_arrive(nodes[round + 1], arrivals.last_items(job.nodes)))
      arrivals.truncate(arrivals.size - job.nodes)
    }
  }

  nodes
}

// A node's chores run at the same times whatever the job does, so the chain can be run again
// without the rest of the cluster.
fn find_delays(job: Scenario, take kernels: List<Kernel>, nodes: [u32]) -> List<Delay> {
  var delays = List<Delay>(), release: Ticks = 0, charges = List.filled(job.chores.size, 0)
  for round, node in nodes {
    charge_round(edit kernels[node], release, job.stage_of(round).work, edit charges)
    release = kernels[node].now
    for chore, edit ticks in charges {
      if ticks > 0 { delays.push(Delay { round, chore, ticks }) }
      ticks = 0
    }
  }

  delays
}

// Charges each chore for the ticks that it takes after the release. Chores that overlap are charged
// as if each had its turn in the order that they started.
fn charge_round(edit node: Kernel, release: Ticks, work: Length, edit charges: [Int]) {
  var busy_until = 0
  node.wait_until(release, run => {
    busy_until = max(busy_until, run.start) + run.length
    if busy_until > release { charges[run.chore] += min(run.length, busy_until - release) }
  })

  node.work(work, run => { charges[run.chore] += run.length })
}

pub fn Chain.ticks_lost_to(self, chore: Int) -> Int {
  @delays.sum(delay => if delay.chore == chore { delay.ticks } else { 0 })
}

// The node where a delay struck, and then each that waited for the one before, as far as the
// chain's next delay or the end of the job.
pub fn Chain.route(self, delay: Delay) -> List<u32> {
  next = @delays.get(@delays.partition_point(other => other.round <= delay.round))
  last_round = next?.round else (@nodes.size - 1)
  var route = copy @nodes[delay.round..last_round + 1]
  route.dedup()
  route
}
