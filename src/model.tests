// A slow and plain simulator, which moves all nodes forward together, one tick at a time. It's
// written from README.md and NOTES.md, and calls none of the code that it checks.
import random
import ./chores { Chore }
import ./scenario { Scenario }
import ./waits { Wait }

pub data Node {
  clock_error: Int,
  phases: List<Int?>,          // by chore, or none if it doesn't run here
  neighbors: List<List<Int>>,  // by stage
  work: Int = 0,
  chores: Int = 0,
  waiting: Int = 0,
  runs: List<(Int, Int, Int)> = [],  // each run's start, chore and due time
  pending: List<(Int, Int)> = [],  // the chore and due time of each run that hasn't started
  arrivals: List<Int> = [],  // when it reached each wait
  holdups: List<(Int, Int)> = [],  // the round and chore of each tick that work was kept from
  backlog: Deque<Int> = Deque(),  // the chore of each tick that's owed, in the order they started
  stage_work: Int = 0,
  waits_passed: Int = 0,
}

// Returns when the job ends, and the state of each node then.
pub fn run(job: Scenario, spacings: [Int]) -> (Int, List<Node>) {
  slots = lay_out(job.chores, job.nodes, spacings)
  rounds = job.steps * job.stages.size
  var nodes = List.filled_by(job.nodes, id => new_node(job, id)), tick = 0
  while nodes.any(node => node.arrivals.size < rounds) {
    reached = nodes.map(node => node.arrivals.size)
    for edit node in nodes {
      start_chores(job, slots, tick, edit node)
      neighbors = node.neighbors[node.waits_passed % job.stages.size]
      if neighbors.all(other => reached[other] > node.waits_passed) { node.waits_passed += 1 }
      spend_tick(job, tick, edit node)
    }

    tick += 1
  }

  (tick, nodes)
}

// The spacings and the job's time of each plan in the order tried, and the position of the chosen
// one.
pub data Search { tried: List<(List<Int>, Int)>, chosen: Int }

pub fn search(job: Scenario) -> Search {
  var suggested = Set<Int>()
  for chore in job.chores {
    is_one_short = chore.allowance == chore.period - 1
    spacing = if is_one_short { chore.period } else { min(chore.allowance, chore.period) }
    if chore.length <= spacing { suggested.add(spacing) }
  }

  var tried: List<(List<Int>, Int)> = [([], run(job, []).0)], chosen = 0
  loop {
    (best, _) = copy tried[chosen]
    if best.size == 4 { break }

    before = chosen
    for added in suggested.keys().sorted().filter(spacing => not best.has(spacing)) {
      spacings = (best + [added]).sorted()
      time = run(job, spacings).0
      if time < tried[chosen].1 { chosen = tried.size }
      tried.push((spacings, time))
    }

    if chosen == before { break }
  }

  Search { tried, chosen }
}

// Each node has two of the seed's streams, one for its clock and one for its phases. The model has
// to draw in the same way as the simulator, so cluster.tests checks that the draws are well spread.
fn new_node(job: Scenario, id: Int) -> Node {
  var clock_error = 0, phase_rng = random.stream(job.seed, 2 * id + 1)
  for line in job.clocks {
    var clock_rng = random.stream(job.seed, 2 * id)
    if line.nodes.first <= id <= line.nodes.last {
      clock_error = clock_rng.between(line.least, line.most)
    }
  }

  var phases = List<Int?>()
  for chore in job.chores {
    phases.push(
      if is_host(id, chore) { chore.phase else phase_rng.below(chore.period) } else { none }
    )
  }

  neighbors =
    job.stages.map(stage => ids(job.nodes).filter(other => waits_for(stage.wait, id, other)))
  Node { clock_error, phases, neighbors }
}

fn ids(nodes: Int) -> List<Int> { List.filled_by(nodes, id => id) }

// A gathered chore may start this far into every nth window of its spacing.
pub data Slot { spacing: Int, offset: Int, stride: Int, has_joined: Bool = false }

// Returns each chore's slot, or none if it keeps its own schedule. The spacings are in any order.
pub fn lay_out(chores: [Chore], nodes: Int, spacings: [Int]) -> List<Slot?> {
  // the spacing, node and offset of each tick in a slot
  var slots = List<Slot?>(), taken = Set<(Int, Int, Int)>()
  for chore in chores {
    hosts = ids(nodes).filter(id => is_host(id, chore))
    choices = spacings.filter_map(spacing => free_slot(chore, hosts, spacing, taken))
    choice = slot_with_leader(chore, slots, choices) else choices.max_by(slot => slot.spacing)
    if choice is some(slot) {
      taken.extend(ticks_of(slot.spacing, hosts, slot.offset, chore.length))
    }

    slots.push(choice)
  }

  slots
}

// `choices` has the slot that it would take alone at each spacing that it fits. Each of those skips
// as many windows as the chore can.
fn slot_with_leader(chore: Chore, slots: [Slot?], choices: [Slot]) -> Slot? {
  leaders = try slots[try chore.leader]
  alone = try choices.first_where(slot => slot.spacing == leaders.spacing)
  if alone.stride < leaders.stride { return none }
  Slot { ..leaders, offset: alone.offset, has_joined: true }
}

fn free_slot(chore: Chore, hosts: [Int], spacing: Int, taken: Set<(Int, Int, Int)>) -> Slot? {
  var offset = 0
  while ticks_of(spacing, hosts, offset, chore.length).any(tick => taken.has(tick)) { offset += 1 }
  var stride = 0
  while stride + spacing - 1 <= chore.allowance and stride + spacing <= chore.period {
    stride += spacing
  }

  if stride == 0 or offset + chore.length > spacing { return none }
  Slot { spacing, offset, stride }
}

fn ticks_of(spacing: Int, hosts: [Int], offset: Int, length: Int) -> List<(Int, Int, Int)> {
  hosts.flat_map(id => List.filled_by(length, tick => (spacing, id, offset + tick)))
}

fn is_host(id: Int, chore: Chore) -> Bool { chore.nodes.first <= id <= chore.nodes.last }

fn start_chores(job: Scenario, slots: [Slot?], tick: Int, edit node: Node) {
  clock = tick + node.clock_error
  for index, chore in job.chores {
    phase = node.phases[index] else continue
    if (clock - phase) % chore.period == 0 { node.pending.push((index, tick)) }
    if slots[index] is some(slot) and (clock - slot.offset) % slot.stride != 0 { continue }

    for (owner, due) in node.pending {
      if owner != index { continue }
      node.runs.push((tick, index, due))
      for _ in 0..chore.length { node.backlog.push_back(index) }
    }

    node.pending.retain(((owner, _)) => owner != index)
  }
}

fn waits_for(wait: Wait, node: Int, other: Int) -> Bool {
  if node == other { return true }
  match wait {
    :groups(size) => node / size == other / size
    :bands(bands) => bands.any(band => {
      k = node - band.waiter
      0 <= k < band.count and other == band.awaited + k
    })
  }
}

fn spend_tick(job: Scenario, tick: Int, edit node: Node) {
  round = node.arrivals.size
  has_work = node.waits_passed == round and round < job.steps * job.stages.size
  if node.backlog.pop_front() is some(chore) {
    node.chores += 1
    if has_work { node.holdups.push((round, chore)) }
  } else if not has_work {
    node.waiting += 1
  } else {
    node.work += 1
    node.stage_work += 1
    if node.stage_work == job.stages[round % job.stages.size].work {
      node.stage_work = 0
      node.arrivals.push(tick + 1)
    }
  }
}

// What became of the runs of one chore that fell due during the job.
pub data Tally { started: Int, pending: Int, longest_postponement: Int }

// Returns each chore's tally, from a finished run. The kernels tick on after the job, to see when
// its pending runs start.
pub fn tallies(job: Scenario, spacings: [Int], end: Int, take nodes: List<Node>) -> List<Tally> {
  slots = lay_out(job.chores, job.nodes, spacings)
  for edit node in nodes {
    var tick = end
    while node.pending.any(((_, due)) => due < end) {
      start_chores(job, slots, tick, edit node)
      tick += 1
    }
  }

  all_runs = nodes.flat_map(node => node.runs)
  List.filled_by(job.chores.size, id => {
    runs = all_runs.filter(((_, chore, due)) => chore == id and due < end)
    Tally {
      started: runs.count(((start, _, _)) => start < end),
      pending: runs.count(((start, _, _)) => start >= end),
      longest_postponement: runs.map(((start, _, due)) => start - due).max() else 0,
    }
  })
}

// Returns the chain's node in each round, from the nodes of a finished run.
pub fn chain(job: Scenario, nodes: [Node]) -> List<Int> {
  rounds = job.steps * job.stages.size
  var backward: List<Int> = [last_of(ids(job.nodes), rounds - 1, nodes)]
  for round in reverse 0..rounds - 1 {
    waiter = backward[backward.size - 1]
    neighbors = nodes[waiter].neighbors[round % job.stages.size]
    backward.push(last_of([waiter] + neighbors, round, nodes))
  }

  backward.reversed()
}

// Which of these nodes reached a round's wait last. A tie goes to the one that's listed first.
fn last_of(listed: [Int], round: Int, nodes: [Node]) -> Int {
  listed.min_by(id => -nodes[id].arrivals[round]) else panic("a node is listed")
}

// Returns the round, the chore and the ticks of each delay on the chain.
pub fn delays(job: Scenario, nodes: [Node]) -> List<(Int, Int, Int)> {
  var found = List<(Int, Int, Int)>()
  for round, id in chain(job, nodes) {
    for chore in 0..job.chores.size {
      ticks = nodes[id].holdups.count(holdup => holdup == (round, chore))
      if ticks > 0 { found.push((round, chore, ticks)) }
    }
  }

  found
}
