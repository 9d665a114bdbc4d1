// A slow and plain simulator, which moves all nodes forward together, one tick at a time. It's
// written from NOTES.md, and calls none of the code that it checks.
import random { Rng }
import ./chores { Chore }
import ./scenario { Clocks, Scenario, Stage }
import ./units { NodeRange }
import ./waits { Band, Wait }

pub data Node {
  work: Int = 0,
  chores: Int = 0,
  waiting: Int = 0,
  runs: List<(Int, Int, Int)> = [],  // each run's start, chore and due time
  pending: List<(Int, Int)> = [],    // the chore and due time of each run that hasn't started
  backlog: Int = 0,
  stage_work: Int = 0,
  waits_reached: Int = 0,
  waits_passed: Int = 0,
}

// Returns when the job ends, and the state of each node then.
pub fn run(job: Scenario, spacing: Int?) -> (Int, List<Node>) {
  slots = lay_out(job, spacing)
  rounds = job.steps * job.stages.size
  var nodes = List.filled(job.nodes, Node {}), tick = 0
  while nodes.any(node => node.waits_reached < rounds) {
    reached = nodes.map(node => node.waits_reached)
    for id, edit node in nodes {
      start_chores(job, slots, id, tick, edit node)

      wait = job.stages[node.waits_passed % job.stages.size].wait
      var may_pass = true
      for other, count in reached {
        if waits_for(wait, id, other) and count <= node.waits_passed { may_pass = false }
      }

      if may_pass { node.waits_passed += 1 }
      spend_tick(job, edit node)
    }

    tick += 1
  }

  (tick, nodes)
}

// A gathered chore may start this far into every nth window.
pub data Slot { offset: Int, stride: Int }

// Returns each chore's slot, or none if it keeps its own schedule.
pub fn lay_out(job: Scenario, spacing: Int?) -> List<Slot?> {
  window = spacing else return job.chores.map(_ => none)
  var slots = List<Slot?>(), taken = List.filled(job.nodes, 0)
  for chore in job.chores {
    hosts = List.filled_by(job.nodes, id => id).filter(id => is_host(id, chore))
    offset = hosts.map(id => taken[id]).max() else panic("a chore runs somewhere")
    var stride = 0
    while stride + window - 1 <= chore.allowance and stride + window <= chore.period {
      stride += window
    }

    if stride == 0 or offset + chore.length > window {
      slots.push(none)
      continue
    }

    slots.push(Slot { offset, stride })
    for id in hosts { taken[id] = offset + chore.length }
  }

  slots
}

fn is_host(id: Int, chore: Chore) -> Bool {
  range = chore.nodes else return true
  range.first <= id <= range.last
}

fn start_chores(job: Scenario, slots: [Slot?], id: Int, tick: Int, edit node: Node) {
  clock = tick + job.clocks[id].least
  for index, chore in job.chores {
    if not is_host(id, chore) { continue }
    phase = chore.phase else panic("the model needs every phase")
    if (clock - phase) % chore.period == 0 { node.pending.push((index, tick)) }
    if slots[index] is some(slot) and (clock - slot.offset) % slot.stride != 0 { continue }

    for (owner, due) in node.pending {
      if owner != index { continue }
      node.runs.push((tick, index, due))
      node.backlog += chore.length
    }

    node.pending.retain(((owner, _)) => owner != index)
  }
}

fn waits_for(wait: Wait, node: Int, other: Int) -> Bool {
  if node == other { return true }
  match wait {
    :groups(size) => node / size == other / size
    :bands(bands) => bands.any(band => {
      k = node - band.waiter
      0 <= k < band.count and other == band.awaited + k
    })
  }
}

fn spend_tick(job: Scenario, edit node: Node) {
  if node.backlog > 0 {
    node.backlog -= 1
    node.chores += 1
  } else if node.waits_passed < node.waits_reached
      or node.waits_passed == job.steps * job.stages.size {
    node.waiting += 1
  } else {
    node.work += 1
    node.stage_work += 1
    if node.stage_work == job.stages[node.waits_reached % job.stages.size].work {
      node.stage_work = 0
      node.waits_reached += 1
    }
  }
}

// A small, busy scenario in which every phase and each node's clock error is spelled out.
pub fn small_scenario(edit rng: Rng) -> Scenario {
  nodes = rng.between(1, 8)
  Scenario {
    nodes,
    steps: rng.between(1, 8),
    stages: List.filled_by(rng.between(1, 3), _ => Stage {
      work: rng.between(1, 9),
      wait: small_wait(nodes, edit rng),
    }),
    chores: List.filled_by(rng.between(0, 4), id => small_chore(id, nodes, edit rng)),
    clocks: List.filled_by(nodes, node => {
      error = rng.between(-3, 3) * if rng.chance(0.1) { 100 } else { 1 }
      Clocks { nodes: NodeRange { first: u32(node), last: u32(node) }, least: error, most: error }
    }),
  }
}

fn small_wait(nodes: Int, edit rng: Rng) -> Wait {
  match rng.below(4) {
    0 => :groups(rng.between(1, nodes))
    1 => Wait.grid([nodes], rng.chance(0.5))
    2 if nodes % 2 == 0 => Wait.grid([2, nodes / 2], rng.chance(0.5))
    else => :bands(List.filled_by(nodes, _ => Band {
      waiter: u32(rng.below(nodes)),
      awaited: u32(rng.below(nodes)),
      count: 1,
    }))
  }
}

// It takes less than a quarter of a node's time.
fn small_chore(id: Int, nodes: Int, edit rng: Rng) -> Chore {
  length = rng.between(1, 6)
  first = rng.below(nodes)
  range = NodeRange { first: u32(first), last: u32(rng.between(first, nodes - 1)) }
  Chore {
    name: "chore{id}",
    period: 4 * length + rng.between(1, 20),
    length,
    allowance: rng.below(40),
    phase: rng.below(50),
    nodes: if rng.chance(0.3) { range } else { none },
  }
}
