// Builds the chores that tests share, and generates scenarios to compare with the model.
import random { Rng }
import ./chores { Chore }
import ./scenario { Clocks, Scenario, Stage }
import ./units { Length, NodeRange, Ticks, max_nodes }
import ./waits { Band, Wait }
import ./windows { Spacings }

// It runs on every node of any cluster, draws its phase and has no leader.
pub fn chore(period: Length, length: Length, allowance: Ticks) -> Chore {
  Chore { name: "chore", period, length, allowance, nodes: NodeRange.all(max_nodes) }
}

pub fn on_nodes(first: u32, last: u32, plain: Chore) -> Chore {
  Chore { ..plain, nodes: NodeRange { first, last } }
}

pub table Shape | most_nodes: Int | most_steps: Int | period_scale: Int {
  busy          | 8               | 8               | 1
  // Kernels sleep for many rounds here, and the chain is traced through several checkpoints.
  long          | 6               | 120             | 12
  wide          | 90              | 6               | 4
}

pub fn scenario(shape: Shape, edit rng: Rng) -> Scenario {
  nodes = rng.between(1, shape.most_nodes)
  Scenario {
    nodes,
    steps: rng.between(1, shape.most_steps),
    stages: List.filled_by(rng.between(1, 3), _ => Stage {
      work: rng.between(1, 9),
      wait: any_wait(nodes, edit rng),
    }),
    chores: List.filled_by(rng.between(0, 4), id => any_chore(id, shape, nodes, edit rng)),
    clocks: List.filled_by(rng.between(0, 8), _ => any_clocks(nodes, edit rng)),
    seed: rng.below(1000),
  }
}

// Each node has a chore with its own allowance, so that the search often goes on for several
// rounds.
pub fn many_allowances(edit rng: Rng) -> Scenario {
  nodes = rng.between(4, 7)
  chores = List.filled_by(nodes, id => {
    length = 2 + id * id
    Chore {
      name: "chore{id}",
      period: 2 * length + rng.between(1, 60),
      length,
      allowance: length + rng.below(3),
      nodes: NodeRange { first: u32(id), last: u32(id) },
    }
  })

  stage = Stage { work: rng.between(1, 9), wait: :groups(nodes) }
  Scenario { nodes, steps: rng.between(1, 12), stages: [stage], chores, seed: rng.below(1000) }
}

pub fn spacings(edit rng: Rng) -> Spacings {
  if rng.chance(0.1) { [] } else { spacings_up_to(20, edit rng) }
}

// There are one to four of them.
pub fn spacings_up_to(largest: Length, edit rng: Rng) -> Spacings {
  var drawn = Set<Length>()
  for _ in 0..rng.between(1, 4) { drawn.add(rng.between(1, largest)) }
  drawn.keys().sorted()
}

fn any_wait(nodes: Int, edit rng: Rng) -> Wait {
  match rng.below(4) {
    0 => :groups(rng.between(1, nodes))
    1 => Wait.grid([nodes], rng.chance(0.5))
    2 => {
      width = any_divisor(nodes, edit rng)
      height = any_divisor(nodes / width, edit rng)
      Wait.grid([width, height, nodes / width / height], rng.chance(0.5))
    }
    else => :bands(List.filled_by(nodes, _ => Band {
      waiter: u32(rng.below(nodes)),
      awaited: u32(rng.below(nodes)),
      count: 1,
    }))
  }
}

fn any_divisor(number: Int, edit rng: Rng) -> Int {
  divisors = List.filled_by(number, i => i + 1).filter(divisor => number % divisor == 0)
  divisors[rng.below(divisors.size)]
}

// It takes less than a quarter of a node's time.
fn any_chore(id: Int, shape: Shape, nodes: Int, edit rng: Rng) -> Chore {
  length = rng.between(1, 6)
  scale = rng.between(1, shape.period_scale)
  period = (4 * length + rng.between(1, 20)) * scale
  Chore {
    name: "chore{id}",
    period,
    length,
    allowance: rng.below(40 * scale),
    phase: if rng.chance(0.5) { rng.below(2 * period) } else { none },
    nodes: if rng.chance(0.4) { any_range(nodes, edit rng) } else { NodeRange.all(nodes) },
    leader: any_leader(id, edit rng),
  }
}

pub fn any_leader(id: Int, edit rng: Rng) -> Size? {
  if id > 0 and rng.chance(0.4) { rng.below(id) } else { none }
}

// A line of `clock within`, `clock ahead` or `clock behind`.
fn any_clocks(nodes: Int, edit rng: Rng) -> Clocks {
  error = rng.between(-3, 3) * if rng.chance(0.1) { 100 } else { 1 }
  (least, most) = if rng.chance(0.5) { (-error.abs(), error.abs()) } else { (error, error) }
  Clocks { nodes: any_range(nodes, edit rng), least, most }
}

pub fn any_range(nodes: Int, edit rng: Rng) -> NodeRange {
  (a, b) = (u32(rng.below(nodes)), u32(rng.below(nodes)))
  NodeRange { first: min(a, b), last: max(a, b) }
}
