import random
import ./samples { chore, on_nodes }

test "a node is overloaded when no time is left for work" {
  (third, quarter) = (chore(3, 1, 0), chore(4, 1, 0))
  expect overloaded_node([]) is none
  expect overloaded_node([third, third, quarter]) is none
  expect overloaded_node([third, third, third]) == 0
  expect overloaded_node([chore(units.max_ticks, units.max_ticks - 1, 0)]) is none
  expect overloaded_node(List.filled(20, chore(1, units.max_ticks, 0))) == 0
}

test "only chores on the same node add up" {
  half = chore(2, 1, 0)
  expect overloaded_node([on_nodes(0, 4, half), on_nodes(5, 9, half)]) is none
  expect overloaded_node([on_nodes(0, 4, half), on_nodes(4, 9, half)]) == 4
}

test "a range may end at the last node that there can be" {
  (half, last) = (chore(2, 1, 0), u32(units.max_nodes - 1))
  expect overloaded_node([half, on_nodes(last, last, half)]) == Int(last)
}

// Every period divides 60, so the ticks in 60 say exactly whether any time is left.
fn is_full(chores: [Chore], node: Int) -> Bool {
  ours = chores.filter(other => other.nodes.first <= node <= other.nodes.last)
  ours.sum(other => 60 / other.period * other.length) >= 60
}

test "the earliest chore that begins on a full node has that node named" (seed: Int) {
  var rng = random.new(seed)
  chores = List.filled_by(rng.between(0, 12), _ => {
    plain = chore(60 / rng.between(1, 6), rng.between(1, 12), 0)
    Chore { ..plain, nodes: samples.any_range(8, edit rng) }
  })

  named = overloaded_node(chores)
  expect (named is not none) == any node in 0..8 { is_full(chores, node) }
  first_nodes = chores.map(other => Int(other.nodes.first))
  expect named == first_nodes.first_where(node => is_full(chores, node))
}
