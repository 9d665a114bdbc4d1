fn taking(length: Length, period: Length, nodes: NodeRange? = none) -> Chore {
  Chore { name: "chore", period, length, allowance: 0, nodes }
}

test "a node is overloaded when no time is left for work" {
  expect overloaded_node([]) is none
  expect overloaded_node([taking(1, 3), taking(1, 3), taking(1, 4)]) is none
  expect overloaded_node([taking(1, 3), taking(1, 3), taking(1, 3)]) == 0
  expect overloaded_node([taking(units.max_ticks - 1, units.max_ticks)]) is none
  expect overloaded_node(List.filled(20, taking(units.max_ticks, 1))) == 0
}

test "only chores on the same node add up" {
  low = taking(1, 2, NodeRange { first: 0, last: 4 })
  expect overloaded_node([low, taking(1, 2, NodeRange { first: 5, last: 9 })]) is none
  expect overloaded_node([low, taking(1, 2, NodeRange { first: 4, last: 9 })]) == 4
}
