import ./samples { chore, on_nodes }

test "a node is overloaded when no time is left for work" {
  (third, quarter) = (chore(3, 1, 0), chore(4, 1, 0))
  expect overloaded_node([]) is none
  expect overloaded_node([third, third, quarter]) is none
  expect overloaded_node([third, third, third]) == 0
  expect overloaded_node([chore(units.max_ticks, units.max_ticks - 1, 0)]) is none
  expect overloaded_node(List.filled(20, chore(1, units.max_ticks, 0))) == 0
}

test "only chores on the same node add up" {
  half = chore(2, 1, 0)
  expect overloaded_node([on_nodes(0, 4, half), on_nodes(5, 9, half)]) is none
  expect overloaded_node([on_nodes(0, 4, half), on_nodes(4, 9, half)]) == 4
}
