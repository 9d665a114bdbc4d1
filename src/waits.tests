type Side = Int where 1 <= it <= 4
type Sides = List<Side> where it.size <= 3

fn released(wait: Wait, arrivals: [Ticks]) -> List<Ticks> {
  var releases: List<Ticks> = List.filled(arrivals.size, 0)
  wait.release(arrivals, edit releases)
  releases
}

test released {
  :groups(5), [3, 9, 1, 2, 4]            => [9, 9, 9, 9, 9]
  :groups(2), [3, 9, 1, 2, 4]            => [9, 9, 2, 2, 4]
  :groups(1), [3, 9, 1, 2, 4]            => [3, 9, 1, 2, 4]
  Wait.grid([5], false), [9, 3, 1, 2, 4] => [9, 9, 3, 4, 4]
  Wait.grid([5], true), [9, 3, 1, 2, 4]  => [9, 9, 3, 4, 9]
}

test "a link holds up only one of its ends, and only for an arrival" {
  links = [Band { waiter: 1, awaited: 0, count: 1 }, Band { waiter: 2, awaited: 1, count: 1 }]
  expect released(:bands(links), [9, 5, 1]) == [9, 9, 5]
  expect released(:bands(links), [1, 5, 9]) == [1, 5, 9]
}

test "a tie goes to the node itself, and then to the lowest number" {
  ring = Wait.grid([4], true)
  expect ring.last_to_arrive(3, [7, 9, 7, 7]) == 3
  expect ring.last_to_arrive(3, [7, 9, 7, 6]) == 0
}

// The number of hops between two nodes, worked out from their coordinates.
fn distance(sizes: [NodeCount], wraps: Bool, a: Int, b: Int) -> Int {
  var hops = 0, stride = 1
  for size in sizes {
    apart = (a / stride % size - b / stride % size).abs()
    hops += if wraps { min(apart, size - apart) } else { apart }
    stride *= size
  }

  hops
}

test "a late node holds up just those that are next to it" (sides: Sides, wraps: Bool) {
  sizes = sides.map(side => NodeCount(side))
  var nodes = 1
  for size in sizes { nodes *= size }
  wait = Wait.grid(sizes, wraps)
  for late in 0..nodes {
    arrivals = List.filled_by(nodes, node => Ticks(Int(node == late)))
    for node, release in released(wait, arrivals) {
      is_near = distance(sizes, wraps, node, late) <= 1
      expect release == Int(is_near)
      expect wait.last_to_arrive(node, arrivals) == if is_near { late } else { node }
    }
  }
}
