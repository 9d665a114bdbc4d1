// Who waits for whom, and when each node may go on.
import ./units { NodeCount, Ticks }

// For each k below `count`, node `waiter + k` waits for node `awaited + k`. A grid takes few of
// these, and each is one pass over two slices.
pub data Band { waiter: u32, awaited: u32, count: u32 }

pub type Wait =
  | groups(NodeCount)  // each block of this many nodes waits together, and the last may be short
  | bands(List<Band>)

// Each node waits for the next one each way along every axis. Numbers run along the first axis.
pub fn Wait.grid(sizes: [NodeCount], wraps: Bool) -> Wait {
  var nodes = 1
  for size in sizes { nodes *= size }

  var bands = List<Band>(), stride = 1
  for size in sizes {
    last_layer = stride * (size - 1)
    for base in 0..nodes by stride * size {
      if size > 1 { link_both_ways(edit bands, base, base + stride, last_layer) }
      if size > 2 and wraps { link_both_ways(edit bands, base, base + last_layer, stride) }
    }

    stride *= size
  }

  :bands(bands)
}

fn link_both_ways(edit bands: List<Band>, a: Int, b: Int, count: Int) {
  bands.push(Band { waiter: u32(a), awaited: u32(b), count: u32(count) })
  bands.push(Band { waiter: u32(b), awaited: u32(a), count: u32(count) })
}

pub spec fn Wait.requires(self, node: Int, other: Int) -> Bool {
  node == other or match self {
    :groups(size) => node / size == other / size
    :bands(bands) => any band in bands { band.requires(node, other) }
  }
}

pub spec fn Band.requires(self, node: Int, other: Int) -> Bool {
  0 <= node - @waiter < @count and other - @awaited == node - @waiter
}

// When the last of a node's required neighbors arrives.
pub spec fn Wait.last_arrival(self, node: Int, arrivals: [Int]) -> Int {
  claim every other, arrival in arrivals {
    if @requires(node, other) { result >= arrival }
  }

  claim result >= 0
  claim result == 0
    or any other in 0..arrivals.size { @requires(node, other) and result == arrivals[other] }

  last = arrivals.last() else return 0
  others = @last_arrival(node, arrivals[..arrivals.size - 1])
  if @requires(node, arrivals.size - 1) { max(others, last) } else { others }
}

// Works out when each node passes the wait, from when they all arrive.
pub fn Wait.release(self, arrivals: [Ticks], edit releases: [Ticks]) {
  require releases.size == arrivals.size

  // No node passes before its required neighbors arrive.
  claim every node in 0..arrivals.size, other in 0..arrivals.size {
    if @requires(node, other) { releases[node] >= arrivals[other] }
  }

  // And none is kept there longer.
  claim every node, release in releases { release == @last_arrival(node, arrivals) }

  match self {
    :groups(size) => release_groups(size, arrivals, edit releases)
    :bands(bands) => release_bands(bands, arrivals, edit releases)
  }
}

simd fn release_groups(size: NodeCount, arrivals: [Ticks], edit releases: [Ticks]) {
  require releases.size == arrivals.size
  claim every node in 0..arrivals.size, other in 0..arrivals.size {
    if node / size == other / size { releases[node] >= arrivals[other] }
  }

  claim every node, release in releases {
    release <= Wait.groups(size).last_arrival(node, arrivals)
  }

  for group in 0..arrivals.size.ceil_div(size) {
    first = group * size
    end = min(first + size, arrivals.size)

    var latest: Ticks = 0
    for node in first..end { latest = max(latest, arrivals[node]) }
    releases[first..end].fill(latest)
  }
}

simd fn release_bands(bands: [Band], arrivals: [Ticks], edit releases: [Ticks]) {
  require releases.size == arrivals.size
  claim every node in 0..arrivals.size { releases[node] >= arrivals[node] }
  claim every band in bands { band.is_obeyed(arrivals, releases) }
  claim every node, release in releases {
    release == arrivals[node] or any other in 0..arrivals.size {
      release == arrivals[other] and any band in bands { band.requires(node, other) }
    }
  }

  releases.copy_from(arrivals)
  for band in bands { band.hold_back(arrivals, edit releases) }
}

spec fn Band.is_obeyed(self, arrivals: [Ticks], releases: [Ticks]) -> Bool {
  every node in 0..releases.size, other in 0..arrivals.size {
    if @requires(node, other) { releases[node] >= arrivals[other] }
  }
}

inline fn Band.hold_back(self, arrivals: [Ticks], edit releases: [Ticks]) {
  claim @is_obeyed(arrivals, releases)
  claim every node in 0..releases.size { releases[node] >= (old releases)[node] }
  claim every node, release in releases {
    release == (old releases)[node]
      or any other in 0..arrivals.size { @requires(node, other) and release == arrivals[other] }
  }

  edit waiters = releases[@waiter..Int(@waiter) + @count]
  awaited = arrivals[@awaited..Int(@awaited) + @count]
  for k in 0..awaited.size { waiters[k] = max(waiters[k], awaited[k]) }
}

// Returns the node whose arrival lets this one go on. A tie goes to the node itself, and otherwise
// to the lowest number.
pub fn Wait.last_to_arrive(self, node: Int, arrivals: [Ticks]) -> Int {
  require 0 <= node < arrivals.size
  claim 0 <= result < arrivals.size and @requires(node, result)
  claim arrivals[result] == @last_arrival(node, arrivals)

  var last = node
  match self {
    :groups(size) => {
      first = node - node % size
      for other in first..min(first + size, arrivals.size) {
        last = later_of(last, other, arrivals)
      }
    }
    :bands(bands) => for band in bands {
      k = node - band.waiter
      if 0 <= k < band.count { last = later_of(last, band.awaited + k, arrivals) }
    }
  }

  prove every other in 0..arrivals.size {
    if @requires(node, other) { arrivals[other] <= max(arrivals[last], arrivals[node]) }
  }

  if arrivals[last] > arrivals[node] { last } else { node }
}

fn later_of(a: Int, b: Int, arrivals: [Ticks]) -> Int {
  if (arrivals[b], -b) > (arrivals[a], -a) { b } else { a }
}
