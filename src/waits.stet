// Who waits for whom, and when each node may go on.
import ./units { NodeCount, Ticks }

// For each k below `count`, node `waiter + k` waits for node `awaited + k`. A grid takes few of
// these, and each is one pass over two slices.
pub data Band { waiter: u32, awaited: u32, count: u32 }

pub type Wait =
  | groups(NodeCount)  // each block of this many nodes waits together, and the last may be short
  | bands(List<Band>)

// Each node waits for the next one each way along every axis. Numbers run along the first axis.
pub fn Wait.grid(sizes: [NodeCount], wraps: Bool) -> Wait {
  var nodes = 1
  for size in sizes { nodes *= size }

  var bands = List<Band>(), stride = 1
  for size in sizes {
    last_layer = stride * (size - 1)
    for base in 0..nodes by stride * size {
      if size > 1 { join(edit bands, base, base + stride, last_layer) }
      if size > 2 and wraps { join(edit bands, base, base + last_layer, stride) }
    }

    stride *= size
  }

  :bands(bands)
}

fn join(edit bands: List<Band>, a: Int, b: Int, count: Int) {
  bands.push(Band { waiter: u32(a), awaited: u32(b), count: u32(count) })
  bands.push(Band { waiter: u32(b), awaited: u32(a), count: u32(count) })
}

pub spec fn Wait.requires(self, node: Int, other: Int) -> Bool {
  node == other or match self {
    :groups(size) => node / size == other / size
    :bands(bands) => any band in bands { band.requires(node, other) }
  }
}

pub spec fn Band.requires(self, node: Int, other: Int) -> Bool {
  0 <= node - @waiter < @count and other - @awaited == node - @waiter
}

// Works out when each node passes the wait, from when they all arrive.
pub fn Wait.release(self, arrivals: [Ticks], edit releases: [Ticks]) {
  require releases.size == arrivals.size

  // No node passes before its required neighbors arrive.
  claim every node in 0..arrivals.size, other in 0..arrivals.size {
    if @requires(node, other) { releases[node] >= arrivals[other] }
  }

  match self {
    :groups(size) => release_groups(size, arrivals, edit releases)
    :bands(bands) => release_bands(bands, arrivals, edit releases)
  }
}

simd fn release_groups(size: NodeCount, arrivals: [Ticks], edit releases: [Ticks]) {
  require releases.size == arrivals.size
  claim every node in 0..arrivals.size, other in 0..arrivals.size {
    if node / size == other / size { releases[node] >= arrivals[other] }
  }

  for group in 0..arrivals.size.ceil_div(size) {
    first = group * size
    end = min(first + size, arrivals.size)

    var latest: Ticks = 0
    for node in first..end { latest = max(latest, arrivals[node]) }
    releases[first..end].fill(latest)
  }
}

simd fn release_bands(bands: [Band], arrivals: [Ticks], edit releases: [Ticks]) {
  require releases.size == arrivals.size
  claim every node in 0..arrivals.size { releases[node] >= arrivals[node] }
  claim every band in bands { band.is_obeyed(arrivals, releases) }

  releases.copy_from(arrivals)
  for band in bands { band.hold_back(arrivals, edit releases) }
}

spec fn Band.is_obeyed(self, arrivals: [Ticks], releases: [Ticks]) -> Bool {
  every node in 0..releases.size, other in 0..arrivals.size {
    if @requires(node, other) { releases[node] >= arrivals[other] }
  }
}

inline fn Band.hold_back(self, arrivals: [Ticks], edit releases: [Ticks]) {
  claim @is_obeyed(arrivals, releases)
  claim every node in 0..releases.size { releases[node] >= (old releases)[node] }

  edit waiters = releases[@waiter..Int(@waiter) + @count]
  awaited = arrivals[@awaited..Int(@awaited) + @count]
  for k in 0..awaited.size { waiters[k] = max(waiters[k], awaited[k]) }
}

// Returns the node whose arrival lets this one go on. A tie goes to the node itself, and otherwise
// to the lowest number.
pub fn Wait.last_to_arrive(self, node: Int, arrivals: [Ticks]) -> Int {
  var last = node
  @each_awaited(node, arrivals.size, other => {
    if (arrivals[other], -other) > (arrivals[last], -last) { last = other }
  })

  if arrivals[last] > arrivals[node] { last } else { node }
}

fn Wait.each_awaited(self, node: Int, nodes: Int, visit: fn(Int)) {
  match self {
    :groups(size) => {
      first = node - node % size
      for other in first..min(first + size, nodes) { visit(other) }
    }
    :bands(bands) => for band in bands {
      k = node - band.waiter
      if 0 <= k < band.count { visit(band.awaited + k) }
    }
  }
}
