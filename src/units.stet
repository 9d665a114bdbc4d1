// The numbers that every module shares. Their limits come from how they're stored.

// A sum of a few times still fits in 64 bits.
pub const max_ticks = 1_000_000_000_000_000_000

// A count of nodes fits in 32 bits.
pub const max_nodes = (1 << 32) - 1

pub type Ticks = Int where 0 <= it <= max_ticks
pub type Length = Int where 1 <= it <= max_ticks

// How far a node's clock is ahead of the true time, or behind it if this is negative.
pub type ClockError = Int where -max_ticks <= it <= max_ticks

pub type NodeCount = Int where 1 <= it <= max_nodes

// The nodes that a chore or a clock line applies to.
pub data NodeRange { first: u32, last: u32 } where first <= last

pub fn NodeRange.all(nodes: NodeCount) -> NodeRange { NodeRange { first: 0, last: u32(nodes - 1) } }

pub fn NodeRange.has(self, node: Int) -> Bool { @first <= node <= @last }

pub fn NodeRange.covers(self, other: NodeRange) -> Bool {
  claim result == every node in Int(other.first)..=Int(other.last) { @has(node) }

  @has(other.first) and @has(other.last)
}

pub fn NodeRange.overlaps(self, other: NodeRange) -> Bool {
  claim result == any node: u32 { @has(node) and other.has(node) }

  @first <= other.last and other.first <= @last
}
