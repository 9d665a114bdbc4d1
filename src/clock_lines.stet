// Collects a scenario's clock lines, and refuses one that would throw an earlier one away.
import sorted { SortedMap }
import ./scenario { Clocks, has_no_replaced_line }
import ./units { NodeRange }

// A clock line, and its number in the file.
pub data ClockLine { number: Int, clocks: Clocks }

pub type ClockLines {
  pub readonly lines: List<ClockLine> = [],
  // A new line that covers any line covers one of these, so it needn't be compared with them all.
  innermost: InnermostRanges = InnermostRanges {},
}
  claim has_no_replaced_line(@lines.map(line => line.clocks))
  claim every range: NodeRange {
    @innermost.has_one_in(range) == any line in @lines { range.covers(line.clocks.nodes) }
  }

// The line that's refused has every node of this one.
pub data Replaces { earlier: ClockLine }

pub fn ClockLines.new() -> ClockLines { ClockLines {} }

pub fn ClockLines.add(edit self, line: ClockLine) {
  claim fails == any earlier in old @lines { line.covers(earlier) }
  claim @lines == if succeeds { old @lines + [line] } else { old @lines }

  // Of the lines that it covers, the earliest is named.
  claim if fails Replaces { earlier } { @lines.first_where(other => line.covers(other)) == earlier }

  if not @innermost.add(line.clocks.nodes) {
    earlier = @lines.first_where(other => line.covers(other))
      else panic("each of the innermost ranges is a line's")
    fail Replaces { earlier }
  }

  @lines.push(line)
}

fn ClockLine.covers(self, other: ClockLine) -> Bool { @clocks.nodes.covers(other.clocks.nodes) }

// Ranges of which none covers another, so that their last nodes rise with their first.
type InnermostRanges { last_by_first: SortedMap<u32, u32> = SortedMap.new() }
  claim @last_by_first.is_valid() and are_rising(@last_by_first)

spec fn are_rising(ranges: SortedMap<u32, u32>) -> Bool {
  (every a in ranges.entries() { a.key <= a.value })
    and every a in ranges.entries(), b in ranges.entries() {
      if a.key < b.key { a.value < b.value }
    }
}

spec fn InnermostRanges.has_one_in(self, range: NodeRange) -> Bool {
  any inner in @last_by_first.entries() { range.first <= inner.key and inner.value <= range.last }
}

// Adds a range in place of those that cover it. Returns false if it covers one itself.
fn InnermostRanges.add(edit self, range: NodeRange) -> Bool {
  claim result == not (old self).has_one_in(range)
  claim every other: NodeRange {
    @has_one_in(other) == ((old self).has_one_in(other) or (result and other.covers(range)))
  }

  if @last_by_first.iter().at_least(range.first).first() is some(next)
      and next.value <= range.last {
    return false
  }

  spec before = @last_by_first.entries()
  while last_covering(@last_by_first, range) is some(first) {
    invariant every entry in @last_by_first.entries() { before.has(entry) }
    invariant every entry in before {
      @last_by_first.entries().has(entry)
        or (entry.key <= range.first and range.last <= entry.value)
    }

    _ = @last_by_first.remove(first)
  }

  _ = @last_by_first.put(range.first, range.last)
  true
}

// The first node of the last range that covers this one.
fn last_covering(ranges: SortedMap<u32, u32>, range: NodeRange) -> u32? {
  proved require ranges.is_valid() and are_rising(ranges)
  claim if result is some(first) {
    any outer in ranges.entries() {
      outer.key == first and first <= range.first and range.last <= outer.value
    }
  } else {
    every outer in ranges.entries() { range.first < outer.key or outer.value < range.last }
  }

  outer = try ranges.iter().at_most(range.first).descending().first()
  if range.last <= outer.value { outer.key } else { none }
}
