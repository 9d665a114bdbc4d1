import random

test "every part of the format" {
  job = parse("""
    # A comment
    nodes 6
    steps 1_000  # and another

    seed 7
    work 1 wait all
    work 2 wait none
    work 3 wait groups 4
    work 4 wait ring
    work 5 wait grid 3x2
    work 6 wait torus 2x3
    work 7 wait links 2:0,1 5:2
    chore timer period 100 length 2 allowance 0
    chore flush period 900 length 30 allowance 500 phase 40 on 1-3 with timer
    clock within 5
    clock ahead 6 on 2
    clock behind 7 on 4-5
    """)
  links =
    [(2, 0), (2, 1), (5, 2)].map(((a, b)) => Band { waiter: u32(a), awaited: u32(b), count: 1 })
  expect job == Scenario {
    nodes: 6,
    steps: 1000,
    seed: 7,
    stages: [
      Stage { work: 1, wait: :groups(6) },
      Stage { work: 2, wait: :groups(1) },
      Stage { work: 3, wait: :groups(4) },
      Stage { work: 4, wait: Wait.grid([6], true) },
      Stage { work: 5, wait: Wait.grid([3, 2], false) },
      Stage { work: 6, wait: Wait.grid([2, 3], true) },
      Stage { work: 7, wait: :bands(links) },
    ],
    chores: [
      Chore {
        name: "timer",
        period: 100,
        length: 2,
        allowance: 0,
        nodes: NodeRange { first: 0, last: 5 },
      },
      Chore {
        name: "flush",
        period: 900,
        length: 30,
        allowance: 500,
        phase: 40,
        nodes: NodeRange { first: 1, last: 3 },
        leader: 0,
      },
    ],
    clocks: [
      Clocks { nodes: NodeRange { first: 0, last: 5 }, least: -5, most: 5 },
      Clocks { nodes: NodeRange { first: 2, last: 2 }, least: 6, most: 6 },
      Clocks { nodes: NodeRange { first: 4, last: 5 }, least: -7, most: -7 },
    ],
  }
}

fn refusal(text: Str) -> Text {
  _ = parse(text) catch e { return e.message }
  "accepted"
}

test refusal {
  ""                        => "there's no nodes line"
  "\nsteps 1"               => `line 2: expected nodes, but found "steps"`
  "nodes 4"                 => "there's no steps line"
  "nodes 4\nsteps 1"        => "there's no work line"
  "nodes 4\nseed 1\nseed 1" => "line 3: seed is given twice"
  "nodes 4\r\nsteps 1\r\nwork 1 wait all\r\n" => "accepted"
}

fn line_refusal(line: Str) -> Text {
  refusal("nodes 4\nsteps 2\nwork 1 wait all\n{line}").trim_prefix("line 4: ")
}

test line_refusal {
  "chore"                 => "expected the chore's name, but found the end of the line"
  "work 1 wait tree"      => `expected all, none, groups, ring, grid, torus or links, but found "tree"`
  "nodes 5"               => `expected steps, work, chore, clock or seed, but found "nodes"`
  "steps 3"               => "steps is given twice"
  "work 1"                => "expected wait, but found the end of the line"
  "work 1 wait all now"   => `expected the end of the line, but found "now"`
  "work 1 wait groups 0"  => `a group's size has to be a whole number from 1 to 4, but is "0"`
  "work 1 wait grid 2x3"  => "2x3 doesn't make 4 nodes"
  "work 1 wait links 1"   => `expected a link such as 2:0,1, but found "1"`
  "work 1 wait links 1:4" => `a node has to be a whole number from 0 to 3, but is "4"`
  "clock 5"               => `expected within, ahead or behind, but found "5"`
  "clock ahead 5 on 3-1"  => "the range 3-1 runs backward"
  "chore a\u{1b}b"        => "a chore's name can't have control characters"
}

test "lines that are valid alone may not be together" {
  half = "period 2 length 1 allowance 0"
  expect line_refusal("chore a {half}\nchore a {half}") == "line 5: there's already a chore named a"
  expect line_refusal("chore a {half}\nchore b {half} on 2")
    == "the chores on node 2 leave no time for work"
  expect line_refusal("work {max_ticks / 2 - 1} wait all") == "accepted"
  expect line_refusal("work {max_ticks / 2} wait all")
    == "the job has more than 1,000,000,000,000,000,000 ticks of work"
}

fn clock_refusal(ending: Str) -> Text {
  line_refusal("clock ahead 1 on 1-2\nclock behind 1 on 1\nclock ahead 1 {ending}")
}

test clock_refusal {
  ""       => "line 6: this replaces line 4 on all of its nodes"
  "on 1-2" => "line 6: this replaces line 4 on all of its nodes"
  "on 0-1" => "line 6: this replaces line 5 on all of its nodes"
  "on 2-3" => "accepted"
  "at 2-3" => `line 6: expected the end of the line, but found "at"`
}

// A drawn line that's refused is made a comment, so that the file goes on to collect many ranges.
test "a clock line is refused just if it has every node of an earlier one" (seed: Int) {
  var rng = random.new(seed)
  nodes = each(1, 5, 40)
  var text = "nodes {nodes}\nsteps 1\nwork 1 wait all\n", earlier = List<(Int, Set<Int>)>()
  for number in 4..50 {
    // Ranges tend to narrow down the file, since a narrow one rules out most wider ones.
    size = (rng.between(1, nodes) * (50 - number)).ceil_div(46)
    first = rng.between(0, nodes - size)
    hosts = Set.of(List.filled_by(size, i => first + i))
    ending = if size == nodes and rng.chance(0.5) { "" } else { " on {first}-{first + size - 1}" }
    kind = ["within", "ahead", "behind"][rng.below(3)]
    line = "clock {kind} {rng.below(3)}{ending}\n"
    if earlier.first_where(other => hosts.has_all(other.1)) is some((replaced, _)) {
      expect refusal("{text}{line}clock within 1\nsteps 2")
        == "line {number}: this replaces line {replaced} on all of its nodes"
      text.add("# {line}")
    } else {
      text.add(line)
      earlier.push((number, hosts))
      expect parse(text).clocks.size == earlier.size
    }
  }
}

const light = "period 100 length 1 allowance 0"

test "a leader may have a leader, several followers or any name" {
  job = parse("""
    nodes 4
    steps 2
    chore a {light}
    work 1 wait all
    chore with {light} with a
    chore c {light} phase 3 with with
    chore d {light} on 2 with a  # and a comment
    chore e {light}  # with a
    """)
  expect job.chores.map(chore => chore.leader) == [none, some(0), some(1), some(0), none]
}

fn ending_refusal(ending: Str) -> Text {
  line_refusal("chore first {light}\nchore own {light} {ending}\nchore later {light}")
}

test ending_refusal {
  "with first"            => "accepted"
  "with"                  => "line 5: expected the name of an earlier chore, but found the end of the line"
  "with First"            => "line 5: there's no chore named First on an earlier line"
  "with own"              => "line 5: there's no chore named own on an earlier line"
  "with later"            => "line 5: there's no chore named later on an earlier line"
  "with first on 1"       => "line 5: phase, on and with have to come in that order, once each"
  "with first with first" => "line 5: phase, on and with have to come in that order, once each"
}

test "whatever parts a chore ends with, the message is about the first that's out of place" {
  parts = ["phase 3", "on 0-1", "with first", "soon"]
  chosen = List.filled_by(each(0..=4), _ => each(0..4))
  misplaced = List
    .filled_by(chosen.size, i => i)
    .first_where(i => chosen[i] == 3 or chosen[..i].any(earlier => earlier >= chosen[i]))
  expected = match misplaced.map(i => parts[chosen[i]]) {
    none => "accepted"
    some("soon") => `line 5: expected the end of the line, but found "soon"`
    some(_) => "line 5: phase, on and with have to come in that order, once each"
  }

  expect ending_refusal(chosen.map(part => parts[part]).join(" ")) == expected
}

test "only a chore line is told about the order, and only if it has no earlier mistake" {
  word = each("phase", "on", "with")
  line = each("clock ahead 1 on 2", "work 1 wait all", "seed 1")
  expect line_refusal("{line} {word} 1") == "expected the end of the line, but found \"{word}\""
  expect line_refusal("chore a {light}\nchore a {light} with a {word} 1")
    == "line 5: there's already a chore named a"
}

test "a repeated name is reported after a mistake in the chore, and before a leftover word" {
  twice = "chore a {light}\nchore a {light}"
  expect line_refusal("{twice} on 3-1") == "line 5: the range 3-1 runs backward"
  expect line_refusal("{twice} soon") == "line 5: there's already a chore named a"
}

test parse_spacings {
  "30"                          => [30]
  "10_000+2_000"                => [2000, 10_000]
  "7+3+9+1"                     => [1, 3, 7, 9]
  "_3__0_+05"                   => [5, 30]
  "1_000_000_000_000_000_000+1" => [1, max_ticks]
}

test "spacings can't be empty, repeated, too many or out of range" {
  empty = ["", "+", "+5", "5+", "5++6", "5+_"]
  repeated = ["5+5", "5+6+05", "1_0+10"]
  not_numbers = ["5,6", "2,000", "5 + 6", "5.0", "ten"]
  out_of_range = ["0", "5+0", "-5", "5+-6", "1000000000000000001", "5+18446744073709551622"]
  for text in empty[..] + repeated + not_numbers + out_of_range + ["1+2+3+4+5"] {
    expect parse_spacings(text) fails Invalid { .. }
  }
}
