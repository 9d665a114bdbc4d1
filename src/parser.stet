// Reads a scenario, or the spacings of a plan, from text. README.md describes the formats.
import ./chores { Chore }
import ./clock_lines { ClockLine, ClockLines }
import ./scenario { Clocks, Scenario, Stage, StepCount }
import ./units { Length, NodeCount, NodeRange, max_nodes, max_ticks }
import ./waits { Band, Wait }
import ./windows { Spacings, max_spacings }

pub data Invalid { message: Text }

pub fn parse(text: Str) -> Scenario {
  // No clock line is thrown away by a later one.
  claim if succeeds { scenario.has_no_replaced_line(result.clocks) }

  var draft = Draft {}
  for index, line in text.lines() {
    var words = Words { all: line.cut('#').0.words().list() }
    if words.is_done() { continue }
    number = index + 1
    draft.add_line(number, edit words) catch e {
      fail Invalid { message: "line {number}: {e.message}" }
    }
  }

  draft.finish()
}

// Reads spacings such as 10_000+2_000, in any order.
pub fn parse_spacings(text: Str) -> Spacings {
  var spacings = List<Length>()
  for digits in text.split('+') {
    spacing = parse_number(digits, "a spacing", 1, max_ticks)
    if spacings.has(spacing) {
      fail Invalid { message: "{spacing.with_commas()} is given twice" }
    }

    if spacings.size == max_spacings {
      fail Invalid { message: "a plan can't have more than {max_spacings} spacings" }
    }

    spacings.push(spacing)
  }

  spacings.sorted()
}

// What the lines so far have said.
type Draft {
  nodes: NodeCount? = none,
  steps: StepCount? = none,
  seed: Int? = none,
  stages: List<Stage> = [],
  chores: List<Chore> = [],
  clocks: ClockLines = ClockLines(),
}

// What one line says.
type Line =
  | nodes(NodeCount)
  | steps(StepCount)
  | seed(Int)
  | work(Stage)
  | chore(Chore)
  | clock(Clocks)

// A line is read to its end before it's added. Otherwise a mistyped `on` would make a clock line
// seem to cover all nodes, and it would be refused for the wrong reason.
fn Draft.add_line(edit self, line_number: Int, edit words: Words) {
  line = @read_line(edit words)
  words.end()
  match take line {
    :nodes(nodes) => @nodes = nodes
    :steps(steps) => @steps = steps
    :seed(seed) => @seed = seed
    :work(stage) => @stages.push(stage)
    :chore(chore) => @chores.push(chore)
    :clock(clocks) => @clocks.add(ClockLine { number: line_number, clocks }) catch e {
      fail Invalid { message: "this replaces line {e.earlier.number} on all of its nodes" }
    }
  }
}

fn Draft.read_line(self, edit words: Words) -> Line {
  nodes = @nodes else {
    words.keyword("nodes")
    return :nodes(words.number("the number of nodes", 1, max_nodes))
  }

  if words.accept("steps") {
    if @steps is not none { fail Invalid { message: "steps is given twice" } }
    return :steps(words.number("the number of steps", 1, max_ticks))
  }

  if words.accept("seed") {
    if @seed is not none { fail Invalid { message: "seed is given twice" } }
    return :seed(words.number("the seed", 0, Int.max_value()))
  }

  if words.accept("work") { return :work(read_stage(nodes, edit words)) }
  if words.accept("chore") { return :chore(read_chore(nodes, @chores, edit words)) }
  if words.accept("clock") { return :clock(read_clocks(nodes, edit words)) }
  fail words.expected("steps, work, chore, clock or seed")
}

fn Draft.finish(take self) -> Scenario {
  nodes = @nodes else fail Invalid { message: "there's no nodes line" }
  steps = @steps else fail Invalid { message: "there's no steps line" }
  if @stages.is_empty() { fail Invalid { message: "there's no work line" } }

  var step_work = 0
  for stage in @stages {
    step_work += stage.work
    if step_work > max_ticks / steps {
      fail Invalid { message: "the job has more than {max_ticks.with_commas()} ticks of work" }
    }
  }

  if chores.overloaded_node(@chores) is some(node) {
    fail Invalid { message: "the chores on node {node} leave no time for work" }
  }

  Scenario {
    nodes,
    steps,
    stages: @stages,
    chores: @chores,
    clocks: @clocks.lines.map(line => line.clocks),
    seed: @seed else 0,
  }
}

fn read_stage(nodes: NodeCount, edit words: Words) -> Stage {
  work = words.number("the work", 1, max_ticks)
  words.keyword("wait")
  Stage { work, wait: read_wait(nodes, edit words) }
}

fn read_wait(nodes: NodeCount, edit words: Words) -> Wait {
  if words.accept("all") { return :groups(nodes) }
  if words.accept("none") { return :groups(1) }
  if words.accept("groups") { return :groups(words.number("a group's size", 1, nodes)) }
  if words.accept("ring") { return Wait.grid([nodes], wraps: true) }
  if words.accept("grid") {
    return Wait.grid(read_sides(nodes, edit words), wraps: false)
  }

  if words.accept("torus") { return Wait.grid(read_sides(nodes, edit words), wraps: true) }
  if words.accept("links") { return :bands(read_links(nodes, edit words)) }
  fail words.expected("all, none, groups, ring, grid, torus or links")
}

fn read_sides(nodes: NodeCount, edit words: Words) -> List<NodeCount> {
  shape = words.next("a shape such as 8x8")
  var sides = List<NodeCount>(), volume: Int? = 1
  for digits in shape.split('x') {
    side = parse_number(digits, "a side", 1, nodes)
    volume = volume?.checked_mul(side)
    sides.push(side)
  }

  if volume != nodes {
    fail Invalid { message: "{shape} doesn't make {nodes} nodes" }
  }

  sides
}

fn read_links(nodes: NodeCount, edit words: Words) -> List<Band> {
  var bands = List<Band>()
  while bands.is_empty() or not words.is_done() {
    link = words.next("a link such as 2:0,1")
    (waiter, some(others)) = link.cut(':')
      else fail Invalid { message: "expected a link such as 2:0,1, but found \"{link}\"" }

    for other in others.split(',') {
      bands.push(Band {
        waiter: parse_node(waiter, nodes),
        awaited: parse_node(other, nodes),
        count: 1,
      })
    }
  }

  bands
}

fn read_chore(nodes: NodeCount, earlier: [Chore], edit words: Words) -> Chore {
  name = words.next("the chore's name")
  if name.chars.any(char => char.is_unsafe_to_print()) {
    fail Invalid { message: "a chore's name can't have control characters" }
  }

  words.keyword("period")
  period = words.number("the period", 1, max_ticks)
  words.keyword("length")
  length = words.number("the length", 1, max_ticks)
  words.keyword("allowance")
  allowance = words.number("the allowance", 0, max_ticks)

  var chore = Chore { name, period, length, allowance, nodes: NodeRange.all(nodes) }
  if words.accept("phase") { chore.phase = words.number("the phase", 0, period - 1) }
  if words.accept("on") { chore.nodes = read_range(nodes, edit words) }
  if words.accept("with") { chore.leader = read_leader(earlier, edit words) }

  // A repeated name is reported after any mistake in the words so far, and before a leftover word.
  if earlier.any(other => other.name == name) {
    fail Invalid { message: "there's already a chore named {name}" }
  }

  if words.accept("phase") or words.accept("on") or words.accept("with") {
    fail Invalid { message: "phase, on and with have to come in that order, once each" }
  }

  chore
}

fn read_leader(earlier: [Chore], edit words: Words) -> Size {
  name = words.next("the name of an earlier chore")
  earlier.find_where(chore => chore.name == name)
    else fail Invalid { message: "there's no chore named {name} on an earlier line" }
}

fn read_clocks(nodes: NodeCount, edit words: Words) -> Clocks {
  (least_sign, most_sign) = if words.accept("within") {
    (-1, 1)
  } else if words.accept("ahead") {
    (1, 1)
  } else if words.accept("behind") {
    (-1, -1)
  } else {
    fail words.expected("within, ahead or behind")
  }

  ticks = words.number("the clock error", 0, max_ticks)
  range = if words.accept("on") { read_range(nodes, edit words) } else { NodeRange.all(nodes) }
  Clocks { nodes: range, least: least_sign * ticks, most: most_sign * ticks }
}

fn read_range(nodes: NodeCount, edit words: Words) -> NodeRange {
  range = words.next("a node, or a range such as 0-15")
  (low, high) = range.cut('-')
  first = parse_node(low, nodes)
  last = parse_node(high else low, nodes)
  if last < first { fail Invalid { message: "the range {range} runs backward" } }
  NodeRange { first, last }
}

fn parse_node(digits: Str, nodes: NodeCount) -> u32 {
  u32(parse_number(digits, "a node", 0, nodes - 1))
}

fn parse_number(digits: Str, meaning: Str, least: Int, most: Int) -> Int {
  claim if succeeds { least <= result <= most }

  if digits.replace("_", "").to_int() is some(number) and least <= number <= most { return number }
  range = "from {least.with_commas()} to {most.with_commas()}"
  fail Invalid { message: "{meaning} has to be a whole number {range}, but is \"{digits}\"" }
}

// The words of one line, and how many of them have been read.
type Words { all: List<Str>, used: Size = 0 }

fn Words.is_done(self) -> Bool { @used == @all.size }

// Reads the next word only if it's this one.
fn Words.accept(edit self, word: Str) -> Bool {
  if @all.get(@used) != word { return false }
  @used += 1
  true
}

fn Words.keyword(edit self, word: Str) {
  if not @accept(word) { fail @expected(word) }
}

fn Words.end(self) {
  if not @is_done() { fail @expected("the end of the line") }
}

fn Words.next(edit self, meaning: Str) -> Text {
  if @is_done() { fail @expected(meaning) }
  @used += 1
  @all[@used - 1]
}

fn Words.number(edit self, meaning: Str, least: Int, most: Int) -> Int {
  parse_number(@next(meaning), meaning, least, most)
}

fn Words.expected(self, wanted: Str) -> Invalid {
  found = if @all.get(@used) is some(word) { "\"{word}\"" } else { "the end of the line" }
  Invalid { message: "expected {wanted}, but found {found}" }
}
