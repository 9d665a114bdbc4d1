// The rows that a report should have, worked out from the model alone.
import ./model
import ./scenario { Scenario }

pub fn chain(job: Scenario, nodes: [model.Node]) -> List<Text> {
  path = model.chain(job, nodes)
  delays = model.delays(job, nodes)
  var rows = List<Text>()
  for (round, chore, ticks) in delays {
    last_round =
      delays.map(delay => delay.0).first_where(other => other > round) else (path.size - 1)
    var route = "{path[round]}"
    for later in round + 1..=last_round {
      if path[later] != path[later - 1] { route.add(" > {path[later]}") }
    }

    rows.push("{round / job.stages.size + 1} {job.chores[chore].name} {ticks} {route}")
  }

  rows
}

// The width and the spacing of each window that holds a slot, smallest spacing first.
pub fn windows(job: Scenario, spacings: [Int]) -> List<(Int, Int)> {
  var widths = Map<Int, Int>()
  for id, choice in model.lay_out(job.chores, job.nodes, spacings) {
    slot = choice else continue
    edit width = widths.get_or_insert(slot.spacing, 0)
    width = max(width, slot.offset + job.chores[id].length)
  }

  widths.map((spacing, width) => (width, spacing)).sorted_by(window => window.1)
}

pub fn schedule(job: Scenario, spacings: [Int]) -> List<Text> {
  (end, nodes) = model.run(job, spacings)
  slots = model.lay_out(job.chores, job.nodes, spacings)
  has_several = windows(job, spacings).size >= 2
  var rows = List<Text>()
  for id, tally in model.tallies(job, spacings, end, nodes) {
    chore = job.chores[id]
    counts = "{tally.longest_postponement} {tally.started} {tally.pending}"
    schedule = if slots[id] is some(slot) {
      named = if has_several { " (spacing {slot.spacing})" } else { "" }
      ending = if slot.has_joined and chore.leader is some(leader) {
        " with {job.chores[leader].name}"
      } else {
        ""
      }

      "slot at +{slot.offset} every {slot.stride}{named}{ending}"
    } else {
      "its own"
    }

    rows.push("{chore.name} {chore.allowance} {counts} {schedule}")
  }

  rows
}
