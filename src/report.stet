// Compares the job as it runs today ("scattered") with the job under a plan ("aligned").
import unicode { format_table }
import ./chain { Delay }
import ./outcome { Ledger, Outcome }
import ./scenario { Scenario }
import ./search { Trial }
import ./windows { Placement, Plan, Spacings }

const listed_delays = 5
const listed_hops = 6

pub data Report {
  job: Scenario,
  trials: List<Trial>,  // empty if the user chose the spacings
  plan: Plan,
  scattered: Outcome,
  aligned: Outcome,
}

pub data Detail { whole_chain: Bool, every_node: Bool }

type Rows = List<List<Text>>

pub fn Report.text(self, detail: Detail) -> Text {
  var sections: List<Text> = [@summary(), @totals()]
  if @trials.size > 1 { sections.push(@spacings()) }
  if not @job.chores.is_empty() { sections.append([@schedule(), @blame()]) }
  sections.push(@chain_section("scattered", @scattered, detail.whole_chain))
  sections.push(@chain_section("aligned", @aligned, detail.whole_chain))
  if detail.every_node { sections.push(@ledgers()) }
  sections.join("\n")
}

fn Report.delay_of(self, outcome: Outcome) -> Int { outcome.job_ticks - @job.ideal_ticks() }

fn Report.summary(self) -> Text {
  recovered = @scattered.job_ticks - @aligned.job_ticks
  amount = "{counted(recovered.abs(), "tick")}: {percent(recovered.abs(), @scattered.job_ticks)} of the job's time"
  verdict = if recovered > 0 {
    "Recovered {amount}, and {percent(recovered, @delay_of(@scattered))} of its delay"
  } else if recovered < 0 {
    "Lost {amount}"
  } else {
    "Recovered no time"
  }

  "Simulated {counted(@job.steps, "step")} on {counted(@job.nodes, "node")}.\n{verdict}.\n"
}

fn Report.totals(self) -> Text {
  rows: Rows = [
    ["Ticks", "scattered", "aligned"],
    @compare("job's time", outcome => outcome.job_ticks),
    @compare("job's delay", outcome => @delay_of(outcome)),
    @compare("all nodes' work", outcome => total(outcome, ledger => ledger.work)),
    @compare("all nodes' chores", outcome => total(outcome, ledger => ledger.chores)),
    @compare("all nodes' waiting", outcome => total(outcome, ledger => ledger.waiting)),
  ]
  format_table(rows, [:left, :right, :right])
}

fn Report.compare(self, label: Str, ticks: fn(Outcome) -> i128) -> List<Text> {
  [label, ticks(@scattered).text().with_commas(), ticks(@aligned).text().with_commas()]
}

fn total(outcome: Outcome, part: fn(Ledger) -> Int) -> i128 {
  var ticks = i128(0)
  for ledger in outcome.ledgers { ticks += part(ledger) }
  ticks
}

fn Report.spacings(self) -> Text {
  var rows: Rows = [["Window spacing", "job's time"]]
  for trial in @trials {
    var row: List<Text> = [plan_label(trial.spacings), trial.job_ticks.with_commas()]
    if trial.spacings == @plan.spacings { row.push("chosen") }
    rows.push(row)
  }

  format_table(rows, [:right, :right])
}

fn plan_label(spacings: Spacings) -> Text {
  if spacings.is_empty() { return "no windows" }
  spacings.map(spacing => spacing.with_commas()).join(" + ")
}

fn Report.schedule(self) -> Text {
  var openings = List<Text>()
  for spacing in @plan.spacings {
    width = @plan.width(spacing)
    if width > 0 {
      openings.push("A window of {counted(width, "tick")} opens every {spacing.with_commas()}.")
    }
  }

  heading = if openings.is_empty() { "No chore is gathered." } else { openings.join("\n") }
  var rows: Rows = [["Chore", "allowance", "most used", "runs", "pending", "schedule"]]
  for duty in @plan.duties {
    tally = @aligned.tallies[duty.id]
    rows.push([
      duty.chore.name,
      duty.chore.allowance.with_commas(),
      tally.longest_postponement.with_commas(),
      tally.started.with_commas(),
      tally.pending.with_commas(),
      @describe(duty.placement, names_spacing: openings.size > 1),
    ])
  }

  "{heading}\n{format_table(rows, [:left, :right, :right, :right, :right])}"
}

fn Report.describe(self, placement: Placement, names_spacing: Bool) -> Text {
  match placement {
    :gathered(slot) => {
      suffix = if names_spacing { " (spacing {slot.spacing.with_commas()})" } else { "" }
      ending = if slot.leader is some(id) { ", with {@job.chores[id].name}" } else { "" }
      "slot at +{slot.offset.with_commas()}, every {slot.stride.with_commas()}{suffix}{ending}"
    }
    :own(misfit) => "its own: {misfit.reason}"
  }
}

fn Report.blame(self) -> Text {
  var rows: Rows = [["Delay caused by", "scattered", "aligned"]]
  ids = List.filled_by(@job.chores.size, id => (-@scattered.chain.ticks_lost_to(id), id))
  for (_, id) in ids.sorted() {
    rows.push(@compare(@job.chores[id].name, outcome => outcome.chain.ticks_lost_to(id)))
  }

  format_table(rows, [:left, :right, :right])
}

fn Report.chain_section(self, name: Str, outcome: Outcome, is_whole: Bool) -> Text {
  all = outcome.chain.delays
  if all.is_empty() { return "No chore delayed the {name} job.\n" }

  var shown: List<Delay> = copy all
  if not is_whole {
    shown.sort_by_int(delay => -delay.ticks)
    shown.truncate(listed_delays)
    shown.sort_by(delay => (delay.round, delay.chore))
  }

  var rows: Rows = [["Step", "chore", "ticks", "its node > the nodes that waited in turn"]]
  for delay in shown {
    step = delay.round / @job.stages.size + 1
    route = describe_route(outcome.chain.route(delay), is_whole)
    rows.push([step.with_commas(), @job.chores[delay.chore].name, delay.ticks.with_commas(), route])
  }

  ending = if shown.size < all.size { ". The longest:" } else { ":" }
  "The {name} job's chain has {counted(all.size, "delay")}{ending}\n"
    + format_table(rows, [:right, :left, :right])
}

fn describe_route(route: [u32], is_whole: Bool) -> Text {
  names = route.map(node => "{node}")
  hops = route.size - 1
  if is_whole or hops <= listed_hops { return names.join(" > ") }
  "{names[..listed_hops - 2].join(" > ")} > ... > {names[hops]} ({counted(hops, "hop")})"
}

fn Report.ledgers(self) -> Text {
  var rows: Rows = [["Node", "schedule", "work", "chores", "waiting", "elapsed"]]
  for node in 0..@job.nodes {
    rows.push(ledger_row(node, "scattered", @scattered))
    rows.push(ledger_row(node, "aligned", @aligned))
  }

  format_table(rows, [:right, :left, :right, :right, :right, :right])
}

fn ledger_row(node: Int, name: Str, outcome: Outcome) -> List<Text> {
  ledger = outcome.ledgers[node]
  var row: List<Text> = ["{node}", name]
  for ticks in [ledger.work, ledger.chores, ledger.waiting, outcome.job_ticks] {
    row.push(ticks.with_commas())
  }

  row
}

fn counted(count: Int, noun: Str) -> Text {
  "{count.with_commas()} {noun}{if count == 1 { "" } else { "s" }}"
}

fn percent(part: Int, whole: Int) -> Text { "{(100.0 * F64(part) / F64(whole)).to_fixed(1)}%" }
