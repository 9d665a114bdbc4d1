// These tests print the reports on generated scenarios, and compare them with the model's numbers
// and with each other.
import random
import ./model
import ./model_rows
import ./parser
import ./report { Detail, rows_after }
import ./samples

const every_detail = Detail { whole_chain: true, every_node: true }

test "the report prints the model's numbers, under the plan that the model chooses" (seed: Int) {
  var rng = random.new(seed)
  job = samples.scenario(each(samples.Shape.all), edit rng)
  output = study(job, none).text(every_detail)

  model.Search { tried, chosen } = model.search(job)
  if tried.size > 1 {
    expect rows_after("Window spacing", output) == List.filled_by(tried.size, i => {
      (spacings, time) = tried[i]
      label = if i == 0 { "no windows" } else { spacings.map(spacing => "{spacing}").join(" + ") }
      "{label} {time}{if i == chosen { " chosen" } else { "" }}"
    })
  }

  expect_model_numbers(output, job, tried[chosen].0)
}

test "giving the chosen spacings in any order prints the same report, less their table" (
  seed: Int,
) {
  var rng = random.new(seed)
  job = if each(true, false) {
    samples.many_allowances(edit rng)
  } else {
    samples.scenario(:busy, edit rng)
  }

  searched = study(job, none)
  var given = searched.plan.spacings.map(spacing => "{spacing}")
  if given.is_empty() { return }

  rng.shuffle(edit given)
  sections = searched.text(every_detail).split_text("\n\n").list()
  expect study(job, parser.parse_spacings(given.join("+"))).text(every_detail)
    == sections.filter(section => not section.contains("Window spacing")).join("\n\n")
}

test "the report prints the model's numbers, under any spacings that it's given" (seed: Int) {
  var rng = random.new(seed)
  job = samples.scenario(:busy, edit rng)
  spacings = samples.spacings_up_to(30, edit rng)
  expect_model_numbers(study(job, spacings).text(every_detail), job, spacings)
}

fn expect_model_numbers(output: Str, job: Scenario, spacings: [Int]) {
  openings = model_rows.windows(job, spacings).map(((width, spacing)) => {
    "A window of {width.with_noun("tick", "ticks")} opens every {spacing}."
  })

  expect output.lines().filter(line => line.starts_with("A window")).join("\n")
    == openings.join("\n")

  // The reason for a chore's own schedule follows a colon.
  expect rows_after("most used", output).map(row => "{row.cut(':').0}")
    == model_rows.schedule(job, spacings)

  ledger_rows = rows_after("elapsed", output)
  expect ledger_rows.size == 2 * job.nodes
  for column, name in ["scattered", "aligned"] {
    (end, nodes) = model.run(job, if column == 0 { [] } else { spacings })
    for id, node in nodes {
      expect ledger_rows[2 * id + column]
        == "{id} {name} {node.work} {node.chores} {node.waiting} {end}"
    }

    chain_rows = rows_after("The {name} job's chain", output)
    expect chain_rows[min(1, chain_rows.size)..] == model_rows.chain(job, nodes)
  }
}
