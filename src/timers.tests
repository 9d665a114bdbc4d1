import ./samples { chore }

type Small = Int where 1 <= it <= 30

fn duty(period: Length, allowance: Ticks, spacing: Length) -> Frozen<Duty> {
  windows.plan([chore(period, 1, allowance)], [spacing]).duties[0]
}

fn first_runs(take timer: Timer) -> List<(Int, Int)> {
  List.filled_by(4, _ => timer.fire()).map(run => (run.due, run.start))
}

test "a gathered chore waits for a window, and another doesn't" {
  expect first_runs(Timer(duty(25, 9, 10), 5, 0)) == [(5, 10), (30, 30), (55, 60), (80, 80)]
  expect first_runs(Timer(duty(25, 8, 10), 5, 0)) == [(5, 5), (30, 30), (55, 55), (80, 80)]
}

test "a clock that's ahead opens its windows early" {
  expect first_runs(Timer(duty(25, 9, 10), 5, 3)) == [(2, 7), (27, 27), (52, 57), (77, 77)]
  expect first_runs(Timer(duty(25, 9, 10), 5, -3)) == [(8, 13), (33, 33), (58, 63), (83, 83)]
}

test "a run takes the first slot after it's due, however wrong the clock is" (
  period: Small,
  allowance: Small,
  spacing: Small,
  phase: Ticks,
  clock_error: ClockError,
) {
  planned = duty(period, allowance, spacing)
  for (due, start) in first_runs(Timer(planned, phase, clock_error)) {
    expect (due + clock_error - phase) % period == 0
    var expected = due
    if planned.placement is :gathered(slot) {
      while (expected + clock_error) % slot.stride != 0 { expected += 1 }
    }

    expect start == expected
  }
}

test "runs come in order of their start, and then of their chore" (periods: List<Small>) {
  listed = periods.map(period => chore(period, 1, 0))
  var timers = Timers(), fired = List<(Int, Int)>(), expected = List<(Int, Int)>()
  for planned in windows.plan(listed, []).duties { timers.add(Timer(planned, 0, 0)) }
  while timers.next_start < 60 {
    run = timers.fire()
    fired.push((run.start, run.chore))
  }

  for tick in 0..60 {
    for id, period in periods {
      if tick % period == 0 { expected.push((tick, id)) }
    }
  }

  expect fired == expected
}
