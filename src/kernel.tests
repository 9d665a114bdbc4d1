import ./samples { chore }
import ./windows

// Each chore is given as its phase and its length. It has a period of 100, and no allowance.
fn kernel_with(runs: [(Ticks, Length)]) -> Kernel {
  listed = runs.map(((_, length)) => chore(100, length, 0))
  var queue = Timers()
  for id, duty in windows.plan(listed, []).duties { queue.add(timers.Timer(duty, runs[id].0, 0)) }
  Kernel(queue)
}

fn Kernel.ledger(self) -> (Int, Int, Int) { (@work_ticks, @chore_ticks, @waiting_ticks) }

test "a chore holds up work, unless the work has just ended" {
  var kernel = kernel_with([(10, 5)])
  kernel.work(10, _ => {})
  expect kernel.ledger() == (10, 0, 0)
  kernel.work(1, _ => {})
  expect kernel.ledger() == (11, 5, 0)
}

test "chores that overlap start on time, and each takes its whole length" {
  var kernel = kernel_with([(2, 5), (2, 3), (12, 1)]), starts = List<Int>()
  kernel.work(5, run => starts.push(run.start))
  expect starts == [2, 2, 12]
  expect kernel.ledger() == (5, 9, 0)
}

test "a wait hides a chore, except for what's left when it ends" {
  var kernel = kernel_with([(3, 2), (8, 6)])
  kernel.wait_until(10, _ => {})
  expect kernel.ledger() == (0, 4, 6)
  kernel.work(1, _ => {})
  expect kernel.ledger() == (1, 8, 6)
}

test "a kernel jumps to the last tick, and refuses to pass it" {
  var kernel = kernel_with([])
  kernel.work(max_ticks, _ => {})
  expect kernel.now == max_ticks
  expect kernel.work(1, _ => {}) fails OutOfTicks {}
}

test "chores that start during a wait can't run past the last tick" {
  var kernel = kernel_with([(0, max_ticks), (0, 1)])
  expect kernel.wait_until(1, _ => {}) fails OutOfTicks {}
}
