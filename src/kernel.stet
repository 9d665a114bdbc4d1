// One node's kernel, which jumps from each event to the next.
//
// A chore starts on its timer's tick, whatever the node is doing. Chores that overlap share the
// processor, and the job gets none of it until they have all ended.
import ./timers { Run, Timers }
import ./units { Length, Ticks, max_ticks }

// The job would still be running at `max_ticks`.
pub data OutOfTicks {}

pub type Kernel {
  pub readonly now: Ticks = 0,
  pub readonly work_ticks: Ticks = 0,
  pub readonly chore_ticks: Ticks = 0,
  pub readonly waiting_ticks: Ticks = 0,
  backlog: Ticks = 0,  // how much longer the chores that have started need
  pub readonly timers: Timers,
}
  // Every tick is counted, and only once.
  claim @now == @work_ticks + @chore_ticks + @waiting_ticks
  // Time never passes a chore's start without starting it.
  claim @now <= @timers.next_start

// What the claims on Kernel and Timer come to.
pub proof fn no_chore_is_overdue(kernel: Kernel) {
  claim every timer in kernel.timers.queue { kernel.now <= timer.due + timer.duty.chore.allowance }
}

pub fn Kernel.new(take timers: Timers) -> Kernel {
  require timers.next_start >= 0

  Kernel { timers }
}

// Runs until the job has had this many ticks. A chore that starts just as they end is left for
// later, since it doesn't hold them up.
pub inline fn Kernel.work(edit self, ticks: Length, on_start: fn(Run)) {
  claim if succeeds {
    @work_ticks == old @work_ticks + ticks and @now >= old @now + ticks
  }

  claim @waiting_ticks == old @waiting_ticks

  var end = @now + @backlog + ticks
  loop {
    if end > max_ticks { fail OutOfTicks {} }
    if @timers.next_start >= end { break }
    run = @timers.fire()
    end += run.length
    on_start(run)
  }

  @work_ticks += ticks
  @chore_ticks += end - @now - ticks
  @backlog = 0
  @now = end
}

// Accounts for work that no chore disturbed, up to this total. The waits between its rounds are
// left for the next call of wait_until, since their order makes no difference.
pub inline fn Kernel.catch_up(edit self, total_work: Ticks) {
  require @backlog == 0, 0 <= total_work - @work_ticks <= @timers.next_start - @now

  @now += total_work - @work_ticks
  @work_ticks = total_work
}

// Runs while the job waits for other nodes. Time that chores take meanwhile isn't waiting.
pub inline fn Kernel.wait_until(edit self, release: Ticks, on_start: fn(Run)) {
  require release >= @now
  claim if succeeds { @now == release }
  claim @work_ticks == old @work_ticks

  while @timers.next_start < release {
    @idle_until(@timers.next_start)
    run = @timers.fire()
    @backlog = Ticks.of(@backlog + run.length) else fail OutOfTicks {}
    on_start(run)
  }

  @idle_until(release)
}

inline fn Kernel.idle_until(edit self, tick: Ticks) {
  proved require @now <= tick <= @timers.next_start

  served = min(@backlog, tick - @now)
  @backlog -= served
  @chore_ticks += served
  @waiting_ticks += tick - @now - served
  @now = tick
}
