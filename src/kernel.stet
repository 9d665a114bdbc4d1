// One node's kernel, which jumps from each event to the next.
//
// A chore starts on its timer's tick, whatever the node is doing. Chores that overlap share the
// processor, and the job gets none of it until they have all ended.
import ./timeline { busy_ticks, free_ticks, work_end }
import ./timers { Run, Timer, Timers, demand }
import ./units { Length, Ticks, max_ticks }

// The job would still be running at `max_ticks`.
pub data OutOfTicks {}

pub type Kernel {
  pub readonly now: Ticks = 0,
  pub readonly work_ticks: Ticks = 0,
  pub readonly chore_ticks: Ticks = 0,
  pub readonly waiting_ticks: Ticks = 0,
  pub readonly backlog: Ticks = 0,  // how much longer the chores that have started need
  pub readonly timers: Timers,
  pub readonly schedule: ProofOnly<List<Timer>>,  // the timers as they were at tick 0
}
  // Every tick is counted, and only once.
  claim @now == @work_ticks + @chore_ticks + @waiting_ticks
  // Time never passes a chore's start without starting it.
  claim @now <= @timers.next_start

// What the claims on Kernel and Timer come to.
pub proof fn no_chore_is_overdue(kernel: Kernel) {
  claim every timer in kernel.timers.queue { kernel.now <= timer.due + timer.duty.chore.allowance }
}

// Chores have had just the ticks that the timeline gives them, and each of the schedule's runs is
// done, in the backlog or still to come. It's not a claim on the type, because it needn't hold
// after a failure.
pub spec fn Kernel.is_on_schedule(self) -> Bool {
  @chore_ticks == busy_ticks(@schedule, @now)
    and has_started(@schedule, @timers, @now, @chore_ticks + @backlog)
}

// The runs that have started by `now` have this total length, and the timers are set for the rest.
spec fn has_started(schedule: [Timer], rest: Timers, now: Int, started: Int) -> Bool {
  every tick: Int {
    if tick > now { demand(schedule, tick) == started + demand(rest.queue, tick) }
  }
}

// Until the next start, chores take only their backlog.
pub proof fn Kernel.stays_quiet(self, until: Ticks) {
  require @is_on_schedule(), @now <= until <= @timers.next_start
  claim busy_ticks(@schedule, until) == @chore_ticks + min(@backlog, until - @now)
}

proof fn quiet_until(schedule: [Timer], rest: Timers, now: Ticks, until: Ticks, started: Int) {
  require has_started(schedule, rest, now, started), busy_ticks(schedule, now) <= started
  require now <= until <= rest.next_start
  claim busy_ticks(schedule, until) == min(started, busy_ticks(schedule, now) + until - now)
  claim if now < until { demand(schedule, until) == started }

  // No timer is set for this stretch, so the demand stays at `started` all through it.
  timeline.between_starts(schedule, now, until, started)
}

// Work that no chore disturbs takes no longer than its own ticks.
pub proof fn Kernel.works_undisturbed(self, release: Ticks, ticks: Length) {
  require @is_on_schedule(),
    @backlog == 0,
    @now <= release,
    release + ticks <= min(@timers.next_start, max_ticks)
  claim work_end(@schedule, release, ticks) == release + ticks

  // Every tick from the release on is free.
  @stays_quiet(release)
}

pub fn Kernel.new(take timers: Timers) -> Kernel {
  require timers.next_start >= 0
  claim result.schedule == timers.queue and result.is_on_schedule()

  Kernel { schedule: proof_only(timers.queue), timers }
}

// Runs until the job has had this many ticks. A chore that starts just as they end is left for
// later, since it doesn't hold them up.
pub inline fn Kernel.work(edit self, ticks: Length, on_start: fn(Run)) {
  proved require @is_on_schedule()
  claim @schedule == old @schedule and if succeeds { @is_on_schedule() }

  // The work gets every tick that chores leave free.
  claim if succeeds { @now == work_end(@schedule, old @now, ticks) }

  // No chore is skipped: by the time that it ends, each run that should have started has finished.
  claim if succeeds { @chore_ticks == demand(@schedule, @now) and @backlog == 0 }
  claim if succeeds {
    @work_ticks == old @work_ticks + ticks and @now >= old @now + ticks
  }

  claim @waiting_ticks == old @waiting_ticks

  var end = @now + @backlog + ticks
  spec goal = @now - @chore_ticks + ticks  // how many free ticks there are before `end`
  spec var latest: Ticks = @now            // the latest start so far
  loop {
    invariant @now <= latest <= @timers.next_start and end >= @now + ticks

    // Of the ticks before `end`, all that aren't free belong to runs that have started.
    invariant has_started(@schedule, @timers, latest, end - goal)
    invariant busy_ticks(@schedule, latest) <= end - goal and free_ticks(@schedule, latest) < goal

    if end > max_ticks { fail OutOfTicks {} }
    if @timers.next_start >= end { break }
    proof quiet_until(@schedule, @timers, latest, @timers.next_start, end - goal)
    spec latest = @timers.next_start
    run = @timers.fire()
    end += run.length
    on_start(run)
  }

  proof quiet_until(@schedule, @timers, latest, end - 1, end - goal)
  proof quiet_until(@schedule, @timers, latest, end, end - goal)
  proof timeline.work_ends_at(@schedule, @now, ticks, end)
  @work_ticks += ticks
  @chore_ticks += end - @now - ticks
  @backlog = 0
  @now = end
}

// Accounts for work that no chore disturbed, up to this total. The waits between its rounds are
// left for the next call of wait_until, since their order makes no difference.
pub inline fn Kernel.catch_up(edit self, total_work: Ticks) {
  require @backlog == 0, 0 <= total_work - @work_ticks <= @timers.next_start - @now
  proved require @is_on_schedule(), @now + total_work - @work_ticks <= max_ticks
  claim @schedule == old @schedule and @is_on_schedule()

  proof @stays_quiet(@now + total_work - @work_ticks)
  @now += total_work - @work_ticks
  @work_ticks = total_work
}

// Runs while the job waits for other nodes. Time that chores take meanwhile isn't waiting.
pub inline fn Kernel.wait_until(edit self, release: Ticks, on_start: fn(Run)) {
  require release >= @now
  proved require @is_on_schedule()
  claim @schedule == old @schedule and if succeeds { @is_on_schedule() }
  claim if succeeds { @now == release }
  claim @work_ticks == old @work_ticks

  while @timers.next_start < release { on_start(@wait_for_run()) }
  @idle_until(release)
}

// Waits until the next run starts, and returns it.
pub inline fn Kernel.wait_for_run(edit self) -> Run {
  proved require @is_on_schedule(), @timers.next_start <= max_ticks
  claim @schedule == old @schedule and if succeeds { @is_on_schedule() }

  @idle_until(@timers.next_start)
  run = @timers.fire()
  @backlog = Ticks.of(@backlog + run.length) else fail OutOfTicks {}
  run
}

inline fn Kernel.idle_until(edit self, tick: Ticks) {
  proved require @now <= tick <= @timers.next_start, @is_on_schedule()
  claim @is_on_schedule()

  proof @stays_quiet(tick)
  served = min(@backlog, tick - @now)
  @backlog -= served
  @chore_ticks += served
  @waiting_ticks += tick - @now - served
  @now = tick
}
