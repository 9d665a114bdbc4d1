// Says when each of a node's chores starts next. All times here are true times, counted from the
// start of the job.
import ./units { ClockError, Length, Ticks }
import ./windows { Duty }

// One run of a chore.
pub data Run { chore: Size, due: Int, start: Int, length: Length }

// The next run of one chore on one node.
pub type Timer {
  pub readonly duty: Frozen<Duty>,
  pub readonly due: Int,
  pub readonly start: Int,
  pub readonly phase: ProofOnly<Ticks>,
  pub readonly clock_error: ProofOnly<ClockError>,
}
  // It's due when the node's clock shows the phase plus a multiple of the period.
  claim (@due + @clock_error - @phase).floor_mod(@duty.chore.period) == 0
  // No run is early, or postponed beyond its allowance.
  claim @due <= @start <= @due + @duty.chore.allowance
  // A chore that isn't gathered keeps its own schedule.
  claim if @duty.placement is :own(_) { @start == @due }
  // One that is gathered takes its first chance.
  claim if @duty.placement is :gathered(slot) { @start < @due + slot.stride }
  // And that's when the node's clock shows its slot.
  claim if @duty.placement is :gathered(slot) {
    (@start + @clock_error - slot.offset).floor_mod(slot.stride) == 0
  }

// By its node's clock, each run of a gathered chore starts inside a window, at its slot's offset.
pub proof fn starts_in_a_window(timer: Timer, spacings: [Length]) {
  require timer.duty.is_in_windows(spacings)
  claim if timer.duty.placement is :gathered(slot) {
    (timer.start + timer.clock_error).floor_mod(slot.spacing) == slot.offset
  }
}

// How many runs fall due before a tick, beginning with the one that the timer is set for.
pub spec fn Timer.runs_due(self, tick: Int) -> Int {
  if tick <= @due { 0 } else { (tick - 1 - @due) / @duty.chore.period + 1 }
}

// How many of those should have started. A slot starts all that are due by then.
pub spec fn Timer.runs_started(self, tick: Int) -> Int {
  claim result >= 0
  claim (result == 0) == (tick <= @start)

  match @duty.placement {
    :gathered(slot) => @runs_due(tick - (tick - 1 - @start).floor_mod(slot.stride))
    :own(_) => @runs_due(tick)
  }
}

// That count has no run before it's due, and lacks none whose allowance has run out.
pub proof fn no_run_is_early_or_late(timer: Timer, tick: Int) {
  claim timer.runs_due(tick - timer.duty.chore.allowance)
    <= timer.runs_started(tick)
    <= timer.runs_due(tick)
}

// The total length of the runs that these timers should start before a tick.
pub spec fn demand(queue: [Timer], tick: Int) -> Int {
  queue.sum(timer => timer.runs_started(tick) * timer.duty.chore.length)
}

// The chore falls due whenever the node's clock shows `phase` plus a multiple of its period.
pub fn Timer.new(duty: Frozen<Duty>, phase: Ticks, clock_error: ClockError) -> Timer {
  claim result.duty == duty and 0 <= result.due < duty.chore.period
  claim result.phase == phase and result.clock_error == clock_error

  due = (phase - clock_error).floor_mod(duty.chore.period)
  postponement = match duty.placement {
    :gathered(slot) => (slot.offset - clock_error - due).floor_mod(slot.stride)
    :own(_) => 0
  }

  Timer {
    duty,
    due,
    start: due + postponement,
    phase: proof_only(phase),
    clock_error: proof_only(clock_error),
  }
}

// Returns the run that the timer was set for, and sets it for the one after.
fn Timer.fire(edit self) -> Run {
  claim result.due == old @due and result.start == old @start
  claim @due == old @due + @duty.chore.period and @duty == old @duty
  claim @start >= old @start
  claim every tick: Int {
    if tick > old @start { @runs_started(tick) == (old self).runs_started(tick) - 1 }
  }

  run = Run { chore: @duty.id, due: @due, start: @start, length: @duty.chore.length }
  @due += @duty.chore.period
  @start = match @duty.placement {
    // The last run started in a slot, so the next slot can be found without the clock's error.
    :gathered(slot) => @due + (run.start - @due).floor_mod(slot.stride)
    :own(_) => @due
  }

  run
}

// A node's timers, with the soonest first. A sorted list is enough, because nearly all runs
// are of a few frequent chores, which stay near its front.
pub type Timers {
  pub readonly queue: List<Timer> = [],
  pub readonly next_start: Int = Int.max_value(),  // saves a quiet node from reading the queue
}
  claim every i in 0..@queue.size, j in i..@queue.size { @queue[i].start <= @queue[j].start }
  claim @next_start == if @queue.is_empty() { Int.max_value() } else { @queue[0].start }

pub fn Timers.new() -> Timers { Timers {} }

pub fn Timers.add(edit self, take timer: Timer) {
  claim is_permutation(@queue, [timer] + old @queue)

  @queue.insert(0, timer)
  sink_first(edit @queue)
  @next_start = @queue[0].start
}

// Returns the soonest run. Of those that start together, the chore that was listed first is first.
pub fn Timers.fire(edit self) -> Run {
  require not @queue.is_empty()
  claim result.start == old @next_start and @next_start >= old @next_start

  // That run is taken out of what's to come, and no other.
  claim every tick: Int {
    if tick > result.start {
      demand(@queue, tick) == demand(old @queue, tick) - result.length
    }
  }

  run = @queue[0].fire()
  sink_first(edit @queue)
  @next_start = @queue[0].start
  run
}

// Moves the first timer to its place among the others.
fn sink_first(edit queue: [Timer]) {
  proved require every i in 1..queue.size, j in i..queue.size { queue[i].start <= queue[j].start }
  claim every i in 0..queue.size, j in i..queue.size { queue[i].start <= queue[j].start }
  claim is_permutation(queue, old queue)

  for at in 1..queue.size {
    invariant every i in 0..queue.size, j in i..queue.size {
      i == at - 1 or queue[i].start <= queue[j].start
    }

    if fires_before(queue[at - 1], queue[at]) { return }
    queue.swap(at - 1, at)
  }
}

fn fires_before(a: Timer, b: Timer) -> Bool {
  a.start < b.start or (a.start == b.start and a.duty.id < b.duty.id)
}
