// Says when each of a node's chores starts next. All times here are true times, counted from the
// start of the job.
import ./units { ClockError, Length, Ticks }
import ./windows { Duty }

// One run of a chore.
pub data Run { chore: Size, due: Int, start: Int, length: Length }

// The next run of one chore on one node.
pub type Timer { pub readonly duty: Frozen<Duty>, pub readonly due: Int, pub readonly start: Int }
  // No run is early, or postponed beyond its allowance.
  claim @due <= @start <= @due + @duty.chore.allowance
  // A chore that isn't gathered keeps its own schedule.
  claim if @duty.placement is :own(_) { @start == @due }
  // One that is gathered takes its first chance.
  claim if @duty.placement is :gathered(slot) { @start < @due + slot.stride }

// The chore falls due whenever the node's clock shows `phase` plus a multiple of its period.
pub fn Timer.new(duty: Frozen<Duty>, phase: Ticks, clock_error: ClockError) -> Timer {
  claim result.duty == duty and 0 <= result.due < duty.chore.period

  due = (phase - clock_error).floor_mod(duty.chore.period)
  postponement = match duty.placement {
    :gathered(slot) => (slot.offset - clock_error - due).floor_mod(slot.stride)
    :own(_) => 0
  }

  Timer { duty, due, start: due + postponement }
}

// Returns the run that the timer was set for, and sets it for the one after.
fn Timer.fire(edit self) -> Run {
  claim result.due == old @due and result.start == old @start
  claim @due == old @due + @duty.chore.period and @duty == old @duty
  claim @start >= old @start

  run = Run { chore: @duty.id, due: @due, start: @start, length: @duty.chore.length }
  @due += @duty.chore.period
  @start = match @duty.placement {
    // The last run started in a slot, so the next slot can be found without the clock's error.
    :gathered(slot) => @due + (run.start - @due).floor_mod(slot.stride)
    :own(_) => @due
  }

  run
}

// A node's timers, with the soonest first. A sorted list is enough, because nearly all runs
// are of a few frequent chores, which stay near its front.
pub type Timers {
  pub readonly queue: List<Timer> = [],
  pub readonly next_start: Int = Int.max_value(),  // saves a quiet node from reading the queue
}
  claim every i in 0..@queue.size, j in i..@queue.size { @queue[i].start <= @queue[j].start }
  claim @next_start == if @queue.is_empty() { Int.max_value() } else { @queue[0].start }

pub fn Timers.new() -> Timers { Timers {} }

pub fn Timers.add(edit self, take timer: Timer) {
  @queue.insert(0, timer)
  sink_first(edit @queue)
  @next_start = @queue[0].start
}

// Returns the soonest run. Of those that start together, the chore that was listed first is first.
pub fn Timers.fire(edit self) -> Run {
  require not @queue.is_empty()
  claim result.start == old @next_start and @next_start >= old @next_start

  run = @queue[0].fire()
  sink_first(edit @queue)
  @next_start = @queue[0].start
  run
}

// Moves the first timer to its place among the others.
fn sink_first(edit queue: [Timer]) {
  proved require every i in 1..queue.size, j in i..queue.size { queue[i].start <= queue[j].start }
  claim every i in 0..queue.size, j in i..queue.size { queue[i].start <= queue[j].start }
  claim is_permutation(queue, old queue)

  for at in 1..queue.size {
    invariant every i in 0..queue.size, j in i..queue.size {
      i == at - 1 or queue[i].start <= queue[j].start
    }

    if fires_before(queue[at - 1], queue[at]) { return }
    queue.swap(at - 1, at)
  }
}

fn fires_before(a: Timer, b: Timer) -> Bool {
  a.start < b.start or (a.start == b.start and a.duty.id < b.duty.id)
}
