// Says what a node does with each tick, one tick at a time. The simulator jumps between events, and
// is proved to agree with this. Nothing here is built.
//
// A node is described by its `schedule`, which is its timers as they were at tick 0.
import ./scenario { Scenario, Stage }
import ./timers { Timer, demand }
import ./units { max_ticks }
import ./waits { Wait }

// How many of the ticks before `now` go to chores. A tick does if the runs that have started by
// then need more than they've had.
pub spec fn busy_ticks(schedule: [Timer], now: Int) -> Int {
  if now <= 0 { return 0 }
  before = busy_ticks(schedule, now - 1)
  if before < demand(schedule, now) { before + 1 } else { before }
}

// The rest are free for work or for waiting.
pub spec fn free_ticks(schedule: [Timer], now: Int) -> Int { now - busy_ticks(schedule, now) }

// When work ends, if it has every free tick from `now` on. Counting stops just past `max_ticks`.
pub spec fn work_end(schedule: [Timer], now: Int, work: Int) -> Int {
  decreases max_ticks + 1 - now

  if work <= 0 or now > max_ticks { return now }
  is_free = free_ticks(schedule, now + 1) > free_ticks(schedule, now)
  work_end(schedule, now + 1, if is_free { work - 1 } else { work })
}

// When each node reaches a wait, if it began this much work at these times.
pub spec fn after_work(schedules: [List<Timer>], begun: [Int], work: Int) -> [Int] {
  claim result.size == schedules.size
  claim every node in 0..schedules.size {
    result[node] == work_end(schedules[node], begun.get(node) else 0, work)
  }

  range_list(0, schedules.size).map(node => work_end(schedules[node], begun.get(node) else 0, work))
}

// When each node passes a wait, if it arrived at these times.
pub spec fn after_wait(wait: Wait, arrived: [Int]) -> [Int] {
  claim result.size == arrived.size
  claim every node in 0..arrived.size { result[node] == wait.last_arrival(node, arrived) }

  range_list(0, arrived.size).map(node => wait.last_arrival(node, arrived))
}

pub spec fn stage_in(job: Scenario, round: Int) -> Stage {
  job.stages[round.floor_mod(job.stages.size)]
}

// When each node begins a round.
pub spec fn beginnings(job: Scenario, schedules: [List<Timer>], round: Int) -> [Int] {
  claim result.size == schedules.size

  if round <= 0 { return schedules.map(_ => 0) }
  stage = stage_in(job, round - 1)
  after_wait(stage.wait, after_work(schedules, beginnings(job, schedules, round - 1), stage.work))
}

// When each node reaches a round's wait.
pub spec fn arrivals(job: Scenario, schedules: [List<Timer>], round: Int) -> [Int] {
  claim result.size == schedules.size

  after_work(schedules, beginnings(job, schedules, round), stage_in(job, round).work)
}

// The job ends when the last node finishes its work.
pub spec fn ends_at(job: Scenario, schedules: [List<Timer>], end: Int) -> Bool {
  last = arrivals(job, schedules, job.steps * job.stages.size - 1)
  last.has(end) and every arrival in last { arrival <= end }
}

// Each node's work in the rounds before this one.
pub spec fn work_before(job: Scenario, round: Int) -> Int {
  if round <= 0 { 0 } else { work_before(job, round - 1) + stage_in(job, round - 1).work }
}

// While no run starts, chores take every tick until they've had what they need.
pub proof fn between_starts(schedule: [Timer], from: Int, to: Int, needed: Int) {
  require 0 <= from <= to, busy_ticks(schedule, from) <= needed
  require every tick in from + 1..=to { demand(schedule, tick) == needed }
  claim busy_ticks(schedule, to) == min(needed, busy_ticks(schedule, from) + to - from)
}

// Work ends with the last of the free ticks that it needs.
pub proof fn work_ends_at(schedule: [Timer], from: Int, work: Int, end: Int) {
  require from < end <= max_ticks
  require free_ticks(schedule, end) == free_ticks(schedule, from) + work
  require free_ticks(schedule, end - 1) < free_ticks(schedule, end)
  claim work_end(schedule, from, work) == end
  decreases end - from

  if from + 1 < end {
    work_ends_at(
      schedule,
      from + 1,
      free_ticks(schedule, end) - free_ticks(schedule, from + 1),
      end,
    )
  }
}

pub proof fn work_of_steps(job: Scenario, steps: Int) {
  require steps >= 0
  claim work_before(job, steps * job.stages.size) == steps * job.stages.sum(stage => stage.work)

  if steps > 0 {
    work_of_steps(job, steps - 1)
    work_in_step(job, steps - 1, job.stages.size)
  }
}

proof fn work_in_step(job: Scenario, step: Int, stages: Int) {
  require step >= 0, 0 <= stages <= job.stages.size
  claim work_before(job, step * job.stages.size + stages)
    == work_before(job, step * job.stages.size) + job.stages[..stages].sum(stage => stage.work)

  if stages > 0 { work_in_step(job, step, stages - 1) }
}
