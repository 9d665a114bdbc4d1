// Runs the job under one plan, and keeps what the report needs.
import ./chain { Chain, Checkpoints }
import ./cluster { Cluster }
import ./scenario { Scenario }
import ./timeline
import ./timers { Run, Timer }
import ./units { Ticks }
import ./windows { Plan }

// Where one node's ticks went.
pub data Ledger { work: Ticks, chores: Ticks, waiting: Ticks }

// What became of one chore's runs, on all nodes.
pub data Tally {
  started: Int = 0,
  pending: Int = 0,               // were due before the job ended, and were postponed past its end
  longest_postponement: Int = 0,  // of any run, started or pending
}

pub data Outcome {
  job_ticks: Ticks,
  ledgers: List<Ledger>,  // by node
  tallies: List<Tally>,   // by chore
  chain: Chain,
}

pub fn measure(job: Scenario, plan: Plan) -> Outcome {
  // On every node, the job's whole time divides exactly into work, chores and waiting.
  claim if succeeds { result.ledgers.size == job.nodes }
  claim if succeeds {
    every ledger in result.ledgers {
      ledger.work + ledger.chores + ledger.waiting == result.job_ticks
    }
  }

  // The job's time is the timeline's, and so is each tick's column.
  claim if succeeds {
    timeline.ends_at(job, Cluster(job, plan).schedules, result.job_ticks)
  }

  claim if succeeds {
    every node, ledger in result.ledgers {
      ledger.work == job.steps * job.stages.sum(stage => stage.work)
        and ledger.chores
          == timeline.busy_ticks(Cluster(job, plan).schedules[node], result.job_ticks)
    }
  }

  // The chain passes only between nodes that waited for each other.
  claim if succeeds {
    chain.is_chain(job, Cluster(job, plan).schedules, result.chain.nodes)
  }

  // It ends on a node that's last to finish.
  claim if succeeds {
    result.chain.nodes.last() is some(last)
      and chain.delay_at_end(job, Cluster(job, plan).schedules, last)
        == result.job_ticks - job.ideal_ticks()
  }

  // The ticks blamed on chores add up to exactly the job's delay.
  claim if succeeds {
    result.chain.delays.sum(delay => delay.ticks) == result.job_ticks - job.ideal_ticks()
  }

  var cluster = Cluster(job, plan), tallies = List.filled(job.chores.size, Tally {})
  var checkpoints = Checkpoints(job)
  schedules = cluster.schedules
  for round in 0..job.rounds() {
    invariant cluster.schedules == schedules and cluster.is_before(job, round)
    invariant checkpoints.cover(job, schedules, round)

    checkpoints.offer(round, cluster)
    cluster.run_round(job.stage_of(round), run => tallies[run.chore].count(run))
  }

  proof timeline.work_of_steps(job, job.steps)
  job_ticks = cluster.last_arrival()
  cluster.finish(run => tallies[run.chore].count(run))
  for kernel in cluster.kernels {
    for timer in kernel.timers.queue {
      if timer.due < job_ticks { tallies[timer.duty.id].count_pending(timer) }
    }
  }

  ledgers = cluster.kernels.map(kernel => Ledger {
    work: kernel.work_ticks,
    chores: kernel.chore_ticks,
    waiting: kernel.waiting_ticks,
  })

  Outcome {
    job_ticks,
    ledgers,
    tallies,
    chain: checkpoints.trace(job, cluster.last_node(), schedules),
  }
}

fn Tally.count(edit self, run: Run) {
  @started += 1
  @longest_postponement = max(@longest_postponement, run.start - run.due)
}

fn Tally.count_pending(edit self, timer: Timer) {
  @pending += 1
  @longest_postponement = max(@longest_postponement, timer.start - timer.due)
}
