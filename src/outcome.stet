// Runs the job under one plan, and keeps what the report needs.
import ./chain { Chain, Checkpoints }
import ./cluster { Cluster }
import ./scenario { Scenario }
import ./timers { Run }
import ./units { Ticks }
import ./windows { Plan }

// Where one node's ticks went.
pub data Ledger { work: Ticks, chores: Ticks, waiting: Ticks }

// What became of one chore's runs, on all nodes.
pub data Tally {
  started: Int = 0,
  pending: Int = 0,  // were due before the job ended, and were postponed past its end
  longest_postponement: Int = 0,
}

pub data Outcome {
  job_ticks: Ticks,
  ledgers: List<Ledger>,  // by node
  tallies: List<Tally>,   // by chore
  chain: Chain,
}

pub fn measure(job: Scenario, plan: Plan) -> Outcome {
  // On every node, the job's whole time divides exactly into work, chores and waiting.
  claim if succeeds { result.ledgers.size == job.nodes }
  claim if succeeds {
    every ledger in result.ledgers {
      ledger.work + ledger.chores + ledger.waiting == result.job_ticks
    }
  }

  var machine = Cluster(job, plan), tallies = List.filled(job.chores.size, Tally {})
  var checkpoints = Checkpoints(job)
  for round in 0..job.rounds() {
    checkpoints.offer(round, machine)
    machine.run_round(job.stage_of(round), run => tallies[run.chore].count(run))
  }

  job_ticks = machine.last_arrival()
  machine.finish(run => tallies[run.chore].count(run))
  for kernel in machine.kernels {
    for timer in kernel.timers.queue {
      if timer.due < job_ticks { tallies[timer.duty.id].pending += 1 }
    }
  }

  ledgers = machine.kernels.map(kernel => Ledger {
    work: kernel.work_ticks,
    chores: kernel.chore_ticks,
    waiting: kernel.waiting_ticks,
  })

  Outcome { job_ticks, ledgers, tallies, chain: checkpoints.trace(job, machine.last_node()) }
}

fn Tally.count(edit self, run: Run) {
  @started += 1
  @longest_postponement = max(@longest_postponement, run.start - run.due)
}
