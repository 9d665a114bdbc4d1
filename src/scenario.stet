// A cluster, its chores and the job that runs on it.
import ./chores { Chore }
import ./units { ClockError, Length, NodeCount, NodeRange }
import ./waits { Wait }

// Every node does this much work, and then waits.
pub data Stage { work: Length, wait: Wait }

// Each of these nodes has a clock error that's drawn from `least` to `most`.
pub data Clocks { nodes: NodeRange, least: ClockError, most: ClockError } where least <= most

// No line covers every node of an earlier one.
pub spec fn has_no_replaced_line(lines: [Clocks]) -> Bool {
  every later in 0..lines.size, earlier in 0..later {
    not lines[later].nodes.covers(lines[earlier].nodes)
  }
}

pub type StepCount = Int where it >= 1

pub data Scenario {
  nodes: NodeCount,
  steps: StepCount,
  stages: List<Stage>,  // what each step consists of
  chores: List<Chore> = [],
  clocks: List<Clocks> = [],  // the last one that covers a node applies
  seed: Int = 0,
} where not stages.is_empty()

// A round is one stage of one step. They're numbered from 0, through the whole job.
pub fn Scenario.rounds(self) -> Int { @steps * @stages.size }

pub fn Scenario.stage_of(self, round: Int) -> read Stage { @stages[round % @stages.size] }

// How long the job would take if there were no chores.
pub fn Scenario.ideal_ticks(self) -> Int { @steps * @stages.sum(stage => stage.work) }
