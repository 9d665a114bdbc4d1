// Gathers chores into windows that all nodes share.
//
// A window opens whenever a node's clock shows a multiple of the spacing. Each gathered chore has a
// slot of its own in it, and skips as many windows as it may, so that it disturbs the job seldom.
import ./chores { Chore }
import ./units { Length, Ticks }

// A chore may start when its node's clock shows `offset` plus a multiple of `stride`.
pub data Slot { stride: Length, offset: Ticks }

// Why a chore keeps its own schedule.
pub table Misfit  | reason: Str {
  no_windows      | "no windows"
  short_allowance | "can't wait for a window"
  short_period    | "more frequent than windows"
  no_room         | "no room in a window"
}

pub type Placement = gathered(Slot) | own(Misfit)

// A chore, and when it's to run. `id` is its position among the chores.
pub type Duty {
  pub readonly id: Size,
  pub readonly chore: Chore,
  pub readonly placement: Placement,
}
  // Even a run that just misses its slot can wait for the next one.
  claim if @placement is :gathered(slot) { slot.stride - 1 <= @chore.allowance }

pub data Plan {
  spacing: Length?,  // none if there are no windows
  width: Ticks,      // the slots' total length
  duties: List<Frozen<Duty>>,
}

// Gives out slots in the order of the chores.
pub fn plan(chores: [Chore], spacing: Length?) -> Plan {
  // Every chore is in the plan, just as it was given.
  claim result.duties.size == chores.size
  claim every id, duty in result.duties { duty.id == id and duty.chore == chores[id] }

  var duties = List<Frozen<Duty>>(), width: Ticks = 0
  for id, chore in chores {
    placement = if spacing is some(ticks) { place(chore, ticks, width) } else { :own(:no_windows) }
    if placement is :gathered(_) { width += chore.length }
    duties.push(Frozen.of(Duty { id, chore, placement }))
  }

  Plan { spacing, width, duties }
}

// Finds a slot for a chore, in windows whose first `taken` ticks belong to others.
fn place(chore: Chore, spacing: Length, taken: Ticks) -> Placement {
  claim (result is :gathered(_))
    == (spacing - 1 <= chore.allowance
      and spacing <= chore.period
      and taken + chore.length <= spacing)
  claim if result is :gathered(slot) {
    slot.offset == taken and slot.stride - 1 <= chore.allowance and slot.stride <= chore.period
  }

  if chore.allowance < spacing - 1 { return :own(:short_allowance) }
  if chore.period < spacing { return :own(:short_period) }  // A slot holds only one run.
  if taken + chore.length > spacing { return :own(:no_room) }

  longest_stride = min(chore.allowance + 1, chore.period)
  :gathered(Slot { stride: longest_stride - longest_stride % spacing, offset: taken })
}
