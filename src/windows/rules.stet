// Defines the terms in which `plan` makes its claims, in the order that it uses them. They're
// written apart from the code that they check, so that one slip can't change both.
part of windows

// Every use of its slot, if it has one, is inside a window. No use has to hold two runs.
pub spec fn Duty.is_in_windows(self, spacings: [Length]) -> Bool {
  :gathered(slot) = @placement else return true
  spacings.has(slot.spacing)
    and slot.stride % slot.spacing == 0
    and slot.offset + @chore.length <= slot.spacing
    and slot.stride <= @chore.period
}

// If both chores have slots at one spacing on some node, one ends before the other begins.
spec fn Duty.is_clear_of(self, other: Duty) -> Bool {
  (:gathered(ours), :gathered(theirs)) = (@placement, other.placement) else return true
  ours.spacing != theirs.spacing
    or not other.chore.nodes.overlaps(@chore.nodes)
    or ours.offset + @chore.length <= theirs.offset
    or theirs.offset + other.chore.length <= ours.offset
}

spec fn Placement.is_where_its_leader_is(self, chore: Chore, earlier: [Frozen<Duty>]) -> Bool {
  if self is :gathered(ours) and ours.leader is not none {
    ours.leader == chore.leader
      and leaders_slot(chore, earlier) is some(theirs)
      and ours.spacing == theirs.spacing
      and ours.stride == theirs.stride
  }
}

spec fn Placement.joins_if_it_can(self, chore: Chore, earlier: [Frozen<Duty>]) -> Bool {
  theirs = leaders_slot(chore, earlier) else return true
  every offset: Ticks {
    if fits_at_stride_of(chore, theirs, offset, earlier) {
      self is :gathered(ours) and ours.leader is not none and ours.offset <= offset
    }
  }
}

spec fn Placement.has_joined(self) -> Bool { self is :gathered(slot) and slot.leader is not none }

// Wherever the chore fits, it has that slot, an earlier one or one at a larger spacing.
spec fn Placement.passes_up_nothing(
  self,
  chore: Chore,
  spacings: [Length],
  others: [Frozen<Duty>],
) -> Bool {
  every spacing in spacings {
    every offset: Ticks {
      if fits_at_spacing(chore, spacing, offset, others) {
        self is :gathered(slot)
          and (slot.spacing > spacing or (slot.spacing == spacing and slot.offset <= offset))
      }
    }
  }
}

// Skipping one more window would be too long for its allowance or its period.
spec fn Placement.skips_all_it_can(self, chore: Chore) -> Bool {
  :gathered(slot) = self else return true
  slot.stride + slot.spacing > min(chore.allowance + 1, chore.period)
}

spec fn Misfit.is_true_of(self, chore: Chore, spacing: Length?, duties: [Frozen<Duty>]) -> Bool {
  ticks = spacing else return self is :no_windows
  match self {
    :no_windows => false
    :short_allowance => chore.allowance < ticks - 1
    :short_period => chore.period < ticks
    :no_room => every offset in 0..=ticks - chore.length {
      any duty in duties { not duty.leaves_room_for(chore, ticks, offset) }
    }
  }
}

// This is none unless the chore's leader is among the earlier ones, and is gathered.
spec fn leaders_slot(chore: Chore, earlier: [Frozen<Duty>]) -> Slot? {
  leader = try chore.leader
  if leader < earlier.size and earlier[leader].placement is :gathered(slot) { slot } else { none }
}

// The chore fits at this offset, even if it may use only the windows that this slot is in.
spec fn fits_at_stride_of(chore: Chore, slot: Slot, offset: Int, others: [Frozen<Duty>]) -> Bool {
  slot.stride - 1 <= chore.allowance
    and slot.stride <= chore.period
    and fits_at_spacing(chore, slot.spacing, offset, others)
}

// The chore fits at this offset, if it may use all of the spacing's windows. Every run could wait
// for that slot, which would end before the next window and overlap none of the others.
spec fn fits_at_spacing(
  chore: Chore,
  spacing: Length,
  offset: Int,
  others: [Frozen<Duty>],
) -> Bool {
  spacing - 1 <= chore.allowance
    and spacing <= chore.period
    and offset + chore.length <= spacing
    and every other in others { other.leaves_room_for(chore, spacing, offset) }
}

// Its slot, if it has one, is at another spacing, on other nodes or at other ticks than this
// chore's would be.
spec fn Duty.leaves_room_for(self, chore: Chore, spacing: Length, offset: Int) -> Bool {
  :gathered(slot) = @placement else return true
  slot.spacing != spacing
    or not chore.nodes.overlaps(@chore.nodes)
    or slot.offset + @chore.length <= offset
    or offset + chore.length <= slot.offset
}
