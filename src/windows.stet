// Gathers chores into windows that all nodes share.
//
// Each of a plan's spacings has its own windows, which open whenever a node's clock shows a
// multiple of it. Each gathered chore has a slot at one spacing, and skips as many of those windows
// as it may, so that it disturbs the job seldom. One that joins a leader skips the same windows as
// the leader, so that they disturb the job together.
//
// This file lays out a plan. What's promised of it is at the top of `plan`, in terms that
// windows/rules.stet defines.
part windows/bookings, windows/rules, windows/proofs

import ./chores { Chore }
import ./units { Length, NodeRange, Ticks }

pub const max_spacings = 4

// A plan's spacings, in rising order. With none, there are no windows.
pub type Spacings = List<Length>
  where it.size <= max_spacings, every i in 0..it.size, j in i + 1..it.size { it[i] < it[j] }

// A chore may start when its node's clock shows `offset` plus a multiple of `stride`. That's in one
// of the windows that open every `spacing`.
pub data Slot {
  spacing: Length,
  stride: Length,  // the ticks between the windows that it uses, which the report calls "every"
  offset: Ticks,
  leader: Size? = none,  // the chore whose windows these are, if it has joined one
}

// Why a chore keeps its own schedule.
pub table Misfit  | reason: Str {
  no_windows      | "no windows"
  short_allowance | "can't wait for a window"
  short_period    | "more frequent than windows"
  no_room         | "no room in a window"
}

pub type Placement = gathered(Slot) | own(Misfit)

// A chore, and when it's to run. `id` is its position among the chores.
pub type Duty {
  pub readonly id: Size,
  pub readonly chore: Chore,
  pub readonly placement: Placement,
}
  // Even a run that just misses its slot can wait for the next one.
  claim if @placement is :gathered(slot) { slot.stride - 1 <= @chore.allowance }

pub data Plan { spacings: Spacings, duties: List<Frozen<Duty>> }

// Gives each chore in turn the earliest slot that's free on its nodes, in its leader's windows or
// else at the largest spacing that it fits. Those with no node in common run side by side.
pub fn plan(chores: [Chore], spacings: Spacings) -> Plan {
  // Every chore is in the plan, just as it was given.
  claim result.duties.size == chores.size
  claim every id, duty in result.duties { duty.id == id and duty.chore == chores[id] }

  claim result.spacings == spacings
  claim every duty in result.duties { duty.is_in_windows(spacings) }

  // No two slots at one spacing overlap on any node.
  claim every later in 0..chores.size, earlier in 0..later {
    result.duties[earlier].is_clear_of(result.duties[later])
  }

  // A chore that has joined a leader is in exactly the windows of the one that it names.
  claim every id, duty in result.duties {
    duty.placement.is_where_its_leader_is(duty.chore, result.duties[..id])
  }

  // A chore that could have a slot anywhere in its leader's windows joins: there, or earlier.
  claim every id, duty in result.duties {
    duty.placement.joins_if_it_can(duty.chore, result.duties[..id])
  }

  // Any other chore that could have a slot anywhere in a window is gathered: there, earlier in that
  // window or at a larger spacing. It uses as few windows as it can.
  claim every id, duty in result.duties {
    duty.placement.has_joined()
      or (duty.placement.passes_up_nothing(duty.chore, spacings, result.duties[..id])
        and duty.placement.skips_all_it_can(duty.chore))
  }

  // The reason that's given for leaving a chore out is true of the smallest spacing.
  claim every duty in result.duties {
    if duty.placement is :own(misfit) {
      misfit.is_true_of(duty.chore, spacings.first(), result.duties)
    }
  }

  var duties = List<Frozen<Duty>>(), bookings = List<Booking>()
  for id, chore in chores {
    placement = join_leader(chore, bookings, duties)
      else place_at_largest(chore, spacings, bookings, proof_only(duties))
    duty = Duty { id, chore, placement }
    if duty.booking() is some(booking) { book(edit bookings, booking) }
    duties.push(Frozen.of(duty))
  }

  Plan { spacings, duties }
}

// Gives a chore a slot in the very windows that its leader uses, if it can use them.
fn join_leader(chore: Chore, bookings: [Booking], duties: [Frozen<Duty>]) -> Placement? {
  proved require are_bookings_of(duties, bookings), are_in_order(bookings)
  proved require every duty in duties {
    if duty.placement is :gathered(slot) { slot.spacing <= slot.stride }
  }

  claim if result is some(placement) {
    placement.has_joined()
      and placement.is_where_its_leader_is(chore, duties)
      and placement.joins_if_it_can(chore, duties)
      and placement is :gathered(slot)
      and fits_at_stride_of(chore, slot, slot.offset, duties)
  }

  claim if result is none and leaders_slot(chore, duties) is some(theirs) {
    every offset: Ticks { not fits_at_stride_of(chore, theirs, offset, duties) }
  }

  leader = try chore.leader
  :gathered(theirs) = duties[leader].placement else return none
  :gathered(ours) = place(chore, theirs.spacing, theirs.stride, bookings) else return none
  Placement.gathered(Slot { ..ours, leader })
}

// If the chore fits no spacing, the reason is that of the smallest, which is tried last.
fn place_at_largest(
  chore: Chore,
  spacings: Spacings,
  bookings: [Booking],
  duties: ProofOnly<List<Frozen<Duty>>>,
) -> Placement {
  proved require are_bookings_of(duties, bookings), are_in_order(bookings)
  claim if result is :gathered(slot) {
    spacings.has(slot.spacing)
      and slot.stride % slot.spacing == 0
      and slot.stride <= min(chore.allowance + 1, chore.period)
      and fits_at_spacing(chore, slot.spacing, slot.offset, duties)
  }

  claim not result.has_joined() and result.skips_all_it_can(chore)
  claim result.passes_up_nothing(chore, spacings, duties)
  claim if result is :own(misfit) { misfit.is_true_of(chore, spacings.first(), duties) }

  var placement = Placement.own(:no_windows)
  for spacing in reverse spacings {
    placement = place(chore, spacing, longest_stride(chore, spacing), bookings)
    if placement is :gathered(_) { break }
  }

  placement
}

// Every nth window, for the largest n that the chore's allowance and period permit. If they permit
// none, n is 1, and `place` gives the reason.
fn longest_stride(chore: Chore, spacing: Length) -> Length {
  claim result % spacing == 0 and result + spacing > min(chore.allowance + 1, chore.period)
  claim result == spacing or result <= min(chore.allowance + 1, chore.period)

  limit = min(chore.allowance + 1, chore.period)
  max(spacing, limit - limit % spacing)
}

// Gives a chore the earliest free slot in those of a spacing's windows that are `stride` apart, or
// says why it can't have one.
fn place(chore: Chore, spacing: Length, stride: Length, bookings: [Booking]) -> Placement {
  proved require are_in_order(bookings)
  claim (result is :gathered(_))
    == (stride - 1 <= chore.allowance
      and stride <= chore.period
      and first_opening(chore, spacing, bookings) + chore.length <= spacing)
  claim if result is :gathered(slot) {
    slot == Slot { spacing, stride, offset: first_opening(chore, spacing, bookings) }
  }

  if chore.allowance < stride - 1 { return :own(:short_allowance) }
  if chore.period < stride { return :own(:short_period) }  // A slot holds only one run.

  offset = first_opening(chore, spacing, bookings)
  if offset + chore.length > spacing { return :own(:no_room) }
  :gathered(Slot { spacing, stride, offset })
}

// How far into this spacing's windows its slots reach, or 0 if it holds none.
pub fn Plan.width(self, spacing: Length) -> Ticks {
  // The window that's reported holds each of its slots, and closes as the last one ends.
  claim every duty in @duties {
    if duty.placement is :gathered(slot) and slot.spacing == spacing {
      slot.offset + duty.chore.length <= result
    }
  }

  claim result == 0 or any duty in @duties {
    duty.placement is :gathered(slot)
      and slot.spacing == spacing
      and slot.offset + duty.chore.length == result
  }

  var end: Ticks = 0
  for duty in @duties {
    if duty.placement is :gathered(slot) and slot.spacing == spacing {
      end = max(end, slot.offset + duty.chore.length)
    }
  }

  end
}
