// Proves from `plan`'s claims that no chore is moved by a later one.
part of windows

// A chore's slot depends only on its own line and earlier ones, so a later `with` can't move it.
pub proof fn later_chores_move_nothing(a: [Chore], b: [Chore], spacings: Spacings, count: Size) {
  require count <= a.size, count <= b.size, a[..count] == b[..count]
  claim if plan(a, spacings) returns ours and plan(b, spacings) returns theirs {
    every id in 0..count { ours.duties[id].slot() == theirs.duties[id].slot() }
  }

  if count > 0 and plan(a, spacings) returns ours and plan(b, spacings) returns theirs {
    id = count - 1
    later_chores_move_nothing(a, b, spacings, id)
    (before_a, before_b) = (ours.duties[..id], theirs.duties[..id])
    only_one_slot_is_right(ours.duties[id], theirs.duties[id], before_a, before_b, spacings)
  }
}

proof fn only_one_slot_is_right(
  a: Duty,
  b: Duty,
  before_a: [Frozen<Duty>],
  before_b: [Frozen<Duty>],
  spacings: [Length],
) {
  require a.chore == b.chore, before_a.size == before_b.size
  require every id, duty in before_a {
    duty.chore == before_b[id].chore and duty.slot() == before_b[id].slot()
  }

  require a.is_placed_after(before_a, spacings), b.is_placed_after(before_b, spacings)
  claim a.slot() == b.slot()

  prove leaders_slot(a.chore, before_a) == leaders_slot(b.chore, before_b)
  prove if a.placement is :gathered(slot) { fits_at(b.chore, slot.spacing, slot.offset, before_b) }
}

// All that `plan` claims of one chore's slot.
spec fn Duty.is_placed_after(self, earlier: [Frozen<Duty>], spacings: [Length]) -> Bool {
  @is_in_windows(spacings)
    and (if @placement is :gathered(slot) { can_use(@chore, slot, slot.offset, earlier) })
    and @placement.is_where_its_leader_is(@chore, earlier)
    and @placement.joins_if_it_can(@chore, earlier)
    and (@placement.has_joined()
      or (@placement.passes_up_nothing(@chore, spacings, earlier)
        and @placement.skips_all_it_can(@chore)))
}

spec fn Duty.slot(self) -> Slot? {
  if @placement is :gathered(slot) { slot } else { none }
}
