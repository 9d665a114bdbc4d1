// Proves from `plan`'s claims that no chore is moved by a later one.
part of windows

// A chore's slot depends only on its own line and earlier ones, so a later `with` can't move it.
pub proof fn later_chores_move_nothing(a: [Chore], b: [Chore], spacings: Spacings, count: Size) {
  require count <= a.size, count <= b.size, a[..count] == b[..count]
  claim if plan(a, spacings) returns ours and plan(b, spacings) returns theirs {
    every id in 0..count { ours.duties[id].slot() == theirs.duties[id].slot() }
  }

  if count > 0 and plan(a, spacings) returns ours and plan(b, spacings) returns theirs {
    id = count - 1
    later_chores_move_nothing(a, b, spacings, id)

    // The earlier slots are the same in both plans, so each could have given this chore the slot
    // that the other did. Neither passes up a better one, so they gave it the same.
    (before_a, before_b) = (ours.duties[..id], theirs.duties[..id])
    prove leaders_slot(a[id], before_a) == leaders_slot(b[id], before_b)
    prove if ours.duties[id].slot() is some(slot) {
      fits_at_stride_of(b[id], slot, slot.offset, before_b)
    }

    prove if theirs.duties[id].slot() is some(slot) {
      fits_at_stride_of(a[id], slot, slot.offset, before_a)
    }

    prove ours.duties[id].slot() == theirs.duties[id].slot()
  }
}

spec fn Duty.slot(self) -> Slot? {
  if @placement is :gathered(slot) { slot } else { none }
}
