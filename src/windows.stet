// Gathers chores into windows that all nodes share.
//
// Each of a plan's spacings has its own windows, which open whenever a node's clock shows a
// multiple of it. Each gathered chore has a slot at one spacing, and skips as many of those windows
// as it may, so that it disturbs the job seldom. One that joins a leader skips the same windows as
// the leader, so that they disturb the job together.
import ./chores { Chore }
import ./units { Length, NodeRange, Ticks }

pub const max_spacings = 4

// A plan's spacings, in rising order. With none, there are no windows.
pub type Spacings = List<Length>
  where it.size <= max_spacings, every i in 0..it.size, j in i + 1..it.size { it[i] < it[j] }

// A chore may start when its node's clock shows `offset` plus a multiple of `stride`. That's in one
// of the windows that open every `spacing`.
pub data Slot {
  spacing: Length,
  stride: Length,
  offset: Ticks,
  leader: Size? = none,  // the chore whose windows these are, if it has joined one
}

// Why a chore keeps its own schedule.
pub table Misfit  | reason: Str {
  no_windows      | "no windows"
  short_allowance | "can't wait for a window"
  short_period    | "more frequent than windows"
  no_room         | "no room in a window"
}

pub type Placement = gathered(Slot) | own(Misfit)

// A chore, and when it's to run. `id` is its position among the chores.
pub type Duty {
  pub readonly id: Size,
  pub readonly chore: Chore,
  pub readonly placement: Placement,
}
  // Even a run that just misses its slot can wait for the next one.
  claim if @placement is :gathered(slot) { slot.stride - 1 <= @chore.allowance }

pub data Plan { spacings: Spacings, duties: List<Frozen<Duty>> }

// The ticks that a slot takes. Every later chore scans these, which is quicker than following the
// pointers to the duties.
data Booking { spacing: Length, start: Ticks, end: Ticks, nodes: NodeRange? }

// Gives each chore in turn the earliest slot that's free on its nodes, in its leader's windows or
// else at the largest spacing that it fits. Those with no node in common run side by side.
pub fn plan(chores: [Chore], spacings: Spacings) -> Plan {
  // Every chore is in the plan, just as it was given.
  claim result.duties.size == chores.size
  claim every id, duty in result.duties { duty.id == id and duty.chore == chores[id] }

  claim result.spacings == spacings
  claim every duty in result.duties { duty.is_in_windows(spacings) }

  // No two slots at one spacing overlap on any node.
  claim every later in 0..chores.size, earlier in 0..later {
    result.duties[earlier].is_clear_of(result.duties[later])
  }

  // A chore that has joined a leader is in exactly the windows of the one that it names.
  claim every id, duty in result.duties {
    duty.placement.is_where_its_leader_is(duty.chore, result.duties[..id])
  }

  // A chore that could have a slot anywhere in its leader's windows joins: there, or earlier.
  claim every id, duty in result.duties {
    duty.placement.joins_if_it_can(duty.chore, result.duties[..id])
  }

  // Any other chore that could have a slot anywhere in a window is gathered: there, earlier in that
  // window or at a larger spacing. It uses as few windows as it can.
  claim every id, duty in result.duties {
    duty.placement.has_joined()
      or (duty.placement.passes_up_nothing(duty.chore, spacings, result.duties[..id])
        and duty.placement.skips_all_it_can(duty.chore))
  }

  // The reason that's given for leaving a chore out is true of the smallest spacing.
  claim every duty in result.duties {
    if duty.placement is :own(misfit) {
      misfit.is_true_of(duty.chore, spacings.first(), result.duties)
    }
  }

  var duties = List<Frozen<Duty>>(), bookings = List<Booking>()
  for id, chore in chores {
    placement = join_leader(chore, bookings, duties)
      else place_at_largest(chore, spacings, bookings, proof_only(duties))
    duty = Duty { id, chore, placement }
    if duty.booking() is some(booking) { book(edit bookings, booking) }
    duties.push(Frozen.of(duty))
  }

  Plan { spacings, duties }
}

// A chore's slot depends only on its own line and earlier ones, so a later `with` can't move it.
pub proof fn later_chores_move_nothing(a: [Chore], b: [Chore], spacings: Spacings, count: Size) {
  require count <= a.size, count <= b.size, a[..count] == b[..count]
  claim if plan(a, spacings) returns ours and plan(b, spacings) returns theirs {
    every id in 0..count { ours.duties[id].slot() == theirs.duties[id].slot() }
  }

  if count > 0 and plan(a, spacings) returns ours and plan(b, spacings) returns theirs {
    id = count - 1
    later_chores_move_nothing(a, b, spacings, id)
    (before_a, before_b) = (ours.duties[..id], theirs.duties[..id])
    only_one_slot_is_right(ours.duties[id], theirs.duties[id], before_a, before_b, spacings)
  }
}

proof fn only_one_slot_is_right(
  a: Duty,
  b: Duty,
  before_a: [Frozen<Duty>],
  before_b: [Frozen<Duty>],
  spacings: [Length],
) {
  require a.chore == b.chore, before_a.size == before_b.size
  require every id, duty in before_a {
    duty.chore == before_b[id].chore and duty.slot() == before_b[id].slot()
  }

  require a.is_placed_after(before_a, spacings), b.is_placed_after(before_b, spacings)
  claim a.slot() == b.slot()

  prove leaders_slot(a.chore, before_a) == leaders_slot(b.chore, before_b)
  prove if a.placement is :gathered(slot) { fits_at(b.chore, slot.spacing, slot.offset, before_b) }
}

// All that `plan` claims of one chore's slot.
spec fn Duty.is_placed_after(self, earlier: [Frozen<Duty>], spacings: [Length]) -> Bool {
  @is_in_windows(spacings)
    and (if @placement is :gathered(slot) { can_use(@chore, slot, slot.offset, earlier) })
    and @placement.is_where_its_leader_is(@chore, earlier)
    and @placement.joins_if_it_can(@chore, earlier)
    and (@placement.has_joined()
      or (@placement.passes_up_nothing(@chore, spacings, earlier)
        and @placement.skips_all_it_can(@chore)))
}

spec fn Duty.slot(self) -> Slot? {
  if @placement is :gathered(slot) { slot } else { none }
}

// Gives a chore a slot in the very windows that its leader uses, if it can use them.
fn join_leader(chore: Chore, bookings: [Booking], duties: [Frozen<Duty>]) -> Placement? {
  proved require are_bookings_of(duties, bookings), are_in_order(bookings)
  proved require every duty in duties {
    if duty.placement is :gathered(slot) { slot.spacing <= slot.stride }
  }

  claim if result is some(placement) {
    placement.has_joined()
      and placement.is_where_its_leader_is(chore, duties)
      and placement.joins_if_it_can(chore, duties)
      and placement is :gathered(slot)
      and can_use(chore, slot, slot.offset, duties)
  }

  claim if result is none and leaders_slot(chore, duties) is some(theirs) {
    every offset: Ticks { not can_use(chore, theirs, offset, duties) }
  }

  leader = try chore.leader
  :gathered(theirs) = duties[leader].placement else return none

  // The leader may skip more windows than this chore can.
  if chore.allowance < theirs.stride - 1 or chore.period < theirs.stride { return none }

  offset = first_opening(chore, theirs.spacing, bookings)
  if offset + chore.length > theirs.spacing { return none }
  Placement.gathered(Slot { spacing: theirs.spacing, stride: theirs.stride, offset, leader })
}

// If the chore fits no spacing, the reason is that of the smallest, which is tried last.
fn place_at_largest(
  chore: Chore,
  spacings: Spacings,
  bookings: [Booking],
  duties: ProofOnly<List<Frozen<Duty>>>,
) -> Placement {
  proved require are_bookings_of(duties, bookings), are_in_order(bookings)
  claim if result is :gathered(slot) {
    spacings.has(slot.spacing)
      and slot.stride % slot.spacing == 0
      and slot.stride <= min(chore.allowance + 1, chore.period)
      and fits_at(chore, slot.spacing, slot.offset, duties)
  }

  claim not result.has_joined() and result.skips_all_it_can(chore)
  claim result.passes_up_nothing(chore, spacings, duties)
  claim if result is :own(misfit) { misfit.is_true_of(chore, spacings.first(), duties) }

  var placement = Placement.own(:no_windows)
  for spacing in reverse spacings {
    placement = place(chore, spacing, first_opening(chore, spacing, bookings))
    if placement is :gathered(_) { break }
  }

  placement
}

fn Duty.booking(self) -> Booking? {
  :gathered(slot) = @placement else return none
  end = slot.offset + @chore.length
  Booking { spacing: slot.spacing, start: slot.offset, end, nodes: @chore.nodes }
}

// Bookings are kept in order of their start, for first_opening.
fn book(edit bookings: List<Booking>, booking: Booking) {
  proved require are_in_order(bookings)
  claim are_in_order(bookings) and is_permutation(bookings, old bookings + [booking])

  bookings.insert(bookings.partition_point(other => other.start <= booking.start), booking)
}

spec fn are_in_order(bookings: [Booking]) -> Bool {
  every later in 0..bookings.size, earlier in 0..later {
    bookings[earlier].start <= bookings[later].start
  }
}

// Every slot is booked, and nothing else is.
spec fn are_bookings_of(duties: [Frozen<Duty>], bookings: [Booking]) -> Bool {
  (every duty in duties {
    if duty.placement is :gathered(_) {
      any booking in bookings { booking.is_for(duty) }
    }
  })
    and every booking in bookings {
      any duty in duties { booking.is_for(duty) }
    }
}

spec fn Booking.is_for(self, duty: Frozen<Duty>) -> Bool {
  duty.placement is :gathered(slot)
    and @spacing == slot.spacing
    and @start == slot.offset
    and @end == slot.offset + duty.chore.length
    and @nodes == duty.chore.nodes
}

// Every use of its slot, if it has one, is inside a window. No use has to hold two runs.
pub spec fn Duty.is_in_windows(self, spacings: [Length]) -> Bool {
  :gathered(slot) = @placement else return true
  spacings.has(slot.spacing)
    and slot.stride % slot.spacing == 0
    and slot.offset + @chore.length <= slot.spacing
    and slot.stride <= @chore.period
}

// If both chores have slots at one spacing on some node, one ends before the other begins.
spec fn Duty.is_clear_of(self, other: Duty) -> Bool {
  (:gathered(ours), :gathered(theirs)) = (@placement, other.placement) else return true
  ours.spacing != theirs.spacing
    or not other.chore.shares_a_node_with(@chore)
    or ours.offset + @chore.length <= theirs.offset
    or theirs.offset + other.chore.length <= ours.offset
}

spec fn Placement.has_joined(self) -> Bool { self is :gathered(slot) and slot.leader is not none }

// This is none unless the chore's leader is among the earlier ones, and is gathered.
spec fn leaders_slot(chore: Chore, earlier: [Frozen<Duty>]) -> Slot? {
  leader = try chore.leader
  if leader < earlier.size and earlier[leader].placement is :gathered(slot) { slot } else { none }
}

spec fn Placement.is_where_its_leader_is(self, chore: Chore, earlier: [Frozen<Duty>]) -> Bool {
  if self is :gathered(ours) and ours.leader is not none {
    ours.leader == chore.leader
      and leaders_slot(chore, earlier) is some(theirs)
      and ours.spacing == theirs.spacing
      and ours.stride == theirs.stride
  }
}

spec fn Placement.joins_if_it_can(self, chore: Chore, earlier: [Frozen<Duty>]) -> Bool {
  theirs = leaders_slot(chore, earlier) else return true
  every offset: Ticks {
    if can_use(chore, theirs, offset, earlier) {
      self is :gathered(ours) and ours.leader is not none and ours.offset <= offset
    }
  }
}

// The chore fits at this offset, even if it has only the windows that this slot is in.
spec fn can_use(chore: Chore, slot: Slot, offset: Int, others: [Frozen<Duty>]) -> Bool {
  slot.stride - 1 <= chore.allowance
    and slot.stride <= chore.period
    and fits_at(chore, slot.spacing, offset, others)
}

// Skipping one more window would be too long for its allowance or its period.
spec fn Placement.skips_all_it_can(self, chore: Chore) -> Bool {
  :gathered(slot) = self else return true
  slot.stride + slot.spacing > min(chore.allowance + 1, chore.period)
}

// Wherever the chore fits, it has that slot, an earlier one or one at a larger spacing.
spec fn Placement.passes_up_nothing(
  self,
  chore: Chore,
  spacings: [Length],
  others: [Frozen<Duty>],
) -> Bool {
  every spacing in spacings {
    every offset: Ticks {
      if fits_at(chore, spacing, offset, others) {
        self is :gathered(slot)
          and (slot.spacing > spacing or (slot.spacing == spacing and slot.offset <= offset))
      }
    }
  }
}

// Every run of the chore could wait for a slot at this offset, which would end before the next
// window and overlap none of the others.
spec fn fits_at(chore: Chore, spacing: Length, offset: Int, others: [Frozen<Duty>]) -> Bool {
  spacing - 1 <= chore.allowance
    and spacing <= chore.period
    and offset + chore.length <= spacing
    and every other in others { other.leaves_room_for(chore, spacing, offset) }
}

spec fn Misfit.is_true_of(self, chore: Chore, spacing: Length?, duties: [Frozen<Duty>]) -> Bool {
  ticks = spacing else return self is :no_windows
  match self {
    :no_windows => false
    :short_allowance => chore.allowance < ticks - 1
    :short_period => chore.period < ticks
    :no_room => every offset in 0..=ticks - chore.length {
      any duty in duties { not duty.leaves_room_for(chore, ticks, offset) }
    }
  }
}

// Its slot, if it has one, is at another spacing, on other nodes or at other ticks than this
// chore's would be.
spec fn Duty.leaves_room_for(self, chore: Chore, spacing: Length, offset: Int) -> Bool {
  :gathered(slot) = @placement else return true
  slot.spacing != spacing
    or not chore.shares_a_node_with(@chore)
    or slot.offset + @chore.length <= offset
    or offset + chore.length <= slot.offset
}

fn Booking.blocks(self, chore: Chore, spacing: Length, offset: Ticks) -> Bool {
  offset < @end
    and @start < offset + chore.length
    and @spacing == spacing
    and chore.runs_on_any_of(@nodes)
}

// The earliest offset at which the chore would overlap none of this spacing's slots on its nodes.
fn first_opening(chore: Chore, spacing: Length, bookings: [Booking]) -> Ticks {
  proved require are_in_order(bookings)
  claim every booking in bookings { not booking.blocks(chore, spacing, result) }
  claim every earlier in 0..result {
    any booking in bookings { booking.blocks(chore, spacing, earlier) }
  }

  // The slots are in order of their start, so moving past one can't run into an earlier one. One
  // pass for each chore keeps a plan's time to chores squared, which test/many-chores.sh checks.
  var offset: Ticks = 0
  for booking in bookings {
    if booking.blocks(chore, spacing, offset) { offset = booking.end }
  }

  offset
}

// How far into this spacing's windows its slots reach, or 0 if it holds none.
pub fn Plan.width(self, spacing: Length) -> Ticks {
  // The window that's reported holds each of its slots, and closes as the last one ends.
  claim every duty in @duties {
    if duty.placement is :gathered(slot) and slot.spacing == spacing {
      slot.offset + duty.chore.length <= result
    }
  }

  claim result == 0 or any duty in @duties {
    duty.placement is :gathered(slot)
      and slot.spacing == spacing
      and slot.offset + duty.chore.length == result
  }

  var end: Ticks = 0
  for duty in @duties {
    if duty.placement is :gathered(slot) and slot.spacing == spacing {
      end = max(end, slot.offset + duty.chore.length)
    }
  }

  end
}

// Gives a chore the slot at this offset, if it can use it.
fn place(chore: Chore, spacing: Length, offset: Ticks) -> Placement {
  claim (result is :gathered(_))
    == (spacing - 1 <= chore.allowance
      and spacing <= chore.period
      and offset + chore.length <= spacing)
  claim if result is :gathered(slot) {
    slot.spacing == spacing
      and slot.offset == offset
      and slot.leader is none
      and slot.stride - 1 <= chore.allowance
      and slot.stride <= chore.period
  }

  // It uses every nth window, for the largest n that it can.
  claim if result is :gathered(slot) {
    slot.stride % spacing == 0 and slot.stride + spacing > min(chore.allowance + 1, chore.period)
  }

  if chore.allowance < spacing - 1 { return :own(:short_allowance) }
  if chore.period < spacing { return :own(:short_period) }  // A slot holds only one run.
  if offset + chore.length > spacing { return :own(:no_room) }

  longest_stride = min(chore.allowance + 1, chore.period)
  :gathered(Slot { spacing, stride: longest_stride - longest_stride % spacing, offset })
}
