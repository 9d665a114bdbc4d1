// Keeps track of the ticks that slots have taken, and finds the earliest that are still free.
part of windows

// The ticks that a slot takes. Every later chore scans these, which is quicker than following the
// pointers to the duties.
data Booking { spacing: Length, start: Ticks, end: Ticks, nodes: NodeRange }

fn Duty.booking(self) -> Booking? {
  :gathered(slot) = @placement else return none
  end = slot.offset + @chore.length
  Booking { spacing: slot.spacing, start: slot.offset, end, nodes: @chore.nodes }
}

// Bookings are kept in order of their start, for first_opening.
fn book(edit bookings: List<Booking>, booking: Booking) {
  proved require are_in_order(bookings)
  claim are_in_order(bookings) and is_permutation(bookings, old bookings + [booking])

  bookings.insert(bookings.partition_point(other => other.start <= booking.start), booking)
}

// The earliest offset at which the chore would overlap none of this spacing's slots on its nodes.
fn first_opening(chore: Chore, spacing: Length, bookings: [Booking]) -> Ticks {
  proved require are_in_order(bookings)
  claim every booking in bookings { not booking.blocks(chore, spacing, result) }
  claim every earlier in 0..result {
    any booking in bookings { booking.blocks(chore, spacing, earlier) }
  }

  // The slots are in order of their start, so moving past one can't run into an earlier one. One
  // pass for each chore keeps a plan's time to chores squared, which test/many-chores.sh checks.
  var offset: Ticks = 0
  for booking in bookings {
    if booking.blocks(chore, spacing, offset) { offset = booking.end }
  }

  offset
}

fn Booking.blocks(self, chore: Chore, spacing: Length, offset: Ticks) -> Bool {
  offset < @end
    and @start < offset + chore.length
    and @spacing == spacing
    and @nodes.overlaps(chore.nodes)
}

spec fn are_in_order(bookings: [Booking]) -> Bool {
  every later in 0..bookings.size, earlier in 0..later {
    bookings[earlier].start <= bookings[later].start
  }
}

// Every slot is booked, and nothing else is.
spec fn are_bookings_of(duties: [Frozen<Duty>], bookings: [Booking]) -> Bool {
  (every duty in duties {
    if duty.placement is :gathered(_) {
      any booking in bookings { booking.is_for(duty) }
    }
  })
    and every booking in bookings {
      any duty in duties { booking.is_for(duty) }
    }
}

spec fn Booking.is_for(self, duty: Frozen<Duty>) -> Bool {
  duty.placement is :gathered(slot)
    and @spacing == slot.spacing
    and @start == slot.offset
    and @end == slot.offset + duty.chore.length
    and @nodes == duty.chore.nodes
}
