import random
import ./model
import ./samples { chore, on_nodes }
import ./units { NodeRange }

// An earlier chore has taken this many ticks at the start of each window.
fn placement_after(placed: Chore, spacing: Length, taken: Ticks) -> Placement {
  earlier: List<Chore> = if taken > 0 { [chore(spacing, taken, spacing)] } else { [] }
  plan(earlier + [placed], [spacing]).duties[earlier.size].placement
}

test placement_after {
  chore(100, 5, 9), 10, 0   => :gathered(Slot { spacing: 10, stride: 10, offset: 0, leader: none })
  chore(100, 5, 8), 10, 0   => :own(:short_allowance)
  chore(100, 5, 38), 10, 5  => :gathered(Slot { spacing: 10, stride: 30, offset: 5, leader: none })
  chore(100, 5, 39), 10, 5  => :gathered(Slot { spacing: 10, stride: 40, offset: 5, leader: none })
  chore(100, 5, 39), 10, 6  => :own(:no_room)
  chore(25, 5, 1000), 10, 0 => :gathered(Slot { spacing: 10, stride: 20, offset: 0, leader: none })
  chore(10, 5, 1000), 10, 0 => :gathered(Slot { spacing: 10, stride: 10, offset: 0, leader: none })
  chore(9, 5, 1000), 10, 0  => :own(:short_period)
}

test "slots follow one another, and a misfit takes no room" {
  planned = plan([chore(50, 6, 9), chore(50, 5, 9), chore(50, 1, 0), chore(50, 4, 19)], [10])
  expect planned.width(10) == 10
  expect planned.duties.map(duty => duty.placement) == [
    :gathered(Slot { spacing: 10, stride: 10, offset: 0 }),
    :own(:no_room),
    :own(:short_allowance),
    :gathered(Slot { spacing: 10, stride: 20, offset: 6 }),
  ]
}

test "with no windows, every chore keeps its own schedule" (drawn: List<Chore>) {
  // The parser only accepts an earlier chore as a leader.
  var chores = drawn
  for id, edit listed in chores {
    listed.leader = if id > 0 { listed.leader.map(leader => leader % id) } else { none }
  }

  expect plan(chores, []).duties.all(duty => duty.placement == :own(:no_windows))
}

test "chores with no node in common use the same ticks of a window" {
  ranges = [(0, 3), (4, 7), (7, 8), (9, 9)]
  listed = ranges.map(((first, last)) => on_nodes(u32(first), u32(last), chore(50, 4, 9)))
  planned = plan(listed + [chore(50, 1, 9)], [10])
  expect planned.width(10) == 9
  expect planned.duties.map(duty => duty.placement)
    == [0, 0, 4, 0, 8].map(offset => Placement.gathered(Slot { spacing: 10, stride: 10, offset }))
}

test "a chore takes a gap before an earlier chore's slot, if it's long enough" {
  ranges = [(0, 0), (0, 1), (1, 1)]
  listed = ranges.map(((first, last)) => on_nodes(u32(first), u32(last), chore(50, 4, 19)))

  // Node 1 is free from +0 to +4, and from +8 on.
  expect plan(listed, [11]).duties[2].placement
    == :gathered(Slot { spacing: 11, stride: 11, offset: 0 })
  expect plan(listed, [12]).duties[2].placement
    == :gathered(Slot { spacing: 12, stride: 12, offset: 0 })
  expect plan(listed, [12]).width(12) == 8

  var longer = listed
  longer[2].length = 5
  expect plan(longer, [12]).duties[2].placement == :own(:no_room)
  expect plan(longer, [13]).duties[2].placement
    == :gathered(Slot { spacing: 13, stride: 13, offset: 8 })
}

test "a chore goes to the largest spacing that it fits, where only that spacing's slots count" {
  listed = [chore(60, 12, 20), chore(60, 9, 20), chore(60, 3, 45), chore(60, 1, 9)]
  planned = plan(listed, [9, 20, 50])
  expect planned.duties.map(duty => duty.placement) == [
    :gathered(Slot { spacing: 20, stride: 20, offset: 0 }),
    :gathered(Slot { spacing: 9, stride: 18, offset: 0 }),
    :gathered(Slot { spacing: 20, stride: 40, offset: 12 }),
    :own(:no_room),
  ]
  expect planned.spacings.map(spacing => planned.width(spacing)) == [9, 15, 0]
}

test "a chore that fits no spacing has the smallest one's reason" {
  // At 20, none of them could wait for a window.
  listed = [chore(60, 1, 7), chore(8, 1, 9), chore(60, 10, 9)]
  expect plan(listed, [9, 20]).duties.map(duty => duty.placement)
    == [:own(:short_allowance), :own(:short_period), :own(:no_room)]
}

fn following(leader: Size, follower: Chore) -> Chore { Chore { ..follower, leader } }

// Its leader has the first 4 ticks of every third window at the smaller spacing.
fn follower_placement(period: Length, length: Length, allowance: Ticks) -> Placement {
  listed = [chore(90, 4, 30), following(0, chore(period, length, allowance))]
  plan(listed, [10, 50]).duties[1].placement
}

test follower_placement {
  // It joins, even if it could skip more windows or take a larger spacing.
  30, 6, 29 => :gathered(Slot { spacing: 10, stride: 30, offset: 4, leader: 0 })
  90, 6, 45 => :gathered(Slot { spacing: 10, stride: 30, offset: 4, leader: 0 })
  90, 6, 90 => :gathered(Slot { spacing: 10, stride: 30, offset: 4, leader: 0 })
  // It can't wait that long, or falls due more often.
  30, 6, 28 => :gathered(Slot { spacing: 10, stride: 20, offset: 4, leader: none })
  29, 6, 29 => :gathered(Slot { spacing: 10, stride: 20, offset: 4, leader: none })
  30, 6, 8  => :own(:short_allowance)
  9, 6, 29  => :own(:short_period)
  // The window has no room for it.
  90, 7, 90 => :gathered(Slot { spacing: 50, stride: 50, offset: 0, leader: none })
  30, 7, 29 => :own(:no_room)
}

test "a chore joins the windows that its leader was given, whether or not that one joined" {
  listed = [
    chore(90, 1, 0),
    following(0, chore(90, 1, 30)),
    following(1, chore(90, 1, 60)),
    following(2, chore(90, 1, 90)),
    following(3, chore(90, 1, 20)),
    following(4, chore(90, 1, 90)),
  ]
  expect plan(listed, [10]).duties.map(duty => duty.placement) == [
    :own(:short_allowance),
    :gathered(Slot { spacing: 10, stride: 30, offset: 0 }),
    :gathered(Slot { spacing: 10, stride: 30, offset: 1, leader: 1 }),
    :gathered(Slot { spacing: 10, stride: 30, offset: 2, leader: 2 }),
    :gathered(Slot { spacing: 10, stride: 20, offset: 3 }),
    :gathered(Slot { spacing: 10, stride: 20, offset: 4, leader: 4 }),
  ]
}

fn slots_of(planned: Plan) -> List<model.Slot?> {
  planned.duties.map(duty => match duty.placement {
    :gathered(slot) => some(model.Slot {
      spacing: slot.spacing,
      offset: slot.offset,
      stride: slot.stride,
      has_joined: slot.leader is not none,
    })
    :own(_) => none
  })
}

test "the slots are the model's, at every spacing" (seed: Int) {
  var rng = random.new(seed)
  job = samples.scenario(:busy, edit rng)
  for spacing in 1..45 {
    expect slots_of(plan(job.chores, [spacing])) == model.lay_out(job.chores, job.nodes, [spacing])
  }
}

// Gaps only arise among several chores on different nodes, which few whole scenarios have.
table Crowd    | periods: (Int, Int) | allowances: (Int, Int) | max_length: Int | max_spacing: Int {
  // These can wait for any window, so only room keeps them out.
  patient      | (50, 50)            | (49, 49)               | 6               | 50
  // These periods and allowances are close, so that many just can or just can't join.
  with_leaders | (10, 30)            | (5, 30)                | 4               | 30
}

fn Crowd.draw(self, nodes: Int, edit rng: random.Rng) -> (List<Chore>, Spacings) {
  crowd = List.filled_by(12, id => {
    period = rng.between(@periods.0, @periods.1)
    allowance = rng.between(@allowances.0, @allowances.1)
    Chore {
      ..chore(period, rng.between(1, @max_length), allowance),
      nodes: samples.any_range(nodes, edit rng),
      leader: if self is :with_leaders { samples.any_leader(id, edit rng) } else { none },
    }
  })

  (crowd, samples.spacings_up_to(each(12, @max_spacing), edit rng))
}

test "the slots are the model's in a crowd" (seed: Int) {
  var rng = random.new(seed)
  nodes = rng.between(1, 8)
  (crowd, spacings) = each(Crowd.all).draw(nodes, edit rng)
  expect slots_of(plan(crowd, spacings)) == model.lay_out(crowd, nodes, spacings)
}

test "a leader moves no earlier chore, and no chore at all unless it's joined" (seed: Int) {
  var rng = random.new(seed)
  (crowd, spacings) = Crowd.with_leaders.draw(8, edit rng)
  placed = plan(crowd, spacings).duties.map(duty => duty.placement)
  for id, placement in placed {
    var without = copy crowd
    without[id].leader = none
    has_joined = placement is :gathered(slot) and slot.leader is not none
    kept = if has_joined { id } else { crowd.size }
    expect plan(without, spacings).duties[..kept].map(duty => duty.placement) == placed[..kept]
  }
}
