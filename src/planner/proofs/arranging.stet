// Why valid arrangements and allowed sequences of depths are the same thing, with as many moves.
part of arranging

spec fn top_of(pole: Pole, clearances: Clearances) -> Int {
  min(pole.usable_to, pole.lowest_power - clearances.safety_gap)
}

spec fn slack_on(pole: Pole, clearances: Clearances) -> Int {
  top_of(pole, clearances) - pole.usable_from - pole.attachments.size * clearances.spacing
}

spec fn is_space_of(space: Space, pole: Pole, clearances: Clearances) -> Bool {
  space.top == top_of(pole, clearances)
    and space.clearances == clearances
    and space.slack == slack_on(pole, clearances)
    and space.slack >= 0
}

spec fn depth_at(rank: Int, height: Int, top: Int, spacing: Int) -> Int {
  top - rank * spacing - height
}

spec fn height_at(rank: Int, arrangement: Arrangement, slot: Int) -> Int {
  if rank == slot { return arrangement.strand }
  arrangement.heights.get(if rank < slot { rank } else { rank - 1 }) else 0
}

spec fn has_depths(arrangement: Arrangement, depths: [Int], slot: Int, space: Space) -> Bool {
  depths.size == arrangement.heights.size + 1
    and 0 <= slot < depths.size
    and every rank in 0..depths.size {
      depths[rank]
        == depth_at(rank, height_at(rank, arrangement, slot), space.top, space.clearances.spacing)
    }
}

spec fn depths_of(arrangement: Arrangement, top: Int, spacing: Int) -> [Int] {
  range_list(0, arrangement.heights.size + 1)
    .map(rank => depth_at(rank, height_at(rank, arrangement, slot_of(arrangement)), top, spacing))
}

spec fn wanted_at(rank: Int, slot: Int, pole: Pole, space: Space) -> Int? {
  if rank == slot { return none }
  attachment = try pole.attachments.get(if rank < slot { rank } else { rank - 1 })
  depth_at(rank, attachment.height, space.top, space.clearances.spacing)
}

spec fn wanted_depths(slot: Int, pole: Pole, space: Space) -> [Int?] {
  range_list(0, pole.attachments.size + 1).map(rank => wanted_at(rank, slot, pole, space))
}

spec fn is_fit_for(fit: Fit, slot: Int, pole: Pole, space: Space) -> Bool {
  fit.depths.size == pole.attachments.size + 1
    and is_allowed(fit.depths, space.slack)
    and fit.cost.moves == fit_moves(wanted_depths(slot, pole, space), fit.depths)
}

// Every valid arrangement with the strand in this slot has at least this many moves.
spec fn needs_at_least(moves: Int, slot: Int, pole: Pole, clearances: Clearances) -> Bool {
  every other: Arrangement {
    if is_valid(other, pole, clearances) and slot_of(other) == slot {
      moves <= count_moves(other, pole)
    }
  }
}

proof fn allowed_depths_are_valid(
  arrangement: Arrangement,
  depths: [Int],
  slot: Int,
  pole: Pole,
  clearances: Clearances,
  space: Space,
) {
  require is_space_of(space, pole, clearances), depths.size == pole.attachments.size + 1
  require has_depths(arrangement, depths, slot, space), is_allowed(depths, space.slack)
  claim is_valid(arrangement, pole, clearances)

  prove every rank in 0..depths.size {
    is_safe_height(height_at(rank, arrangement, slot), pole, clearances)
  }

  prove every upper in 0..depths.size {
    every lower in upper + 1..depths.size {
      height_at(upper, arrangement, slot) - height_at(lower, arrangement, slot)
        >= clearances.spacing
    }
  }

  prove arrangement.strand == height_at(slot, arrangement, slot)
  prove every at, height in arrangement.heights {
    height == height_at(if at < slot { at } else { at + 1 }, arrangement, slot)
  }
}

proof fn valid_depths_are_allowed(arrangement: Arrangement, pole: Pole, clearances: Clearances) {
  require is_valid(arrangement, pole, clearances)
  claim is_allowed(
    depths_of(arrangement, top_of(pole, clearances), clearances.spacing),
    slack_on(pole, clearances),
  )

  depths = depths_of(arrangement, top_of(pole, clearances), clearances.spacing)
  slot = slot_of(arrangement)
  prove every rank in 1..depths.size {
    height_at(rank - 1, arrangement, slot) - height_at(rank, arrangement, slot)
      >= clearances.spacing
  }

  prove every rank in 1..depths.size { depths[rank - 1] <= depths[rank] }
  prove every i in 0..depths.size {
    every j in i..depths.size { depths[i] <= depths[j] }
  }

  prove depths[0] >= 0
  prove depths[depths.size - 1] <= slack_on(pole, clearances)
}

proof fn valid_needs_room(arrangement: Arrangement, pole: Pole, clearances: Clearances) {
  claim if is_valid(arrangement, pole, clearances) { slack_on(pole, clearances) >= 0 }

  if is_valid(arrangement, pole, clearances) {
    valid_depths_are_allowed(arrangement, pole, clearances)
    prove depths_of(arrangement, top_of(pole, clearances), clearances.spacing)[0] >= 0
  }
}

proof fn moves_agree(arrangement: Arrangement, depths: [Int], slot: Int, pole: Pole, space: Space) {
  require has_depths(arrangement, depths, slot, space), depths.size == pole.attachments.size + 1
  claim fit_moves(wanted_depths(slot, pole, space), depths) == count_moves(arrangement, pole)

  first_moves_agree(arrangement, depths, slot, pole, space, depths.size)
}

// The same, for the first `count` ranks.
proof fn first_moves_agree(
  arrangement: Arrangement,
  depths: [Int],
  slot: Int,
  pole: Pole,
  space: Space,
  count: Int,
) {
  require has_depths(arrangement, depths, slot, space), depths.size == pole.attachments.size + 1
  require 0 <= count <= depths.size
  decreases count
  claim fit_moves(wanted_depths(slot, pole, space), depths[..count])
    == range_list(0, if count <= slot { count } else { count - 1 })
      .count(at => is_moved(at, arrangement, pole))

  if count > 0 {
    first_moves_agree(arrangement, depths, slot, pole, space, count - 1)
    prove depths[..count][..count - 1] == depths[..count - 1]
  }
}
