// Why valid arrangements and allowed sequences of levels are the same thing, with a miss for each
// move.
part of arranging

spec fn top_of(pole: Pole, clearances: Clearances) -> Int {
  min(pole.usable_to, pole.lowest_power - clearances.safety_gap)
}

spec fn slack_on(pole: Pole, clearances: Clearances) -> Int {
  top_of(pole, clearances) - pole.usable_from - pole.attachments.size * clearances.spacing
}

spec fn is_space_of(space: Space, pole: Pole, clearances: Clearances) -> Bool {
  space.top == top_of(pole, clearances)
    and space.clearances == clearances
    and space.slack == slack_on(pole, clearances)
    and space.slack >= 0
}

spec fn level_at(rank: Int, height: Int, top: Int, spacing: Int) -> Int {
  top - rank * spacing - height
}

spec fn height_at(rank: Int, arrangement: Arrangement, slot: Int) -> Int {
  if rank == slot { return arrangement.strand }
  arrangement.heights.get(if rank < slot { rank } else { rank - 1 }) else 0
}

spec fn has_levels(arrangement: Arrangement, levels: [Int], slot: Int, space: Space) -> Bool {
  levels.size == arrangement.heights.size + 1
    and 0 <= slot < levels.size
    and every rank in 0..levels.size {
      levels[rank]
        == level_at(rank, height_at(rank, arrangement, slot), space.top, space.clearances.spacing)
    }
}

spec fn levels_of(arrangement: Arrangement, top: Int, spacing: Int) -> [Int] {
  range_list(0, arrangement.heights.size + 1)
    .map(rank => level_at(rank, height_at(rank, arrangement, slot_of(arrangement)), top, spacing))
}

spec fn wanted_at(rank: Int, slot: Int, pole: Pole, space: Space) -> Int? {
  if rank == slot { return none }
  attachment = try pole.attachments.get(if rank < slot { rank } else { rank - 1 })
  level_at(rank, attachment.height, space.top, space.clearances.spacing)
}

spec fn wanted_levels(slot: Int, pole: Pole, space: Space) -> [Int?] {
  range_list(0, pole.attachments.size + 1).map(rank => wanted_at(rank, slot, pole, space))
}

spec fn is_fit_for(fit: Fit, slot: Int, pole: Pole, space: Space) -> Bool {
  fit.levels.size == pole.attachments.size + 1
    and is_allowed(fit.levels, space.slack)
    and fit.cost.misses == count_misses(wanted_levels(slot, pole, space), fit.levels)
}

// Every valid arrangement with the strand in this slot has at least this many moves.
spec fn needs_at_least(moves: Int, slot: Int, pole: Pole, clearances: Clearances) -> Bool {
  every other: Arrangement {
    if is_valid(other, pole, clearances) and slot_of(other) == slot {
      moves <= count_moves(other, pole)
    }
  }
}

proof fn allowed_levels_are_valid(
  arrangement: Arrangement,
  levels: [Int],
  slot: Int,
  pole: Pole,
  clearances: Clearances,
  space: Space,
) {
  require is_space_of(space, pole, clearances), levels.size == pole.attachments.size + 1
  require has_levels(arrangement, levels, slot, space), is_allowed(levels, space.slack)
  claim is_valid(arrangement, pole, clearances)

  prove every rank in 0..levels.size {
    is_safe_height(height_at(rank, arrangement, slot), pole, clearances)
  }

  prove every upper in 0..levels.size {
    every lower in upper + 1..levels.size {
      height_at(upper, arrangement, slot) - height_at(lower, arrangement, slot)
        >= clearances.spacing
    }
  }

  prove arrangement.strand == height_at(slot, arrangement, slot)
  prove every at, height in arrangement.heights {
    height == height_at(if at < slot { at } else { at + 1 }, arrangement, slot)
  }
}

proof fn valid_levels_are_allowed(arrangement: Arrangement, pole: Pole, clearances: Clearances) {
  require is_valid(arrangement, pole, clearances)
  claim is_allowed(
    levels_of(arrangement, top_of(pole, clearances), clearances.spacing),
    slack_on(pole, clearances),
  )

  levels = levels_of(arrangement, top_of(pole, clearances), clearances.spacing)
  slot = slot_of(arrangement)
  prove every rank in 1..levels.size {
    height_at(rank - 1, arrangement, slot) - height_at(rank, arrangement, slot)
      >= clearances.spacing
  }

  prove every rank in 1..levels.size { levels[rank - 1] <= levels[rank] }
  prove every i in 0..levels.size {
    every j in i..levels.size { levels[i] <= levels[j] }
  }

  prove levels[0] >= 0
  prove levels[levels.size - 1] <= slack_on(pole, clearances)
}

proof fn valid_needs_room(arrangement: Arrangement, pole: Pole, clearances: Clearances) {
  claim if is_valid(arrangement, pole, clearances) { slack_on(pole, clearances) >= 0 }

  if is_valid(arrangement, pole, clearances) {
    valid_levels_are_allowed(arrangement, pole, clearances)
    prove levels_of(arrangement, top_of(pole, clearances), clearances.spacing)[0] >= 0
  }
}

proof fn misses_are_moves(
  arrangement: Arrangement,
  levels: [Int],
  slot: Int,
  pole: Pole,
  space: Space,
) {
  require has_levels(arrangement, levels, slot, space), levels.size == pole.attachments.size + 1
  claim count_misses(wanted_levels(slot, pole, space), levels) == count_moves(arrangement, pole)

  first_misses_are_moves(arrangement, levels, slot, pole, space, levels.size)
}

// The same, for the first `count` ranks.
proof fn first_misses_are_moves(
  arrangement: Arrangement,
  levels: [Int],
  slot: Int,
  pole: Pole,
  space: Space,
  count: Int,
) {
  require has_levels(arrangement, levels, slot, space), levels.size == pole.attachments.size + 1
  require 0 <= count <= levels.size
  decreases count
  claim count_misses(wanted_levels(slot, pole, space), levels[..count])
    == range_list(0, if count <= slot { count } else { count - 1 })
      .count(at => is_moved(at, arrangement, pole))

  if count > 0 {
    first_misses_are_moves(arrangement, levels, slot, pole, space, count - 1)
    prove levels[..count][..count - 1] == levels[..count - 1]
  }
}
