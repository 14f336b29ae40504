// Finds where the new strand goes on one pole, and where the existing attachments end up.
pub module

part proofs/arranging

import survey { Clearances, Pole }
import ./depths { Cost, Fit, closest_fit, fit_moves, is_allowed, is_cost_within }

// `heights` has a height for each of the pole's attachments, in the same order.
pub data Arrangement { strand: Int, heights: List<Int> }

// The spec's rules for one pole.
pub spec fn is_valid(arrangement: Arrangement, pole: Pole, clearances: Clearances) -> Bool {
  heights = arrangement.heights
  heights.size == pole.attachments.size
    and is_safe_height(arrangement.strand, pole, clearances)
    and (every height in heights { is_safe_height(height, pole, clearances) })
    and (every height in heights { (height - arrangement.strand).abs() >= clearances.spacing })
    and every upper in 0..heights.size {
      every lower in upper + 1..heights.size {
        heights[upper] - heights[lower] >= clearances.spacing
      }
    }
}

pub spec fn is_safe_height(height: Int, pole: Pole, clearances: Clearances) -> Bool {
  pole.usable_from <= height <= pole.usable_to
    and pole.lowest_power - height >= clearances.safety_gap
}

// The attachments end up in the same order, going by the heights and not by the list's order.
pub spec fn keeps_order(arrangement: Arrangement, pole: Pole) -> Bool {
  arrangement.heights.size == pole.attachments.size and every i, one in pole.attachments {
    every j, another in pole.attachments {
      if one.height > another.height { arrangement.heights[i] > arrangement.heights[j] }
    }
  }
}

pub spec fn count_moves(arrangement: Arrangement, pole: Pole) -> Int {
  range_list(0, pole.attachments.size).count(at => is_moved(at, arrangement, pole))
}

pub spec fn is_moved(at: Int, arrangement: Arrangement, pole: Pole) -> Bool {
  arrangement.heights.get(at) != pole.attachments.get(at)?.height
}

// The strand's slot is the number of attachments above it.
pub spec fn slot_of(arrangement: Arrangement) -> Int {
  claim 0 <= result <= arrangement.heights.size

  arrangement.heights.find_where(height => height < arrangement.strand)
    else arrangement.heights.size
}

// Returns the arrangement with the fewest moves that has the strand in this slot, and its cost, or
// none if the pole has to be replaced. A tie goes to the fewest inches moved, and then to the
// highest strand.
internal fn arrange(pole: Pole, slot: Int, clearances: Clearances) -> (Arrangement, Cost)? {
  require 0 <= slot <= pole.attachments.size
  claim if result is some((chosen, cost)) {
    is_valid(chosen, pole, clearances)
      and slot_of(chosen) == slot
      and cost.moves == count_moves(chosen, pole)
      and is_cost_within(cost, pole.attachments.size + 1)
  }

  // If any arrangement is valid, the pole isn't replaced, and none in this slot has fewer moves.
  claim every other: Arrangement {
    if is_valid(other, pole, clearances) {
      result is some((chosen, _))
        and (slot_of(other) != slot or count_moves(chosen, pole) <= count_moves(other, pole))
    }
  }

  claim if result is some((chosen, _)) { keeps_order(chosen, pole) }

  space = Space.of(pole, clearances) else {
    prove every other: Arrangement { not is_valid(other, pole, clearances) } by {
      valid_needs_room(other, pole, clearances)
    }

    return none
  }

  fit = fit_with_strand_at(slot, pole, space)
  chosen = space.arrangement_at(fit.depths, slot)
  proof allowed_depths_are_valid(chosen, fit.depths, slot, pole, clearances, space)
  proof moves_agree(chosen, fit.depths, slot, pole, space)
  (chosen, fit.cost)
}

// The part of a pole that communications lines may use. A line's *rank* is the number of lines
// above it, the new strand included, and its *depth* is how far it hangs below the highest place
// for that rank. Lines are then in order, spaced and in range exactly when their depths never
// decrease and run from 0 to `slack`.
data Space { top: Int, slack: Int, clearances: Clearances }

// Returns none if the attachments and the strand don't fit, even when they're packed tight.
fn Space.of(pole: Pole, clearances: Clearances) -> Space? {
  claim (result is none) == (slack_on(pole, clearances) < 0)
  claim if result is some(space) { is_space_of(space, pole, clearances) }

  top = min(pole.usable_to, pole.lowest_power - clearances.safety_gap)
  slack = i128(top) - pole.usable_from - i128(pole.attachments.size) * clearances.spacing
  if slack < 0 { return none }
  Space { top, slack: Int(slack), clearances }
}

fn Space.highest(self, rank: Int) -> Int {
  proved require 0 <= rank * @clearances.spacing <= @top

  @top - rank * @clearances.spacing
}

fn Space.arrangement_at(self, depths: [Int], slot: Int) -> Arrangement {
  require 0 <= slot < depths.size
  proved require is_allowed(depths, @slack) and (depths.size - 1) * @clearances.spacing <= @top
  claim has_depths(result, depths, slot, self)

  heights = List.filled_by(depths.size - 1, at => {
    rank = if at < slot { at } else { at + 1 }
    @highest(rank) - depths[rank]
  })

  Arrangement { strand: @highest(slot) - depths[slot], heights }
}

fn fit_with_strand_at(slot: Int, pole: Pole, space: Space) -> Fit {
  proved require 0 <= slot <= pole.attachments.size and is_space_of(space, pole, space.clearances)
  claim is_fit_for(result, slot, pole, space)
  claim is_cost_within(result.cost, pole.attachments.size + 1)
  claim needs_at_least(result.cost.moves, slot, pole, space.clearances)

  // Each attachment wants the depth that leaves it where it is, and the strand wants none.
  wanted: List<Int?> = List.filled_by(pole.attachments.size + 1, rank => {
    if rank == slot { return none }
    space.highest(rank) - pole.attachments[if rank < slot { rank } else { rank - 1 }].height
  })

  prove wanted == wanted_depths(slot, pole, space)
  fit = closest_fit(wanted, space.slack)
  prove every other: Arrangement {
    if is_valid(other, pole, space.clearances) and slot_of(other) == slot {
      fit.cost.moves <= count_moves(other, pole)
    }
  } by {
    valid_depths_are_allowed(other, pole, space.clearances)
    moves_agree(other, depths_of(other, space.top, space.clearances.spacing), slot, pole, space)
  }

  fit
}
