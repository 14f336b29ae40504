// Finds where the new strand goes on one pole, and where the existing attachments end up.
pub module

import survey { Clearances, Pole }
import ./levels { Fit, closest_fit }

// `heights` has a height for each of the pole's attachments, in the same order.
pub data Arrangement { strand: Int, heights: List<Int> }

// Returns the arrangement with the fewest moves, or none if the pole has to be replaced. A tie goes
// to the fewest inches moved, and then to the highest strand.
pub fn arrange(pole: Pole, clearances: Clearances) -> Arrangement? {
  space = try Space.of(pole, clearances)

  // The strand's slot is the number of attachments above it.
  var best_slot = 0, best = fit_with_strand_at(0, pole, space)
  for slot in 1..=pole.attachments.size {
    fit = fit_with_strand_at(slot, pole, space)
    if fit.cost < best.cost {
      best_slot = slot
      best = fit
    }
  }

  stack = List.filled_by(best.levels.size, rank => space.highest(rank) - best.levels[rank])
  Arrangement { strand: stack[best_slot], heights: stack[..best_slot] + stack[best_slot + 1..] }
}

// The part of a pole that communications lines may use. A line's *rank* is the number of lines
// above it, the new strand included, and its *level* is how far it hangs below the highest place
// for that rank. Lines are then in order, spaced and in range exactly when their levels never
// decrease and run from 0 to `slack`.
data Space { top: Int, spacing: Int, slack: Int }

// Returns none if the attachments and the strand don't fit, even when they're packed tight.
fn Space.of(pole: Pole, clearances: Clearances) -> Space? {
  top = min(pole.usable_to, pole.lowest_power - clearances.safety_gap)
  slack = i128(top) - pole.usable_from - i128(pole.attachments.size) * clearances.spacing
  if slack < 0 { return none }
  Space { top, spacing: clearances.spacing, slack: Int(slack) }
}

fn Space.highest(self, rank: Int) -> Int { @top - rank * @spacing }

// Each attachment wants the level that leaves it where it is, and the strand wants none.
fn fit_with_strand_at(slot: Int, pole: Pole, space: Space) -> Fit {
  wanted: List<Int?> = List.filled_by(pole.attachments.size + 1, rank => {
    if rank == slot { return none }
    space.highest(rank) - pole.attachments[if rank < slot { rank } else { rank - 1 }].height
  })

  closest_fit(wanted, space.slack)
}
