// Lays out the strand over a whole survey, so that it crosses no line between two poles.
pub module

import survey { Clearances, Pole }
import ./arranging { Arrangement, arrange }
import ./levels { Cost }
import ./slots { Choice, Span, best_slot, choose_slots }
import ./spans { lines_between }

// On a pole that's replaced, the strand has no height, but goes below `slot` of the attachments.
pub type Placement = attach(Arrangement) | replace(slot: Int)

// For each pole, its placement and the fewest moves that it would need if it were on no span.
pub data Layout { placements: List<Placement>, moves_alone: List<Int> }

// Of the layouts with no crossing, returns the one with the fewest moves, then the fewest inches,
// and then the highest strand on the first pole where they differ.
pub fn lay_out(poles: [Pole], clearances: Clearances) -> Layout {
  proved require every at, pole in poles { pole.span_from is not some(from) or from < at }

  spans = poles.map(pole => span_to(pole, poles))
  choices = poles.map(pole => choices_on(pole, clearances))
  moves_alone = choices.map(on_pole => fewest_moves(on_pole))
  slots = choose_slots(spans, choices)
  placements = List.filled_by(poles.size, at => place(poles[at], slots[at], clearances))
  Layout { placements, moves_alone }
}

fn span_to(pole: Pole, poles: [Pole]) -> Span? {
  from = try pole.span_from
  Span { from, lines: lines_between(poles[from].attachments, pole.attachments) }
}

// A choice doesn't keep its arrangement, since those of every slot would take too much memory.
fn choices_on(pole: Pole, clearances: Clearances) -> List<Choice?> {
  List.filled_by(pole.attachments.size + 1, slot => {
    match arrange(pole, slot, clearances) {
      some((arrangement, cost)) => some(Choice { cost, height: arrangement.strand })
      none => some(Choice { cost: Cost {}, height: 0 })  // A replaced pole's slots are all alike.
    }
  })
}

fn fewest_moves(choices: [Choice?]) -> Int {
  (_, best) = best_slot(choices, [], 0) else panic("a pole alone can take any slot")
  best.cost.misses
}

fn place(pole: Pole, slot: Int, clearances: Clearances) -> Placement {
  (arrangement, _) = arrange(pole, slot, clearances) else return :replace(slot)
  :attach(arrangement)
}
