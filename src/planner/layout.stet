// Lays out the strand over a whole survey, so that it crosses no line between two poles.
pub module

part proofs/layout

import survey { Clearances, Pole }
import ./arranging { Arrangement, arrange, count_moves, is_valid, keeps_order, slot_of }
import ./depths { Cost, is_cost_within }
import ./slots {
  Choice, Span, are_within, best_slot, choose_slots, is_open, is_route, moves_for, moves_on,
  route_moves,
}
import ./spans { Line, is_clear, is_line, lines_between }

// On a pole that's replaced, the strand has no height, but goes below `slot` of the attachments.
pub type Placement = attach(Arrangement) | replace(slot: Int)

// For each pole, its placement and the fewest moves that it would need if it were on no span.
pub data Layout { placements: List<Placement>, moves_alone: List<Int> }

// The placement keeps the rules for one pole, and only replaces a pole that nothing fits on.
pub spec fn fits(placement: Placement, pole: Pole, clearances: Clearances) -> Bool {
  match placement {
    :attach(arrangement) => is_valid(arrangement, pole, clearances)
    :replace(slot) => 0 <= slot <= pole.attachments.size
      and every other: Arrangement { not is_valid(other, pole, clearances) }
  }
}

// Whether the pole's attachment at this position ends up above the strand.
pub spec fn is_above(at: Int, placement: Placement) -> Bool {
  match placement {
    :attach(arrangement) =>
      arrangement.heights.get(at) is some(height) and height > arrangement.strand
    :replace(slot) => at < slot
  }
}

// Some line between the two poles is above the strand on one of them, and below it on the other.
pub spec fn crosses(before: Pole, on_before: Placement, after: Pole, on_after: Placement) -> Bool {
  any from in 0..before.attachments.size {
    any to in 0..after.attachments.size {
      is_line(from, to, before.attachments, after.attachments)
        and is_above(from, on_before) != is_above(to, on_after)
    }
  }
}

// The rules for a whole survey: every placement fits, and no span has a crossing.
pub spec fn is_sound(placements: [Placement], poles: [Pole], clearances: Clearances) -> Bool {
  placements.size == poles.size
    and (every at, pole in poles { fits(placements[at], pole, clearances) })
    and every at, pole in poles {
      if pole.span_from is some(from) {
        from < at and not crosses(poles[from], placements[from], pole, placements[at])
      }
    }
}

pub spec fn total_moves(placements: [Placement], poles: [Pole]) -> Int {
  range_list(0, poles.size).sum(at => moves_at(at, placements, poles))
}

pub spec fn moves_at(at: Int, placements: [Placement], poles: [Pole]) -> Int {
  if 0 <= at < poles.size and placements.get(at) is some(:attach(arrangement)) {
    count_moves(arrangement, poles[at])
  } else {
    0
  }
}

// Some valid arrangement of the pole has this many moves, and none has fewer.
pub spec fn is_fewest_alone(moves: Int, pole: Pole, clearances: Clearances) -> Bool {
  (any one: Arrangement {
    is_valid(one, pole, clearances) and count_moves(one, pole) == moves
  })
    and every other: Arrangement {
      if is_valid(other, pole, clearances) { moves <= count_moves(other, pole) }
    }
}

// Of the layouts with no crossing, returns the one with the fewest moves, then the fewest inches,
// and then the highest strand on the first pole where they differ.
pub fn lay_out(poles: [Pole], clearances: Clearances) -> Layout {
  proved require every at, pole in poles { pole.span_from is not some(from) or from < at }
  proved require poles.sum(pole => pole.attachments.size + 1) <= 1 << 56
  claim is_sound(result.placements, poles, clearances)
  claim every other: List<Placement> {
    if is_sound(other, poles, clearances) {
      total_moves(result.placements, poles) <= total_moves(other, poles)
    }
  }

  claim every at, pole in poles {
    if result.placements[at] is :attach(chosen) { keeps_order(chosen, pole) }
  }

  claim result.moves_alone.size == poles.size and every at, moves in result.moves_alone {
    0 <= moves
      and if result.placements[at] is :attach(_) { is_fewest_alone(moves, poles[at], clearances) }
  }

  spans = poles.map(pole => span_to(pole, poles))
  choices = poles.map(pole => choices_on(pole, clearances))
  spec own = choices
  prove describes(spans, own, poles, clearances)
  prove own.map(on_pole => on_pole.size) == poles.map(pole => pole.attachments.size + 1)
  moves_alone = choices.map(on_pole => fewest_moves(on_pole))
  slots = choose_slots(spans, choices)
  placements = List.filled_by(poles.size, at => place(poles[at], slots[at], clearances))
  prove every at, pole in poles { is_best_at(placements[at], slots[at], pole, clearances) }
  proof route_is_sound(placements, slots, spans, own, poles, clearances)
  prove every other: List<Placement> {
    if is_sound(other, poles, clearances) {
      total_moves(placements, poles) <= total_moves(other, poles)
    }
  } by {
    least_route_is_least(placements, slots, other, spans, own, poles, clearances)
  }

  prove every at, moves in moves_alone {
    if placements[at] is :attach(_) { is_fewest_alone(moves, poles[at], clearances) }
  } by {
    cheapest_is_fewest(moves, placements[at], own[at], poles[at], clearances)
  }

  Layout { placements, moves_alone }
}

fn span_to(pole: Pole, poles: [Pole]) -> Span? {
  claim is_span_to(result, pole, poles)

  from = try pole.span_from
  Span { from, lines: lines_between(poles[from].attachments, pole.attachments) }
}

fn choices_on(pole: Pole, clearances: Clearances) -> List<Choice?> {
  claim are_choices_on(result, pole, clearances) and are_within(result, result.size)

  List.filled_by(pole.attachments.size + 1, slot => some(choice_at(pole, slot, clearances)))
}

// A choice doesn't keep its arrangement, since those of every slot would take too much memory.
fn choice_at(pole: Pole, slot: Int, clearances: Clearances) -> Choice {
  require 0 <= slot <= pole.attachments.size
  claim is_choice_for(result, slot, pole, clearances)
  claim is_cost_within(result.cost, pole.attachments.size + 1)

  (arrangement, cost) = arrange(pole, slot, clearances) else {
    prove fits(:replace(slot), pole, clearances)
    return Choice { cost: Cost {}, height: 0 }  // A replaced pole's slots are all alike.
  }

  prove fits(:attach(arrangement), pole, clearances)
  Choice { cost, height: arrangement.strand }
}

fn fewest_moves(choices: [Choice?]) -> Int {
  proved require is_open(choices, 0)
  claim is_cheapest(result, choices)

  (_, best) = best_slot(choices, [], 0) else panic("a pole alone can take any slot")
  best.cost.moves
}

fn place(pole: Pole, slot: Int, clearances: Clearances) -> Placement {
  require 0 <= slot <= pole.attachments.size
  claim is_best_at(result, slot, pole, clearances)
  claim if result is :attach(chosen) { keeps_order(chosen, pole) }

  (arrangement, _) = arrange(pole, slot, clearances) else return :replace(slot)
  :attach(arrangement)
}
