// Why a layout with no crossing is the same thing as a route through the slots, with as many moves.
part of layout

spec fn slot_in(placement: Placement) -> Int {
  match placement {
    :attach(arrangement) => slot_of(arrangement)
    :replace(slot) => slot
  }
}

spec fn placement_moves(placement: Placement, pole: Pole) -> Int {
  if placement is :attach(arrangement) { count_moves(arrangement, pole) } else { 0 }
}

// No placement in this slot has fewer moves.
spec fn is_floor(moves: Int, slot: Int, pole: Pole, clearances: Clearances) -> Bool {
  every other: Placement {
    if fits(other, pole, clearances) and slot_in(other) == slot {
      moves <= placement_moves(other, pole)
    }
  }
}

spec fn is_best_at(placement: Placement, slot: Int, pole: Pole, clearances: Clearances) -> Bool {
  fits(placement, pole, clearances)
    and slot_in(placement) == slot
    and is_floor(placement_moves(placement, pole), slot, pole, clearances)
}

spec fn is_choice_for(choice: Choice, slot: Int, pole: Pole, clearances: Clearances) -> Bool {
  is_floor(choice.cost.moves, slot, pole, clearances) and any placement: Placement {
    fits(placement, pole, clearances)
      and slot_in(placement) == slot
      and placement_moves(placement, pole) == choice.cost.moves
  }
}

spec fn are_choices_on(choices: [Choice?], pole: Pole, clearances: Clearances) -> Bool {
  choices.size == pole.attachments.size + 1 and every slot in 0..choices.size {
    choices[slot] is some(choice) and is_choice_for(choice, slot, pole, clearances)
  }
}

spec fn is_cheapest(moves: Int, choices: [Choice?]) -> Bool {
  (any slot in 0..choices.size { is_open(choices, slot) and moves_for(choices, slot) == moves })
    and every slot in 0..choices.size {
      if is_open(choices, slot) { moves <= moves_for(choices, slot) }
    }
}

spec fn are_lines(lines: [Line], before: Pole, after: Pole) -> Bool {
  (every line in lines {
    is_line(line.from, line.to, before.attachments, after.attachments)
  })
    and every from in 0..before.attachments.size {
      every to in 0..after.attachments.size {
        if is_line(from, to, before.attachments, after.attachments) { lines.has(Line { from, to }) }
      }
    }
}

spec fn is_span_to(span: Span?, pole: Pole, poles: [Pole]) -> Bool {
  match span {
    none => pole.span_from is none
    some(Span { from, lines }) =>
      pole.span_from == from and from < poles.size and are_lines(lines, poles[from], pole)
  }
}

spec fn describes(
  spans: [Span?],
  choices: [List<Choice?>],
  poles: [Pole],
  clearances: Clearances,
) -> Bool {
  spans.size == poles.size
    and choices.size == poles.size
    and (every at, pole in poles { is_span_to(spans[at], pole, poles) })
    and every at, pole in poles { are_choices_on(choices[at], pole, clearances) }
}

proof fn slot_gives_sides(placement: Placement, pole: Pole, clearances: Clearances) {
  require fits(placement, pole, clearances)
  claim 0 <= slot_in(placement) <= pole.attachments.size
  claim every at in 0..pole.attachments.size {
    is_above(at, placement) == (at < slot_in(placement))
  }
}

proof fn clear_is_uncrossed(
  lines: [Line],
  before: Pole,
  on_before: Placement,
  after: Pole,
  on_after: Placement,
  clearances: Clearances,
) {
  require are_lines(lines, before, after),
    fits(on_before, before, clearances),
    fits(on_after, after, clearances)
  claim is_clear(lines, slot_in(on_before), slot_in(on_after))
    == not crosses(before, on_before, after, on_after)

  slot_gives_sides(on_before, before, clearances)
  slot_gives_sides(on_after, after, clearances)
}

// Placements that fit are sound just when their slots are a route.
proof fn route_is_sound(
  placements: [Placement],
  slots: [Int],
  spans: [Span?],
  choices: [List<Choice?>],
  poles: [Pole],
  clearances: Clearances,
) {
  require describes(spans, choices, poles, clearances),
    placements.size == poles.size,
    slots.size == poles.size
  require every at, pole in poles {
    fits(placements[at], pole, clearances) and slot_in(placements[at]) == slots[at]
  }

  claim is_route(slots, spans, choices) == is_sound(placements, poles, clearances)

  prove every at, slot in slots { is_open(choices[at], slot) } by {
    slot_gives_sides(placements[at], poles[at], clearances)
    prove are_choices_on(choices[at], poles[at], clearances)
  }

  prove every at, pole in poles {
    match spans[at] {
      none => pole.span_from is none
      some(Span { from, lines }) => pole.span_from == from
        and from < poles.size
        and is_clear(lines, slots[from], slots[at])
          == not crosses(poles[from], placements[from], pole, placements[at])
    }
  } by {
    prove is_span_to(spans[at], pole, poles)
    if spans[at] is some(Span { from, lines }) {
      clear_is_uncrossed(lines, poles[from], placements[from], pole, placements[at], clearances)
    }
  }
}

proof fn least_route_is_least(
  placements: [Placement],
  slots: [Int],
  other: [Placement],
  spans: [Span?],
  choices: [List<Choice?>],
  poles: [Pole],
  clearances: Clearances,
) {
  require describes(spans, choices, poles, clearances), is_sound(other, poles, clearances)
  require placements.size == poles.size, is_route(slots, spans, choices)
  require every at, pole in poles { is_best_at(placements[at], slots[at], pole, clearances) }
  require every route: List<Int> {
    if is_route(route, spans, choices) {
      route_moves(slots, choices) <= route_moves(route, choices)
    }
  }

  claim total_moves(placements, poles) <= total_moves(other, poles)

  other_slots = other.map(placement => slot_in(placement))
  route_is_sound(other, other_slots, spans, choices, poles, clearances)
  prove route_moves(slots, choices) <= route_moves(other_slots, choices)
  prove every at, pole in poles {
    moves_at(at, placements, poles) <= moves_on(at, slots, choices)
  } by {
    prove are_choices_on(choices[at], pole, clearances) and is_open(choices[at], slots[at])
    prove is_best_at(placements[at], slots[at], pole, clearances)
  }

  prove every at, pole in poles {
    moves_on(at, other_slots, choices) <= moves_at(at, other, poles)
  } by {
    prove are_choices_on(choices[at], pole, clearances) and is_open(choices[at], other_slots[at])
    prove fits(other[at], pole, clearances)
  }

  sum_le(
    range_list(0, poles.size),
    at => moves_at(at, placements, poles),
    at => moves_on(at, slots, choices),
  )
  sum_le(
    range_list(0, poles.size),
    at => moves_on(at, other_slots, choices),
    at => moves_at(at, other, poles),
  )
}

proof fn cheapest_is_fewest(
  moves: Int,
  placement: Placement,
  choices: [Choice?],
  pole: Pole,
  clearances: Clearances,
) {
  require is_cheapest(moves, choices), are_choices_on(choices, pole, clearances)
  require placement is :attach(_), fits(placement, pole, clearances)
  claim is_fewest_alone(moves, pole, clearances)

  prove every other: Arrangement {
    if is_valid(other, pole, clearances) { moves <= count_moves(other, pole) }
  } by {
    prove is_open(choices, slot_of(other))
    prove fits(:attach(other), pole, clearances)
  }
}
