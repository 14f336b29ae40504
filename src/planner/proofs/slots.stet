// Why taking the best slot on each pole in turn gives a route with the fewest moves, once each
// pole's choices include the poles beyond it.
part of slots

spec fn can_reach(slot: Int, choices: [Choice?], lines: [Line], from_slot: Int) -> Bool {
  is_open(choices, slot) and is_clear(lines, from_slot, slot)
}

spec fn can_go_on(choices: [Choice?], lines: [Line], from_slot: Int) -> Bool {
  any slot in 0..choices.size { can_reach(slot, choices, lines, from_slot) }
}

spec fn is_best(slot: Int, choices: [Choice?], lines: [Line], from_slot: Int) -> Bool {
  can_reach(slot, choices, lines, from_slot) and every other in 0..choices.size {
    if can_reach(other, choices, lines, from_slot) {
      moves_for(choices, slot) <= moves_for(choices, other)
    }
  }
}

// Each choice has gained the fewest moves of going on to `next`, or is closed if there's no way on.
spec fn has_branch(after: [Choice?], before: [Choice?], lines: [Line], next: [Choice?]) -> Bool {
  after.size == before.size
    and every slot in 0..before.size { gains_branch(slot, after, before, lines, next) }
}

spec fn gains_branch(
  slot: Int,
  after: [Choice?],
  before: [Choice?],
  lines: [Line],
  next: [Choice?],
) -> Bool {
  if not is_open(after, slot) {
    return not is_open(before, slot) or not can_go_on(next, lines, slot)
  }

  is_open(before, slot) and any to in 0..next.size {
    is_best(to, next, lines, slot)
      and moves_for(after, slot) == moves_for(before, slot) + moves_for(next, to)
  }
}

// The pole has the best slot that the strand can reach from the pole before it, if there is one.
spec fn goes_best(pole: Int, slots: [Int], spans: [Span?], choices: [List<Choice?>]) -> Bool {
  0 <= pole < slots.size and pole < spans.size and pole < choices.size and match spans[pole] {
    none => is_best(slots[pole], choices[pole], [], 0)
    some(Span { from, lines }) =>
      from < pole and is_best(slots[pole], choices[pole], lines, slots[from])
  }
}

// From `first` on, each pole that has a span has been folded into the pole before it. These are the
// moves of the others.
spec fn unfolded_moves(slots: [Int], spans: [Span?], choices: [List<Choice?>], first: Int) -> Int {
  range_list(0, choices.size).sum(pole => unfolded_on(pole, slots, spans, choices, first))
}

spec fn unfolded_on(
  pole: Int,
  slots: [Int],
  spans: [Span?],
  choices: [List<Choice?>],
  first: Int,
) -> Int {
  if first <= pole and spans.get(pole) is some(some(_)) {
    0
  } else {
    moves_on(pole, slots, choices)
  }
}

// Folding doesn't close a route's choices or add to its moves. It takes none away either, if the
// route has the best slot on each folded pole.
spec fn keeps_route(
  slots: [Int],
  choices: [List<Choice?>],
  own: [List<Choice?>],
  spans: [Span?],
  first: Int,
) -> Bool {
  moves = unfolded_moves(slots, spans, choices, first)
  is_route(slots, spans, choices)
    and moves <= route_moves(slots, own)
    and if every pole in first..spans.size { goes_best(pole, slots, spans, choices) } {
      moves == route_moves(slots, own)
    }
}

// Folding only closes choices, and never the one that's above all the lines.
spec fn is_narrowed(choices: [List<Choice?>], own: [List<Choice?>]) -> Bool {
  choices.size == own.size and every pole, on_pole in choices {
    on_pole.size == own[pole].size and is_open(on_pole, 0) and every slot in 0..on_pole.size {
      if is_open(on_pole, slot) { is_open(own[pole], slot) }
    }
  }
}

spec fn leads_to(pole: Int, choices: [List<Choice?>], spans: [Span?]) -> Bool {
  0 <= pole < spans.size
    and pole < choices.size
    and if spans[pole] is some(Span { from, lines }) {
      from < pole and every slot in 0..choices[from].size {
        if is_open(choices[from], slot) { can_go_on(choices[pole], lines, slot) }
      }
    }
}

spec fn is_folded(
  choices: [List<Choice?>],
  own: [List<Choice?>],
  spans: [Span?],
  first: Int,
) -> Bool {
  own.size == spans.size
    and is_narrowed(choices, own)
    and (every pole in first..spans.size { leads_to(pole, choices, spans) })
    and every slots: List<Int> {
      if is_route(slots, spans, own) { keeps_route(slots, choices, own, spans, first) }
    }
}

// `after` is `before` with this one pole folded.
spec fn folds(pole: Int, after: [List<Choice?>], before: [List<Choice?>], spans: [Span?]) -> Bool {
  0 <= pole < spans.size
    and before.size == spans.size
    and after.size == spans.size
    and match spans[pole] {
      none => after == before
      some(Span { from, lines }) => from < pole
        and has_branch(after[from], before[from], lines, before[pole])
        and every other in 0..spans.size { other == from or after[other] == before[other] }
    }
}

proof fn folding_goes_on(
  after: [List<Choice?>],
  before: [List<Choice?>],
  own: [List<Choice?>],
  spans: [Span?],
  pole: Int,
) {
  require folds(pole, after, before, spans), is_folded(before, own, spans, pole + 1)
  claim is_folded(after, own, spans, pole)

  if spans[pole] is some(Span { from, lines }) {
    prove can_reach(0, before[pole], lines, 0)
    prove gains_branch(0, after[from], before[from], lines, before[pole])
    prove every slot in 0..after[from].size {
      if is_open(after[from], slot) {
        is_open(before[from], slot) and can_go_on(before[pole], lines, slot)
      }
    } by {
      prove gains_branch(slot, after[from], before[from], lines, before[pole])
    }
  }

  prove is_narrowed(after, own)
  prove every later in pole + 1..spans.size { leads_to(later, after, spans) } by {
    prove leads_to(later, before, spans)
  }

  prove leads_to(pole, after, spans)
  prove every slots: List<Int> {
    if is_route(slots, spans, own) { keeps_route(slots, after, own, spans, pole) }
  } by {
    folding_keeps_route(slots, after, before, own, spans, pole)
  }
}

proof fn folding_keeps_route(
  slots: [Int],
  after: [List<Choice?>],
  before: [List<Choice?>],
  own: [List<Choice?>],
  spans: [Span?],
  pole: Int,
) {
  require folds(pole, after, before, spans), keeps_route(slots, before, own, spans, pole + 1)
  claim keeps_route(slots, after, own, spans, pole)

  poles = range_list(0, spans.size)
  prove every later in pole..spans.size {
    goes_best(later, slots, spans, after) == goes_best(later, slots, spans, before)
  }

  if spans[pole] is some(Span { from, lines }) {
    sum_differs_at(
      poles,
      pole,
      at => unfolded_on(at, slots, spans, before, pole + 1),
      at => unfolded_on(at, slots, spans, before, pole),
    )
    sum_differs_at(
      poles,
      from,
      at => unfolded_on(at, slots, spans, before, pole),
      at => unfolded_on(at, slots, spans, after, pole),
    )
    prove can_reach(slots[pole], before[pole], lines, slots[from])
    prove gains_branch(slots[from], after[from], before[from], lines, before[pole])
    prove is_route(slots, spans, after)
    gain = moves_for(after[from], slots[from]) - moves_for(before[from], slots[from])
    prove unfolded_moves(slots, spans, after, pole)
      == unfolded_moves(slots, spans, before, pole + 1)
        + gain
        - moves_for(before[pole], slots[pole])
    prove gain <= moves_for(before[pole], slots[pole])
    prove if goes_best(pole, slots, spans, before) { gain == moves_for(before[pole], slots[pole]) }
  } else {
    sum_same(
      poles,
      at => unfolded_on(at, slots, spans, before, pole + 1),
      at => unfolded_on(at, slots, spans, after, pole),
    )
  }
}

proof fn best_is_route(
  slots: [Int],
  choices: [List<Choice?>],
  own: [List<Choice?>],
  spans: [Span?],
) {
  require slots.size == spans.size, own.size == spans.size, is_narrowed(choices, own)
  require every pole in 0..spans.size { goes_best(pole, slots, spans, choices) }
  claim is_route(slots, spans, own)

  prove every pole, slot in slots { is_open(own[pole], slot) } by {
    prove goes_best(pole, slots, spans, choices)
  }
}

// Only the first pole of each route is left unfolded, and `slots` has the best slot on each of
// those.
proof fn best_is_least(
  slots: [Int],
  other: [Int],
  choices: [List<Choice?>],
  own: [List<Choice?>],
  spans: [Span?],
) {
  require keeps_route(slots, choices, own, spans, 0), keeps_route(other, choices, own, spans, 0)
  require every pole in 0..spans.size { goes_best(pole, slots, spans, choices) }
  claim route_moves(slots, own) <= route_moves(other, own)

  prove every pole in 0..spans.size {
    unfolded_on(pole, slots, spans, choices, 0) <= unfolded_on(pole, other, spans, choices, 0)
  } by {
    prove goes_best(pole, slots, spans, choices)
    prove can_reach(other[pole], choices[pole], [], 0)
  }

  sum_le(
    range_list(0, spans.size),
    pole => unfolded_on(pole, slots, spans, choices, 0),
    pole => unfolded_on(pole, other, spans, choices, 0),
  )
}

proof fn counts_add_up(counts: [Int], from: Int, pole: Int) {
  require 0 <= from < pole < counts.size, every count in counts { count >= 0 }
  claim counts[from] + counts[pole] <= counts[..pole + 1].sum()
  claim counts.with_item_at(from, counts[from] + counts[pole])[..pole].sum()
    == counts[..pole + 1].sum()
}
