// Chooses the strand's slot on every pole at once, with the poles' geometry taken out. Each span is
// from an earlier pole, so a route is a tree, and one pass back and one forward solve it exactly.
part proofs/slots

import ./depths { Cost, is_cost_within }
import ./spans { Line, clear_slots, is_clear }

// `from` is the position of the pole that the strand comes from.
internal data Span { from: Size, lines: List<Line> }

// What it costs to put the strand in one slot, and the `height` that breaks a tie.
internal data Choice { cost: Cost, height: Int }

internal spec fn is_forest(spans: [Span?]) -> Bool {
  every pole, span in spans {
    if span is some(Span { from, .. }) { from < pole }
  }
}

internal spec fn is_open(choices: [Choice?], slot: Int) -> Bool {
  0 <= slot < choices.size and choices[slot] is not none
}

internal spec fn moves_for(choices: [Choice?], slot: Int) -> Int {
  if 0 <= slot < choices.size and choices[slot] is some(choice) { choice.cost.moves } else { 0 }
}

internal spec fn are_within(choices: [Choice?], count: Int) -> Bool {
  every each in choices {
    if each is some(choice) { is_cost_within(choice.cost, count) }
  }
}

// Each pole has one of its slots, and the strand crosses none of the lines.
internal spec fn is_route(slots: [Int], spans: [Span?], choices: [List<Choice?>]) -> Bool {
  slots.size == spans.size
    and choices.size == spans.size
    and (every pole, slot in slots { is_open(choices[pole], slot) })
    and every pole, span in spans {
      if span is some(Span { from, lines }) {
        from < pole and is_clear(lines, slots[from], slots[pole])
      }
    }
}

internal spec fn route_moves(slots: [Int], choices: [List<Choice?>]) -> Int {
  range_list(0, choices.size).sum(pole => moves_on(pole, slots, choices))
}

internal spec fn moves_on(pole: Int, slots: [Int], choices: [List<Choice?>]) -> Int {
  if 0 <= pole < choices.size and pole < slots.size {
    moves_for(choices[pole], slots[pole])
  } else {
    0
  }
}

// Returns a slot for each pole, so that no line is crossed and the total cost is the least. A tie
// goes to the greater height on the first pole that differs, and then to the smaller slot.
// `spans` has the span that leads to each pole, and `choices` has a choice for each of its slots.
internal fn choose_slots(spans: [Span?], take choices: List<List<Choice?>>) -> List<Int> {
  proved require choices.size == spans.size and is_forest(spans)
  proved require every on_pole in choices {
    is_open(on_pole, 0) and are_within(on_pole, on_pole.size)
  }

  proved require choices.sum(on_pole => on_pole.size) <= 1 << 56
  claim is_route(result, spans, old choices)
  claim every other: List<Int> {
    if is_route(other, spans, old choices) {
      route_moves(result, old choices) <= route_moves(other, old choices)
    }
  }

  spec own = choices

  // How many lines each pole's costs cover, which is what keeps them from overflowing.
  spec var counts = choices.map(on_pole => Int(on_pole.size))

  // Each choice comes to include the least cost of all the poles beyond it. It becomes none if the
  // strand can't go on from there without a crossing.
  for pole in reverse 0..spans.size {
    invariant is_folded(choices, own, spans, pole)
    invariant counts.size == spans.size and counts[..pole].sum() <= 1 << 56
    invariant every at, count in counts { count >= 0 and are_within(choices[at], count) }

    spec before = choices
    if spans[pole] is some(span) {
      proof counts_add_up(counts, span.from, pole)
      choices[span.from] = with_branch(choices[span.from], span.lines, choices[pole])
      prove are_within(choices[span.from], counts[span.from] + counts[pole])
      spec counts = counts.with_item_at(span.from, counts[span.from] + counts[pole])
    }

    proof folding_goes_on(choices, before, own, spans, pole)
  }

  var slots = List<Int>()
  for pole, span in spans {
    invariant slots.size == pole
    invariant every earlier in 0..pole { goes_best(earlier, slots, spans, choices) }

    best = match span {
      none => best_slot(choices[pole], [], 0)
      some(Span { from, lines }) => best_slot(choices[pole], lines, slots[from])
    }

    slots.push((best else panic("a choice that's left has a way on")).0)
  }

  proof best_is_route(slots, choices, own, spans)
  prove every other: List<Int> {
    if is_route(other, spans, own) { route_moves(slots, own) <= route_moves(other, own) }
  } by {
    best_is_least(slots, other, choices, own, spans)
  }

  slots
}

// Adds to each of a pole's choices the least cost of going on along one span, to the `next` pole.
fn with_branch(choices: [Choice?], lines: [Line], next: [Choice?]) -> List<Choice?> {
  proved require are_within(choices, 1 << 56) and are_within(next, 1 << 56)
  claim has_branch(result, choices, lines, next)
  claim every here: Size {
    every beyond: Size {
      if are_within(choices, here) and are_within(next, beyond) {
        are_within(result, here + beyond)
      }
    }
  }

  List.filled_by(choices.size, slot => {
    choice = try choices[slot]
    (_, onward) = try best_slot(next, lines, slot)
    Choice { ..choice, cost: choice.cost.add(onward.cost) }
  })
}

// Returns the best slot that the strand can reach along these lines from `from_slot`, and its
// choice.
internal fn best_slot(choices: [Choice?], lines: [Line], from_slot: Int) -> (Int, Choice)? {
  claim match result {
    some((slot, choice)) => is_best(slot, choices, lines, from_slot) and choices[slot] == choice
    none => not can_go_on(choices, lines, from_slot)
  }

  (start, end) = clear_slots(lines, from_slot, choices.size)
  var best: (Int, Choice)? = none
  for slot in start..end {
    invariant match best {
      some((leader, choice)) => start <= leader < slot
        and choices[leader] == choice
        and every tried in start..slot {
          if is_open(choices, tried) { choice.cost.moves <= moves_for(choices, tried) }
        }
      none => every tried in start..slot { not is_open(choices, tried) }
    }

    choice = choices[slot] else continue
    if best is not some((_, leader)) or choice.beats(leader) { best = (slot, choice) }
  }

  best
}

// A smaller slot doesn't always have a higher strand, since crowded lines may be lifted over it.
fn Choice.beats(self, other: Choice) -> Bool {
  @cost < other.cost or (@cost == other.cost and @height > other.height)
}
