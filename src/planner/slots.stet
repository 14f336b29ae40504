// Chooses the strand's slot on every pole at once, with the poles' geometry taken out. Each span is
// from an earlier pole, so a route is a tree, and one pass back and one forward solve it exactly.
import ./levels { Cost }
import ./spans { Line, clear_slots, is_clear }

// `from` is the position of the pole that the strand comes from.
internal data Span { from: Size, lines: List<Line> }

// What it costs to put the strand in one slot, and the `height` that breaks a tie.
internal data Choice { cost: Cost, height: Int }

// Returns a slot for each pole, so that no line is crossed and the total cost is the least. A tie
// goes to the greater height on the first pole that differs, and then to the smaller slot.
// `spans` has the span that leads to each pole, and `choices` has a choice for each of its slots.
internal fn choose_slots(spans: [Span?], take choices: List<List<Choice?>>) -> List<Int> {
  // Each choice comes to include the least cost of all the poles beyond it. It becomes none if the
  // strand can't go on from there without a crossing.
  for pole in reverse 0..spans.size {
    if spans[pole] is some(span) {
      choices[span.from] = with_branch(choices[span.from], span.lines, choices[pole])
    }
  }

  var slots = List<Int>()
  for pole, span in spans {
    best = match span {
      none => best_slot(choices[pole], [], 0)
      some(Span { from, lines }) => best_slot(choices[pole], lines, slots[from])
    }

    slots.push((best else panic("a choice that's left has a way on")).0)
  }

  slots
}

// Adds to each of a pole's choices the least cost of going on along one span, to the `next` pole.
fn with_branch(choices: [Choice?], lines: [Line], next: [Choice?]) -> List<Choice?> {
  List.filled_by(choices.size, slot => {
    choice = try choices[slot]
    (_, onward) = try best_slot(next, lines, slot)
    Choice { ..choice, cost: choice.cost.add(onward.cost) }
  })
}

// Returns the best slot that the strand can reach along these lines from `from_slot`, and its
// choice.
internal fn best_slot(choices: [Choice?], lines: [Line], from_slot: Int) -> (Int, Choice)? {
  (start, end) = clear_slots(lines, from_slot, choices.size)
  var best: (Int, Choice)? = none
  for slot in start..end {
    choice = choices[slot] else continue
    if best is not some((_, leader)) or choice.beats(leader) { best = (slot, choice) }
  }

  best
}

// A smaller slot doesn't always have a higher strand, since crowded lines may be lifted over it.
fn Choice.beats(self, other: Choice) -> Bool {
  @cost < other.cost or (@cost == other.cost and @height > other.height)
}
