// Lengthens the moves that are too short to drill, wherever the rules leave room for that.
part proofs/lengthening

import survey { Clearance, Clearances, Pole }
import ./arranging { Arrangement, is_valid }
import ./layout { Placement, is_above, is_sound, total_moves }
import ./spans { Line, is_line, lines_between }

// A move of less than `shortest` becomes that long, in the same direction.
spec fn drillable(from: Int, to: Int, shortest: Int) -> Int {
  if from < to < from + shortest { return from + shortest }
  if from - shortest < to < from { return from - shortest }
  to
}

// The strand is where it was, and each attachment is at its planned height or its drillable one.
spec fn is_lengthening(
  longer: Arrangement,
  planned: Arrangement,
  pole: Pole,
  shortest: Int,
) -> Bool {
  longer.strand == planned.strand
    and longer.heights.size == pole.attachments.size
    and planned.heights.size == pole.attachments.size
    and every at, height in longer.heights {
      height == planned.heights[at]
        or height == drillable(pole.attachments[at].height, planned.heights[at], shortest)
    }
}

// The same attachments move, each in the same direction.
spec fn moves_alike(one: Arrangement, other: Arrangement, pole: Pole) -> Bool {
  one.heights.size == pole.attachments.size
    and other.heights.size == pole.attachments.size
    and every at, attachment in pole.attachments {
      (one.heights[at] > attachment.height) == (other.heights[at] > attachment.height)
        and (one.heights[at] < attachment.height) == (other.heights[at] < attachment.height)
    }
}

// This attachment of this pole is at one end of a line, on a span to the pole or from it.
spec fn is_joined(at: Int, pole: Int, poles: [Pole]) -> Bool {
  any next in 0..poles.size { is_end_on(next, at, pole, poles) }
}

// The same, on just the span that leads to the pole at `next`.
spec fn is_end_on(next: Int, at: Int, pole: Int, poles: [Pole]) -> Bool {
  0 <= next < poles.size
    and poles[next].span_from is some(from)
    and from < poles.size
    and any start in 0..poles[from].attachments.size {
      any end in 0..poles[next].attachments.size {
        is_line(start, end, poles[from].attachments, poles[next].attachments)
          and ((pole == from and at == start) or (pole == next and at == end))
      }
    }
}

// The arrangement keeps the pole's rules, and each joined attachment its side of the strand.
spec fn is_safe_change(
  changed: Arrangement,
  planned: Arrangement,
  pole: Pole,
  joined: [Bool],
  clearances: Clearances,
) -> Bool {
  is_valid(changed, pole, clearances) and every at, has_line in joined {
    if has_line {
      is_above(at, :attach(changed)) == is_above(at, :attach(planned))
    }
  }
}

// No move that's still short could be lengthened safely, either alone or together with others.
spec fn is_longest(
  longer: Arrangement,
  planned: Arrangement,
  pole: Pole,
  joined: [Bool],
  clearances: Clearances,
  shortest: Int,
) -> Bool {
  every other: Arrangement {
    if is_lengthening(other, longer, pole, shortest)
        and is_safe_change(other, planned, pole, joined, clearances) {
      every at, height in longer.heights { other.heights[at] == height }
    }
  }
}

// Each move of less than `shortest` inches becomes exactly that long, unless that would break a
// clearance, change the order or make a crossing. Then it stays as it is.
internal fn lengthen_moves(
  take placements: List<Placement>,
  poles: [Pole],
  clearances: Clearances,
  shortest: Clearance,
) -> List<Placement> {
  proved require is_sound(placements, poles, clearances)
  spec planned = old placements
  claim if shortest == 1 { result == planned }

  // Every clearance still holds, no line is crossed, and there are as many moves.
  claim is_sound(result, poles, clearances)
  claim total_moves(result, poles) == total_moves(planned, poles)

  // Only short moves change, and each of them does if it has room.
  claim every at, pole in poles {
    match planned[at] {
      :replace(_) => result[at] == planned[at]
      :attach(chosen) => result[at] is :attach(longer)
        and is_lengthening(longer, chosen, pole, shortest)
        and moves_alike(longer, chosen, pole)
        and is_longest(longer, chosen, pole, find_joined(poles)[at], clearances, shortest)
    }
  }

  if shortest == 1 { return placements }  // No move is shorter than an inch.

  joined = find_joined(poles)
  List.filled_by(poles.size, at => match placements[at] {
    :attach(chosen) => :attach(lengthen(chosen, poles[at], joined[at], clearances, shortest))
    :replace(slot) => :replace(slot)
  })
}

// Returns, for each attachment of each pole, whether it has a line on some span.
fn find_joined(poles: [Pole]) -> List<List<Bool>> {
  proved require every at, pole in poles { pole.span_from is not some(from) or from < at }
  claim result.size == poles.size
  claim every pole, row in result {
    row.size == poles[pole].attachments.size
      and every at, has_line in row { has_line == is_joined(at, pole, poles) }
  }

  var joined = poles.map(pole => List.filled(pole.attachments.size, false))
  for at, pole in poles {
    invariant has_rows(joined, poles)
    invariant every each, row in joined {
      every end, has_line in row {
        has_line == any next in 0..at { is_end_on(next, end, each, poles) }
      }
    }

    from = pole.span_from else continue
    lines = lines_between(poles[from].attachments, pole.attachments)
    spec earlier = joined
    for done, line in lines {
      invariant has_rows(joined, poles)
      invariant every each, row in joined {
        every end, has_line in row {
          has_line == (earlier[each][end] or is_end_of(lines[..done], end, each, from, at))
        }
      }

      joined[from][line.from] = true
      joined[at][line.to] = true
    }

    prove every each, row in joined {
      every end, _ in row {
        is_end_of(lines, end, each, from, at) == is_end_on(at, end, each, poles)
      }
    }
  }

  joined
}

// A move may need the room that's left by the one ahead of it. So lowerings are lengthened from the
// bottom up, and raises from the top down.
fn lengthen(
  chosen: Arrangement,
  pole: Pole,
  joined: [Bool],
  clearances: Clearances,
  shortest: Clearance,
) -> Arrangement {
  proved require is_valid(chosen, pole, clearances) and joined.size == pole.attachments.size
  claim is_lengthening(result, chosen, pole, shortest)
  claim is_safe_change(result, chosen, pole, joined, clearances)
  claim is_longest(result, chosen, pole, joined, clearances, shortest)

  var longer = chosen
  for at, attachment in reverse pole.attachments {
    invariant is_lengthening(longer, chosen, pole, shortest)
    invariant is_safe_change(longer, chosen, pole, joined, clearances)
    invariant every i, height in longer.heights {
      height <= chosen.heights[i] and (i >= at or height == chosen.heights[i])
    }

    // No safe lengthening takes the attachments that are done any lower.
    invariant every other: Arrangement {
      if is_lengthening(other, chosen, pole, shortest)
          and is_safe_change(other, chosen, pole, joined, clearances) {
        every i in at..longer.heights.size { longer.heights[i] <= other.heights[i] }
      }
    }

    if not (0 < attachment.height - chosen.heights[at] < shortest) { continue }
    to = attachment.height - shortest
    if has_room(at, to, longer, pole, joined[at], clearances) { longer.heights[at] = to }
  }

  spec lowered = longer
  for at, attachment in pole.attachments {
    invariant is_lengthening(longer, chosen, pole, shortest)
    invariant is_safe_change(longer, chosen, pole, joined, clearances)
    invariant every i, height in longer.heights {
      height == lowered.heights[i] or (i < at and chosen.heights[i] > pole.attachments[i].height)
    }

    // No safe lengthening that keeps those lowerings takes the ones that are done any higher.
    invariant every other: Arrangement {
      if is_lengthening(other, lowered, pole, shortest)
          and is_safe_change(other, chosen, pole, joined, clearances) {
        every i in 0..at { other.heights[i] <= longer.heights[i] }
      }
    }

    if not (0 < chosen.heights[at] - attachment.height < shortest) { continue }
    to = attachment.height.checked_add(shortest) else continue  // That's above any usable range.
    if has_room(at, to, longer, pole, joined[at], clearances) { longer.heights[at] = to }
  }

  prove every other: Arrangement {
    if is_lengthening(other, longer, pole, shortest) {
      is_lengthening(other, lowered, pole, shortest)
        and is_lengthening(other, chosen, pole, shortest)
    }
  }

  longer
}

// Whether the attachment at this position could be at `height`, with the others where they are.
fn has_room(
  at: Size,
  height: Int,
  arrangement: Arrangement,
  pole: Pole,
  has_line: Bool,
  clearances: Clearances,
) -> Bool {
  Arrangement { strand, heights } = arrangement
  pole.usable_from <= height <= pole.usable_to
    and pole.lowest_power - height >= clearances.safety_gap
    and (height - strand).abs() >= clearances.spacing
    and (at == 0 or heights[at - 1] - height >= clearances.spacing)
    and (at == heights.size - 1 or height - heights[at + 1] >= clearances.spacing)
    and (not has_line or (height > strand) == (heights[at] > strand))
}
