// Lengthens the moves that are too short to drill, wherever the rules leave room for that.
import survey { Clearance, Clearances, Pole }
import ./arranging { Arrangement }
import ./layout { Placement }
import ./spans { lines_between }

// Each move of less than `shortest` inches becomes exactly that long, unless that would break a
// clearance, change the order or make a crossing. Then it stays as it is.
internal fn lengthen_moves(
  take placements: List<Placement>,
  poles: [Pole],
  clearances: Clearances,
  shortest: Clearance,
) -> List<Placement> {
  if shortest == 1 { return placements }  // No move is shorter than an inch.

  joined = find_joined(poles)
  List.filled_by(poles.size, at => match placements[at] {
    :attach(chosen) => :attach(lengthen(chosen, poles[at], joined[at], clearances, shortest))
    :replace(slot) => :replace(slot)
  })
}

// Returns, for each attachment of each pole, whether it has a line on some span.
fn find_joined(poles: [Pole]) -> List<List<Bool>> {
  var joined = poles.map(pole => List.filled(pole.attachments.size, false))
  for at, pole in poles {
    from = pole.span_from else continue
    for line in lines_between(poles[from].attachments, pole.attachments) {
      joined[from][line.from] = true
      joined[at][line.to] = true
    }
  }

  joined
}

// A move may need the room that's left by the one ahead of it. So lowerings are lengthened from the
// bottom up, and raises from the top down.
fn lengthen(
  chosen: Arrangement,
  pole: Pole,
  joined: [Bool],
  clearances: Clearances,
  shortest: Clearance,
) -> Arrangement {
  var longer = chosen
  for at, attachment in reverse pole.attachments {
    if not (0 < attachment.height - chosen.heights[at] < shortest) { continue }
    to = attachment.height - shortest
    if has_room(at, to, longer, pole, joined[at], clearances) { longer.heights[at] = to }
  }

  for at, attachment in pole.attachments {
    if not (0 < chosen.heights[at] - attachment.height < shortest) { continue }
    to = attachment.height.checked_add(shortest) else continue  // That's above any usable range.
    if has_room(at, to, longer, pole, joined[at], clearances) { longer.heights[at] = to }
  }

  longer
}

// Whether the attachment at this position could be at `height`, with the others where they are.
fn has_room(
  at: Size,
  height: Int,
  arrangement: Arrangement,
  pole: Pole,
  is_joined: Bool,
  clearances: Clearances,
) -> Bool {
  Arrangement { strand, heights } = arrangement
  pole.usable_from <= height <= pole.usable_to
    and pole.lowest_power - height >= clearances.safety_gap
    and (height - strand).abs() >= clearances.spacing
    and (at == 0 or heights[at - 1] - height >= clearances.spacing)
    and (at == heights.size - 1 or height - heights[at + 1] >= clearances.spacing)
    and (not is_joined or (height > strand) == (heights[at] > strand))
}
