// Decides which of two attachments at the same height is the upper, so that their lines don't
// cross.
import survey { Attachment, Pole }
import ./spans { lines_between, other_end }

// The attachment at `upper` and the next are *level*: they're the only two at their height.
fn is_level(upper: Int, attachments: [Attachment]) -> Bool {
  height = attachments.get(upper)?.height else return false
  attachments.get(upper + 1)?.height == height
    and attachments.get(upper + 2)?.height != height
    and attachments.get(upper - 1)?.height != height
}

// Two level attachments, by the positions of their pole and of the first of them.
data Pair { pole: Int, upper: Int }

// A pole that two level lines lead to and aren't level on, and whose line is on top there.
data Parting { pole: Int, top_owner: Size }

// Returns the poles with each two level attachments in the order that their lines have elsewhere.
internal fn order_level_lines(poles: [Pole]) -> List<Pole> {
  partings = find_partings(poles)
  var ordered = List<Pole>()
  for at, pole in poles {
    before = pole.span_from.map(from => ordered[from].attachments[..]) else []
    attachments = order_on_pole(pole.attachments, at, before, partings)
    ordered.push(Pole { ..pole, attachments })
  }

  ordered
}

// `before` is the attachments of the pole that the span comes from, which are in order already.
fn order_on_pole(
  take attachments: List<Attachment>,
  pole: Int,
  before: [Attachment],
  partings: Map<Pair, Parting>,
) -> List<Attachment> {
  for upper in 0..attachments.size {
    if not is_level(upper, attachments) { continue }

    // If both lines come from that pole, it's earlier than any other that they could part on, or
    // else they're level there too, and it has the order that they need.
    is_upside_down = if other_ends(upper, attachments, before) is some((first, second)) {
      first > second
    } else {
      partings.get(Pair { pole, upper }) is some(parting)
        and parting.top_owner != attachments[upper].owner
    }

    if is_upside_down { attachments.swap(upper, upper + 1) }
  }

  attachments
}

// Follows each pair's lines to later poles, and returns the earliest where they part, if any.
fn find_partings(poles: [Pole]) -> Map<Pair, Parting> {
  var partings = Map<Pair, Parting>()
  for at, pole in reverse poles {
    from = pole.span_from else continue
    before = poles[from].attachments
    for line in lines_between(before, pole.attachments) {
      if not is_level(line.from, before) { continue }
      (first, second) = other_ends(line.from, before, pole.attachments) else continue
      upper = min(first, second)
      parting = if max(first, second) == upper + 1 and is_level(upper, pole.attachments) {
        partings.get(Pair { pole: at, upper }) else continue
      } else {
        Parting { pole: at, top_owner: pole.attachments[upper].owner }
      }

      edit earliest = partings.get_or_insert(Pair { pole: from, upper: line.from }, parting)
      if parting.pole < earliest.pole { earliest = parting }
    }
  }

  partings
}

// Returns where the lines of the attachment at `upper` and the next meet the other pole, if both
// do.
fn other_ends(upper: Int, here: [Attachment], there: [Attachment]) -> (Size, Size)? {
  (try other_end(upper, here, there), try other_end(upper + 1, here, there))
}
