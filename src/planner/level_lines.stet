// Decides which of two attachments at the same height is the upper, so that their lines don't
// cross.
part proofs/level_lines

import survey { Attachment, Pole }
import ./spans { is_line, lines_between, other_end }

// The attachment at `upper` and the next are *level*: they're the only two at their height.
fn is_level(upper: Int, attachments: [Attachment]) -> Bool {
  height = attachments.get(upper)?.height else return false
  attachments.get(upper + 1)?.height == height
    and attachments.get(upper + 2)?.height != height
    and attachments.get(upper - 1)?.height != height
}

// The poles are the same, but for the order of attachments that are at one height.
pub spec fn is_reordering(ordered: Pole, listed: Pole) -> Bool {
  ordered.number == listed.number
    and ordered.span_from == listed.span_from
    and ordered.usable_from == listed.usable_from
    and ordered.usable_to == listed.usable_to
    and ordered.lowest_power == listed.lowest_power
    and has_same_heights(ordered.attachments, listed.attachments)
    and is_permutation(ordered.attachments, listed.attachments)
}

spec fn has_same_heights(one: [Attachment], other: [Attachment]) -> Bool {
  one.size == other.size and every at, attachment in one { attachment.height == other[at].height }
}

// The attachments at `upper` and just below it are the only two at their height.
pub spec fn is_level_pair(upper: Int, attachments: [Attachment]) -> Bool {
  0 <= upper < attachments.size - 1 and every at, attachment in attachments {
    (attachment.height == attachments[upper].height) == (at == upper or at == upper + 1)
  }
}

// If the lines of the attachments at `upper` and just below it both come from the pole before, they
// have the same order there.
pub spec fn follows_span(upper: Int, before: [Attachment], after: [Attachment]) -> Bool {
  every first in 0..before.size {
    every second in 0..before.size {
      if is_line(first, upper, before, after) and is_line(second, upper + 1, before, after) {
        first < second
      }
    }
  }
}

// Two level attachments, by the positions of their pole and of the first of them.
data Pair { pole: Int, upper: Int }

// A pole that two level lines lead to and aren't level on, and whose line is on top there.
data Parting { pole: Int, top_owner: Size }

// Returns the poles with each two level attachments in the order that their lines have elsewhere.
internal fn order_level_lines(poles: [Pole]) -> List<Pole> {
  proved require every at, pole in poles { pole.span_from is not some(from) or from < at }
  claim result.size == poles.size and every at, pole in poles { is_reordering(result[at], pole) }
  claim every pole in result {
    if pole.span_from is some(from) {
      every upper in 0..pole.attachments.size {
        if is_level_pair(upper, pole.attachments) {
          follows_span(upper, result[from].attachments, pole.attachments)
        }
      }
    }
  }

  partings = find_partings(poles)
  var ordered = List<Pole>()
  for at, pole in poles {
    before = pole.span_from.map(from => ordered[from].attachments[..]) else []
    attachments = order_on_pole(pole.attachments, at, before, partings)
    ordered.push(Pole { ..pole, attachments })
  }

  ordered
}

// `before` is the attachments of the pole that the span comes from, which are in order already.
fn order_on_pole(
  take attachments: List<Attachment>,
  pole: Int,
  before: [Attachment],
  partings: Map<Pair, Parting>,
) -> List<Attachment> {
  claim has_same_heights(result, old attachments) and is_permutation(result, old attachments)
  claim every upper in 0..result.size {
    if is_level(upper, result) { follows_span(upper, before, result) }
  }

  for upper in 0..attachments.size {
    invariant has_same_heights(attachments, old attachments)
      and is_permutation(attachments, old attachments)
    invariant every done in 0..upper {
      if is_level(done, attachments) { follows_span(done, before, attachments) }
    }

    if not is_level(upper, attachments) { continue }

    // If both lines come from that pole, it's earlier than any other that they could part on, or
    // else they're level there too, and it has the order that they need.
    is_upside_down = if other_ends(upper, attachments, before) is some((first, second)) {
      first > second
    } else {
      partings.get(Pair { pole, upper }) is some(parting)
        and parting.top_owner != attachments[upper].owner
    }

    spec listed = attachments
    if is_upside_down { attachments.swap(upper, upper + 1) }
    proof pair_follows_span(upper, before, listed, attachments, is_upside_down)
  }

  attachments
}

// Follows each pair's lines to later poles, and returns the earliest where they part, if any.
fn find_partings(poles: [Pole]) -> Map<Pair, Parting> {
  var partings = Map<Pair, Parting>()
  for at, pole in reverse poles {
    from = pole.span_from else continue
    before = poles[from].attachments
    for line in lines_between(before, pole.attachments) {
      if not is_level(line.from, before) { continue }
      (first, second) = other_ends(line.from, before, pole.attachments) else continue
      upper = min(first, second)
      parting = if max(first, second) == upper + 1 and is_level(upper, pole.attachments) {
        partings.get(Pair { pole: at, upper }) else continue
      } else {
        Parting { pole: at, top_owner: pole.attachments[upper].owner }
      }

      edit earliest = partings.get_or_insert(Pair { pole: from, upper: line.from }, parting)
      if parting.pole < earliest.pole { earliest = parting }
    }
  }

  partings
}

// Returns where the lines of the attachment at `upper` and the next meet the other pole, if both
// do.
fn other_ends(upper: Int, here: [Attachment], there: [Attachment]) -> (Size, Size)? {
  if there.is_empty() { return none }  // This saves counting on a pole with no span.
  (try other_end(upper, here, there), try other_end(upper + 1, here, there))
}
