// Finds the lines that run along a span, and the places where the strand crosses none of them.
pub module

import survey { Attachment }

// A line's ends are positions in the attachments of the pole that it comes from and of the next.
pub data Line { from: Size, to: Size }

// An owner's highest attachments are joined, then its second highest, and so on.
pub spec fn is_line(from: Int, to: Int, before: [Attachment], after: [Attachment]) -> Bool {
  0 <= from < before.size
    and 0 <= to < after.size
    and before[from].owner == after[to].owner
    and before[..from].count(above => above.owner == after[to].owner)
      == after[..to].count(above => above.owner == after[to].owner)
}

// Returns the lines between two poles with these attachments.
internal fn lines_between(before: [Attachment], after: [Attachment]) -> List<Line> {
  claim every line in result { is_line(line.from, line.to, before, after) }
  claim every from in 0..before.size {
    every to in 0..after.size {
      if is_line(from, to, before, after) { result.has(Line { from, to }) }
    }
  }

  var lines = List<Line>()
  for to in 0..after.size {
    if other_end(to, after, before) is some(from) { lines.push(Line { from, to }) }
  }

  lines
}

// Returns where the line of the attachment at `at` meets the other pole of a span, if it has one.
internal fn other_end(at: Int, here: [Attachment], there: [Attachment]) -> Size? {
  require 0 <= at < here.size
  claim if result is some(end) { end < there.size }
  claim every end in 0..there.size { (result == end) == is_line(end, at, there, here) }

  owner = here[at].owner
  find_owned(there, owner, here[..at].count(above => above.owner == owner))
}

// Returns the position of the owner's attachment that has `rank` more of that owner's above it.
fn find_owned(attachments: [Attachment], owner: Size, rank: Int) -> Size? {
  claim if result is some(at) { at < attachments.size }
  claim every at, attachment in attachments {
    (result == at)
      == (attachment.owner == owner
        and attachments[..at].count(above => above.owner == owner) == rank)
  }

  var passed = 0
  for at, attachment in attachments {
    if attachment.owner != owner { continue }
    if passed == rank { return at }
    passed += 1
  }

  none
}

// The strand's *slot* on a pole is the number of attachments above it. With these slots at the ends
// of a span, it stays on one side of each line.
internal spec fn is_clear(lines: [Line], from_slot: Int, to_slot: Int) -> Bool {
  every line in lines { (line.from < from_slot) == (line.to < to_slot) }
}

// Returns the start and the end of the range of slots that the strand can reach from `from_slot`.
// The range is empty if the strand starts between two lines that swap order.
internal fn clear_slots(lines: [Line], from_slot: Int, slot_count: Size) -> (Int, Int) {
  claim 0 <= result.0 and result.1 <= slot_count
  claim every slot in 0..slot_count {
    is_clear(lines, from_slot, slot) == (result.0 <= slot < result.1)
  }

  var start = 0, end: Int = slot_count
  for line in lines {
    if line.from < from_slot {
      start = max(start, line.to + 1)
    } else {
      end = min(end, line.to + 1)
    }
  }

  (start, end)
}
