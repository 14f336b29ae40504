// Proves that swapping two level attachments turns their lines over, and no others.
part of level_lines

// The pair at `upper` was swapped if its lines came in the other order, and not if they came in
// this.
proof fn pair_follows_span(
  upper: Int,
  before: [Attachment],
  listed: [Attachment],
  ordered: [Attachment],
  is_swapped: Bool,
) {
  require is_level(upper, listed) and has_same_heights(ordered, listed)
  require if is_swapped { is_swap(upper, listed, ordered) } else { ordered == listed }
  require every first in 0..before.size {
    every second in 0..before.size {
      if is_line(first, upper, before, listed) and is_line(second, upper + 1, before, listed) {
        is_swapped == (first > second)
      }
    }
  }

  require every done in 0..upper {
    if is_level(done, listed) { follows_span(done, before, listed) }
  }

  claim every done in 0..=upper {
    if is_level(done, ordered) { follows_span(done, before, ordered) }
  }

  if not is_swapped {
    prove follows_span(upper, before, listed)
    return
  }

  prove follows_span(upper, before, ordered) by {
    if listed[upper].owner == listed[upper + 1].owner {
      own_lines_follow_span(upper, before, ordered)
    } else {
      swap_turns_lines_over(upper, before, listed, ordered)
    }
  }

  prove every done in 0..upper {
    if is_level(done, ordered) { follows_span(done, before, ordered) }
  } by {
    if is_level(done, ordered) {
      prove done + 1 < upper and is_level(done, listed)
      swap_leaves_lines_above(done, upper, before, listed, ordered)
    }
  }
}

// An owner's own lines never swap, since they're paired from the top down.
proof fn own_lines_follow_span(upper: Int, before: [Attachment], after: [Attachment]) {
  require 0 <= upper < after.size - 1 and after[upper].owner == after[upper + 1].owner
  claim follows_span(upper, before, after)

  spec owner = after[upper].owner
  prove after[..upper + 1].count(above => above.owner == owner)
    == after[..upper].count(above => above.owner == owner) + 1
  prove every first in 0..before.size {
    every second in 0..=first {
      before[..second].count(above => above.owner == owner)
        <= before[..first].count(above => above.owner == owner)
    }
  }
}

spec fn is_swap(upper: Int, listed: [Attachment], swapped: [Attachment]) -> Bool {
  0 <= upper < listed.size - 1
    and swapped.size == listed.size
    and swapped[..upper] == listed[..upper]
    and swapped[upper] == listed[upper + 1]
    and swapped[upper + 1] == listed[upper]
}

proof fn swap_turns_lines_over(
  upper: Int,
  before: [Attachment],
  listed: [Attachment],
  swapped: [Attachment],
) {
  require is_swap(upper, listed, swapped) and listed[upper].owner != listed[upper + 1].owner
  claim every from in 0..before.size {
    is_line(from, upper, before, swapped) == is_line(from, upper + 1, before, listed)
      and is_line(from, upper + 1, before, swapped) == is_line(from, upper, before, listed)
  }

  prove swapped[..upper + 1] == listed[..upper] + [listed[upper + 1]]
  prove listed[..upper + 1] == listed[..upper] + [listed[upper]]
}

proof fn swap_leaves_lines_above(
  done: Int,
  upper: Int,
  before: [Attachment],
  listed: [Attachment],
  swapped: [Attachment],
) {
  require is_swap(upper, listed, swapped) and 0 <= done < upper - 1
  require follows_span(done, before, listed)
  claim follows_span(done, before, swapped)

  prove swapped[..done] == listed[..done] and swapped[..done + 1] == listed[..done + 1]
  prove swapped[done] == listed[done] and swapped[done + 1] == listed[done + 1]
  prove every from in 0..before.size {
    is_line(from, done, before, swapped) == is_line(from, done, before, listed)
      and is_line(from, done + 1, before, swapped) == is_line(from, done + 1, before, listed)
  }
}
