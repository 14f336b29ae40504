// Each letter is the owner of one attachment, from the top down.
fn lines_of(before: Str, after: Str) -> List<Line> {
  lines_between(owned_by(before), owned_by(after))
}

fn owned_by(owners: Str) -> List<Attachment> {
  List.filled_by(owners.size, at => Attachment { owner: owners[at], height: 300 - at })
}

test "an owner has a line just if it's on both poles" {
  expect lines_of("ab", "cbd") == [Line { from: 1, to: 1 }]
  expect lines_of("ab", "ba") == [Line { from: 1, to: 0 }, Line { from: 0, to: 1 }]
  expect lines_of("ab", "").is_empty()
  expect lines_of("", "ab").is_empty()
}

test "an owner's attachments are paired from the top down, and the rest have no line" {
  expect lines_of("abaa", "aa") == [Line { from: 0, to: 0 }, Line { from: 2, to: 1 }]
  expect lines_of("ba", "aaa") == [Line { from: 1, to: 0 }]
}

test "the strand may pass an attachment that has no line, and no other" {
  lines = lines_of("ab", "acb")
  expect clear_slots(lines, 0, 4) == (0, 1)
  expect clear_slots(lines, 1, 4) == (1, 3)
  expect clear_slots(lines, 2, 4) == (3, 4)
}

test "the strand can't run between two lines that swap order" {
  (start, end) = clear_slots(lines_of("ab", "ba"), 1, 3)
  expect start >= end
}
