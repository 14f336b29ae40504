// Why a span with no crossing keeps each owner on its side of the strand.
part of planning

// An owner's highest attachments on the two poles are always joined.
proof fn uncrossed_keeps_sides(
  before: Pole,
  on_before: Placement,
  after: Pole,
  on_after: Placement,
) {
  require not crosses(before, on_before, after, on_after)
  claim keeps_sides(before, on_before, after, on_after)

  prove every owner: Size {
    if before.attachments.find_where(attachment => attachment.owner == owner) is some(from)
        and after.attachments.find_where(attachment => attachment.owner == owner) is some(to) {
      is_line(from, to, before.attachments, after.attachments)
    }
  }
}
