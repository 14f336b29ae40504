// Poles for the planner's tests.
import survey { Attachment, Clearances, Pole }

pub const usual = Clearances { spacing: 12, safety_gap: 40 }

// With these limits and the usual clearances, lines may hang from 216 to 270 inches. Unless
// `owners` has one for each height, each attachment's owner is its position.
pub fn pole_with(
  heights: [Int],
  owners: [Size] = [],
  span_from: Size? = none,
  usable_from: Int = 216,
  usable_to: Int = 300,
  lowest_power: Int = 310,
) -> Pole {
  attachments = List.filled_by(heights.size, at => Attachment {
    owner: if owners.is_empty() { at } else { owners[at] },
    height: heights[at],
  })

  Pole { number: "1", span_from, usable_from, usable_to, lowest_power, attachments }
}
