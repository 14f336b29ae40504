// A survey that has been checked, as the planner and the mailing use it.
pub module

import smtp
import unicode

// Names and pole numbers go into emails and reports, where a line break could forge a row.
pub type Label = Text where is_label(it), "can't be blank or have control characters"

pub fn is_label(text: Str) -> Bool {
  claim if result { not text.has('\n') }

  not unicode.trim(text).is_empty() and not text.chars.any(char => char.is_unsafe_to_print())
}

// A height above the ground, in inches.
pub type Height = Int where it >= 0, "can't be negative"

// A least distance between two lines or two bolt holes, in inches.
pub type Clearance = Int where it >= 1, "must be at least 1"

pub data Clearances {
  spacing: Clearance,     // between any two communications lines
  safety_gap: Clearance,  // between the lowest power attachment and any communications line
}

// `owner` is a position in the survey's `attachers`.
pub data Attachment { owner: Size, height: Height }

// The usable range includes both of its ends. Attachments are listed from the top down. They're all
// below the power, since one that wasn't could only reach a safe height by passing it.
pub data Pole {
  number: Label,
  span_from: Size? = none,  // the position in the survey of the pole that the strand comes from
  usable_from: Height,
  usable_to: Height,
  lowest_power: Height,
  attachments: List<Attachment>,
} where is_top_down(attachments), attachments.all(attachment => attachment.height < lowest_power)

fn is_top_down(attachments: [Attachment]) -> Bool {
  every i in 1..attachments.size { attachments[i - 1].height >= attachments[i].height }
}

// No real figure is this small in inches, so a smaller one was probably typed in feet.
pub const least_spacing = 4
pub const least_safety_gap = 12
pub const least_height = 60

fn is_in_inches(pole: Pole) -> Bool {
  pole.usable_from >= least_height
    and pole.usable_to >= least_height
    and pole.lowest_power >= least_height
    and pole.attachments.all(attachment => attachment.height >= least_height)
}

pub data Survey {
  engineer: smtp.Mailbox,
  attachers: List<smtp.Mailbox>,
  new_attacher: Size,  // a position in `attachers`
  clearances: Clearances,
  shortest_move: Clearance,  // between an attachment's old bolt hole and its new one
  poles: List<Pole>,
}
  where new_attacher < attachers.size,
    clearances.spacing >= least_spacing,
    clearances.safety_gap >= least_safety_gap,
    poles.all(pole => is_in_inches(pole)),
    is_label(engineer.name),
    attachers.all(attacher => is_label(attacher.name)),
    every pole in poles {
      pole.attachments.all(attachment => attachment.owner < attachers.size)
    },
    every at, pole in poles { pole.span_from is not some(from) or from < at },
    // More lines than this couldn't fit in memory. It's here to prove that totals don't overflow.
    poles.sum(pole => pole.attachments.size + 1) <= 1 << 56
