// Reads a survey from JSON, and refuses one that could lead to a wrong plan or a misdirected email.
pub module

import json { Json }
import scan
import smtp
import unicode
import ./survey {
  Attachment, Clearance, Clearances, Height, Label, Pole, Survey, least_height, least_safety_gap,
  least_spacing,
}

// `message` says what's wrong and where, for the engineer.
pub data InvalidSurvey { message: Text }

data SurveyFile is Json {
  engineer: ContactEntry,
  attachers: List<ContactEntry>,
  new_attacher: Label,
  spacing: Clearance = 12,
  shortest_move: Clearance = 1,
  safety_gap: Clearance = 40,
  poles: List<PoleEntry>,
}

data ContactEntry is Json { name: Label, email: Text }
data AttachmentEntry is Json { owner: Label, height: Height }

data PoleEntry is Json {
  number: Label,
  span_from: Text? = none,
  usable_from: Height,
  usable_to: Height,
  lowest_power: Height,
  attachments: List<AttachmentEntry>,
}

pub fn read_survey(text: Str) -> Survey fails InvalidSurvey {
  // Reading is strict, so that a misspelled "safety_gap" isn't replaced by the default.
  file = json.decode_strict<SurveyFile>(text) catch e { fail invalid_json(text, e) }
  to_survey(file)
}

fn to_survey(file: SurveyFile) -> Survey {
  // The planner gets the file's clearances, and each of its poles as it was measured.
  claim if succeeds {
    result.clearances.spacing == file.spacing and result.clearances.safety_gap == file.safety_gap
  }

  claim if succeeds { result.shortest_move == file.shortest_move }

  claim if succeeds {
    result.poles.size == file.poles.size
      and every at, entry in file.poles { is_as_measured(result.poles[at], entry) }
  }

  // A pole has a span just if the file gives it one, and it's from the pole that the file names.
  claim if succeeds {
    every at, entry in file.poles { has_span_of(result.poles[at], entry, file.poles) }
  }

  // Each attachment belongs to the attacher that the file names for it.
  claim if succeeds {
    every at, entry in file.poles {
      every listed in entry.attachments {
        any attachment in result.poles[at].attachments {
          attachment.height == listed.height
            and unicode.name_key(file.attachers[attachment.owner].name)
              == unicode.name_key(listed.owner)
        }
      }
    }
  }

  // Each attacher has its own name and address, and the new one is the one that the file names.
  claim if succeeds {
    result.attachers.size == file.attachers.size and every at, entry in file.attachers {
      result.attachers[at].name == entry.name
        and smtp.Address.parse(entry.email) == result.attachers[at].address
    }
  }

  claim if succeeds {
    unicode.name_key(file.attachers[result.new_attacher].name)
      == unicode.name_key(file.new_attacher)
  }

  directory = Directory.of(file.attachers)
  var poles = List<Pole>(), earlier = Map<Text, Size>()
  for at, entry in file.poles {
    invariant poles.size == at
    invariant every key, position in earlier {
      position < at and unicode.name_key(file.poles[position].number) == key
    }

    invariant every i in 0..at { has_span_of(poles[i], file.poles[i], file.poles) }

    key = unicode.name_key(entry.number)
    if earlier.has(key) {
      fail InvalidSurvey { message: "pole {entry.number} is listed twice" }
    }

    poles.push(entry.to_pole(entry.find_span_from(earlier), file.attachers, directory))
    earlier[key] = at
  }

  var attachers = List<smtp.Mailbox>()
  for entry in file.attachers { attachers.push(entry.to_mailbox()) }
  engineer = file.engineer.to_mailbox()
  new_attacher = directory.find(file.new_attacher, "new_attacher")

  // This comes last, since any other mistake is reported first.
  file.check_inches()
  Survey {
    engineer,
    attachers,
    new_attacher,
    clearances: Clearances { spacing: file.spacing, safety_gap: file.safety_gap },
    shortest_move: file.shortest_move,
    poles,
  }
}

// The pole has the entry's number and limits, and an attachment at each of its heights.
spec fn is_as_measured(pole: Pole, entry: PoleEntry) -> Bool {
  pole.number == entry.number
    and pole.usable_from == entry.usable_from
    and pole.usable_to == entry.usable_to
    and pole.lowest_power == entry.lowest_power
    and is_permutation(
      pole.attachments.map(attachment => attachment.height),
      entry.attachments.map(listed => listed.height),
    )
}

spec fn has_span_of(pole: Pole, entry: PoleEntry, entries: [PoleEntry]) -> Bool {
  number = entry.span_from else return pole.span_from is none
  pole.span_from is some(from)
    and from < entries.size
    and unicode.name_key(entries[from].number) == unicode.name_key(number)
}

fn invalid_json(text: Str, error: json.Error) -> InvalidSurvey {
  // The reason for a syntax error or an unknown field already says where it is.
  reason: Text = "{error.reason}"
  if reason.contains("line ") { return InvalidSurvey { message: reason } }

  var parts = List<Text>()
  if error.offset is some(offset) { parts.push("line {scan.position(text, offset).line}") }
  if not error.path.is_empty() { parts.push(error.path) }
  parts.push(reason)
  InvalidSurvey { message: parts.join(": ") }
}

// Refuses the first figure that's too small to be in inches.
fn SurveyFile.check_inches(self) {
  claim succeeds
    == (@spacing >= 4 and @safety_gap >= 12 and every pole in @poles {
      pole.usable_from >= 60
        and pole.usable_to >= 60
        and pole.lowest_power >= 60
        and every listed in pole.attachments { listed.height >= 60 }
    })

  if @spacing < least_spacing { fail in_feet("spacing", @spacing, least_spacing) }
  if @safety_gap < least_safety_gap { fail in_feet("safety_gap", @safety_gap, least_safety_gap) }
  for pole in @poles {
    pole.check_height("usable_from", pole.usable_from)
    pole.check_height("usable_to", pole.usable_to)
    pole.check_height("lowest_power", pole.lowest_power)
    for listed in pole.attachments { pole.check_height("height", listed.height) }
  }
}

fn PoleEntry.check_height(self, field: Str, inches: Int) {
  if inches < least_height {
    fail in_feet("pole {@number}: {field}", inches, least_height)
  }
}

fn in_feet(figure: Str, inches: Int, least: Int) -> InvalidSurvey {
  InvalidSurvey { message: "{figure} is {inches} in, which is under {least}. Is it in feet?" }
}

fn ContactEntry.to_mailbox(self) -> smtp.Mailbox {
  address = smtp.Address.parse(@email)
    else fail InvalidSurvey { message: "{@name}: \"{@email}\" isn't an email address" }
  smtp.Mailbox { name: @name, address }
}

// `earlier` has the position of each pole before this one, by the key of its number.
fn PoleEntry.find_span_from(self, earlier: Map<Text, Size>) -> Size? {
  number = try @span_from
  earlier.get(unicode.name_key(number)) else fail InvalidSurvey {
    message: "pole {@number}: span_from \"{number}\" isn't an earlier pole",
  }
}

fn PoleEntry.to_pole(
  self,
  span_from: Size?,
  attachers: [ContactEntry],
  directory: Directory,
) -> Pole {
  claim if succeeds {
    is_as_measured(result, self) and result.span_from == span_from
  }

  claim if succeeds {
    every listed in @attachments {
      any attachment in result.attachments {
        attachment.height == listed.height
          and directory.positions.get(unicode.name_key(listed.owner)) == attachment.owner
      }
    }
  }

  if @usable_from > @usable_to {
    fail InvalidSurvey { message: "pole {@number}: usable_from is above usable_to" }
  }

  place = "pole {@number}"
  var attachments = List<Attachment>()
  for at, entry in @attachments {
    invariant attachments.map(attachment => attachment.height)
      == @attachments[..at].map(listed => listed.height)

    attachments.push(Attachment { owner: directory.find(entry.owner, place), height: entry.height })
  }

  // The sort is stable, so attachments at the same height stay in the order they were listed.
  spec unsorted = attachments
  attachments.sort_by(attachment => -attachment.height)
  proof permutation_map(attachments, unsorted, attachment => attachment.height)
  if attachments.first() is some(highest) and highest.height >= @lowest_power {
    line = "{attachers[highest.owner].name} at {highest.height} in"
    fail InvalidSurvey {
      message: "{place}: {line} isn't below the lowest power, at {@lowest_power} in",
    }
  }

  Pole {
    number: @number,
    span_from,
    usable_from: @usable_from,
    usable_to: @usable_to,
    lowest_power: @lowest_power,
    attachments,
  }
}

// Finds an attacher's position by its name, whatever the case or the spaces around it.
type Directory { positions: Map<Text, Size> }

fn Directory.of(attachers: [ContactEntry]) -> Directory {
  claim if succeeds {
    every key, position in result.positions {
      position < attachers.size and unicode.name_key(attachers[position].name) == key
    }
  }

  var positions = Map<Text, Size>()
  for position, attacher in attachers {
    key = unicode.name_key(attacher.name)
    if positions.has(key) {
      fail InvalidSurvey { message: "attacher \"{attacher.name}\" is listed twice" }
    }

    positions[key] = position
  }

  Directory { positions }
}

// `place` is where the survey uses this name.
fn Directory.find(self, name: Str, place: Str) -> Size {
  @positions.get(unicode.name_key(name))
    else fail InvalidSurvey { message: "{place}: \"{name}\" isn't one of the attachers" }
}
