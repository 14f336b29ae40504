import random

const sample: Str = `
  {
    "engineer": {"name": "Dana", "email": "dana@poles.example"},
    "attachers": [
      {"name": "Cable", "email": "ops@cable.example"},
      {"name": "Phone", "email": "ops@phone.example"},
      {"name": "Fiber", "email": "ops@fiber.example"}
    ],
    "new_attacher": "Fiber",
    "poles": [
      {"number": "P-1", "usable_from": 216, "usable_to": 300, "lowest_power": 310, "attachments": [
        {"owner": "Phone", "height": 220},
        {"owner": " CABLE", "height": 240},
        {"owner": "Fiber", "height": 220}
      ]},
      {"number": "P-2", "usable_from": 200, "usable_to": 200, "lowest_power": 60, "attachments": []}
    ]
  }
  `

// Returns why the sample is refused after one piece of it is replaced.
fn refusal(piece: Str, replacement: Str) -> Text {
  _ = read_survey(sample.replace(piece, replacement)) catch e { return e.message }
  "it was accepted"
}

test "a survey is read with each pole's attachments from the top down" {
  read = read_survey(sample)
  expect read.engineer.address.as_str() == "dana@poles.example"
  expect read.attachers.map(attacher => attacher.name) == ["Cable", "Phone", "Fiber"]
  expect read.new_attacher == 2
  expect read.poles.size == 2
  expect read.poles[0] == Pole {
    number: "P-1",
    usable_from: 216,
    usable_to: 300,
    lowest_power: 310,
    attachments: [
      Attachment { owner: 0, height: 240 },
      Attachment { owner: 1, height: 220 },
      Attachment { owner: 2, height: 220 },
    ],
  }
}

test "the clearances are 12 and 40 inches unless the survey gives others" {
  expect read_survey(sample).clearances == Clearances { spacing: 12, safety_gap: 40 }
  custom = sample.replace(`"poles"`, `"spacing": 6, "safety_gap": 30, "poles"`)
  expect read_survey(custom).clearances == Clearances { spacing: 6, safety_gap: 30 }
}

test "the shortest move is 1 inch unless the survey gives another" {
  expect read_survey(sample).shortest_move == 1
  expect read_survey(sample.replace(`"poles"`, `"shortest_move": 4, "poles"`)).shortest_move == 4
}

test "a wrong shortest move is refused as a wrong spacing is" {
  value: Text = each("0", "-4", "2.5", `"4"`, "null", "true", "9223372036854775808")
  message = refusal(`"poles"`, "\"shortest_move\": {value}, \"poles\"")
  expect message.starts_with("line 9: shortest_move: ")
  expect message.replace("shortest_move", "spacing")
    == refusal(`"poles"`, "\"spacing\": {value}, \"poles\"")
}

test "a field that's misspelled, missing or out of range is refused" {
  expect refusal(`"poles"`, `"safety_gaps": 60, "poles"`)
    == "line 9: safety_gaps isn't allowed here. Did you mean safety_gap?"
  expect refusal(`"lowest_power": 310, `, "") == "line 10: poles[0].lowest_power: is needed"
  expect refusal(`"poles"`, `"spacing": 0, "poles"`) == "line 9: spacing: must be at least 1"
  expect refusal("240", "-1") == "line 12: poles[0].attachments[1].height: can't be negative"
  expect refusal("240", "240.5")
    == "line 12: poles[0].attachments[1].height: must be a whole number"
  expect refusal("240", "}") == "must be JSON, but has a syntax error at line 12, column 37"
  expect refusal("216", "301") == "pole P-1: usable_from is above usable_to"
}

test "a name that's unknown, repeated or unprintable is refused" {
  expect refusal(" CABLE", "Cabel") == `pole P-1: "Cabel" isn't one of the attachers`
  expect refusal(`"new_attacher": "Fiber"`, `"new_attacher": "Fibre"`)
    == `new_attacher: "Fibre" isn't one of the attachers`
  expect refusal(`"name": "Phone"`, `"name": "cable"`) == `attacher "cable" is listed twice`
  expect refusal("P-2", "p-1") == "pole p-1 is listed twice"
  expect refusal("P-2", `P-2\nP-3`)
    == "line 15: poles[1].number: can't be blank or have control characters"
  expect refusal("Dana", " ") == "line 2: engineer.name: can't be blank or have control characters"
}

test "a span is from the pole with that number, whatever its case or the spaces around it" {
  spanned = read_survey(sample.replace(`"P-2"`, `"P-2", "span_from": " p-1 "`))
  expect spanned.poles.map(pole => pole.span_from) == [none, 0]
  unspanned = read_survey(sample.replace(`"P-2"`, `"P-2", "span_from": null`))
  expect unspanned.poles.map(pole => pole.span_from) == [none, none]
}

test "a span from a pole that's unknown, later or the same one is refused" {
  number: Text = each("P-9", "P-2", "p-1", "")
  expect refusal(`"P-1"`, "\"P-1\", \"span_from\": \"{number}\"")
    == "pole P-1: span_from \"{number}\" isn't an earlier pole"
}

test "an address that could reach someone else is refused" {
  expect refusal("ops@cable.example", "a@b.example, c@d.example")
    == `Cable: "a@b.example, c@d.example" isn't an email address`
}

test "any other mistake is reported before a figure in feet" {
  (piece, replacement): (Str, Str) = each(
    ("216", "301"),
    ("310", "20"),
    (" CABLE", "Cabel"),
    ("P-2", "p-1"),
    (`"P-2"`, `"P-2", "span_from": "P-9"`),
    (`"usable_from": 200`, `"usable_from": 201`),
    ("ops@cable.example", "ops"),
    ("dana@poles.example", "dana"),
    (`"new_attacher": "Fiber"`, `"new_attacher": "Fibre"`),
  )
  feet = sample.replace(`"poles"`, `"spacing": 1, "safety_gap": 3, "poles"`).replace("220", "18")
  expect refusal(sample, feet).ends_with("Is it in feet?")
  expect refusal(sample, feet.replace(piece, replacement)) == refusal(piece, replacement)
}

// These ranges are small, so that lines are often level with the power and with each other.
type SmallHeight = Int where 60 <= it <= 66
type Owner = Size where it < 3
data DrawnPole { power: SmallHeight, lines: List<(Owner, SmallHeight)> }

const owner_names: List<Text> = ["Cable", "Phone", "Fiber"]

fn sample_with(poles: [DrawnPole]) -> SurveyFile {
  entries = List.filled_by(poles.size, at => PoleEntry {
    number: "P-{at}",
    usable_from: 60,
    usable_to: 300,
    lowest_power: poles[at].power,
    attachments: poles[at].lines.map(((owner, height)) => {
      AttachmentEntry { owner: owner_names[owner].upper_ascii(), height }
    }),
  })

  SurveyFile { ..json.decode<SurveyFile>(sample), poles: entries }
}

// Returns the first pole's highest line that isn't below the power, as the error words it.
fn first_hazard(poles: [DrawnPole]) -> Text? {
  for at, pole in poles {
    for height in reverse pole.power..=66 {
      (owner, _) = pole.lines.first_where(line => line.1 == height) else continue
      line = "{owner_names[owner]} at {height} in"
      return "pole P-{at}: {line} isn't below the lowest power, at {pole.power} in"
    }
  }

  none
}

test "a survey is accepted just when every line is below the power" (poles: List<DrawnPole>) {
  text = json.encode(sample_with(poles))
  _ = read_survey(text) catch e {
    expect first_hazard(poles) == e.message
    return
  }

  expect first_hazard(poles) is none
}

// Every figure is at its limit or just above it, but for the ones that are drawn to be under.
test "a survey is refused just if a figure is under its limit, and one is named" (seed: u64) {
  var rng = random.new(seed), errors = List<Text>()
  spacing = draw_figure(edit rng, "spacing", 4, edit errors)
  safety_gap = draw_figure(edit rng, "safety_gap", 12, edit errors)
  poles = List.filled_by(rng.below(4), at => draw_pole(edit rng, "P-{at}", edit errors))
  file = SurveyFile { ..json.decode<SurveyFile>(sample), spacing, safety_gap, poles }
  _ = read_survey(json.encode(file)) catch e {
    expect errors.has(e.message)
    return
  }

  expect errors.is_empty()
}

// If the figure is under its limit, this adds the error that would name it.
fn draw_figure(edit rng: random.Rng, name: Str, limit: Int, edit errors: List<Text>) -> Int {
  inches = if rng.below(10) == 0 { limit - 1 - rng.below(3) } else { limit + rng.below(2) }
  if inches < limit {
    errors.push("{name} is {inches} in, which is under {limit}. Is it in feet?")
  }

  inches
}

// The pole's range is the right way up, and its attachments are below its power.
fn draw_pole(edit rng: random.Rng, number: Str, edit errors: List<Text>) -> PoleEntry {
  loop {
    var own = List<Text>()
    usable_from = draw_figure(edit rng, "pole {number}: usable_from", 60, edit own)
    usable_to = draw_figure(edit rng, "pole {number}: usable_to", 60, edit own)
    lowest_power = draw_figure(edit rng, "pole {number}: lowest_power", 60, edit own)
    attachments = List.filled_by(rng.below(4), _ => AttachmentEntry {
      owner: "Cable",
      height: draw_figure(edit rng, "pole {number}: height", 60, edit own),
    })

    if usable_from <= usable_to and attachments.all(entry => entry.height < lowest_power) {
      errors.append(own)
      return PoleEntry { number, usable_from, usable_to, lowest_power, attachments }
    }
  }
}

test "a damaged survey is read or refused, and never panics" (position: u16, new_byte: u8?) {
  var damaged = copy sample.bytes
  at = Int(position) % damaged.size
  if new_byte is some(byte) { damaged[at] = byte } else { damaged.truncate(at) }
  _ = read_survey(damaged.utf8_lossy()) catch e { expect not e.message.is_empty() }
}
