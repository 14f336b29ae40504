// Surveys as an engineer would type them, mistakes included. These types are kept apart from
// reading.stet's, so that a test can write what the program has to refuse.
import json { Json }
import server/scenarios { write_file }

pub const example: [u8] = embed "../../examples/survey.json"

pub data TypedSurvey is Json {
  engineer: TypedContact,
  attachers: List<TypedContact>,
  new_attacher: Text,
  spacing: Int? = none,
  safety_gap: Int? = none,
  shortest_move: Int? = none,
  poles: List<TypedPole>,
}

pub data TypedContact is Json { name: Text, email: Text }
pub data TypedAttachment is Json { owner: Text, height: Int }

pub data TypedPole is Json {
  number: Text,
  span_from: Text? = none,
  usable_from: Int,
  usable_to: Int,
  lowest_power: Int,
  attachments: List<TypedAttachment>,
}

pub fn example_survey() -> TypedSurvey { json.decode_strict<TypedSurvey>(example) }

pub fn TypedSurvey.save(self) { write_file("survey.json", json.pretty(json.encode(self))) }

// Replaces survey.json with one that has the example's parties and these poles.
pub fn write_survey(
  poles: [TypedPole],
  spacing: Int? = none,
  safety_gap: Int? = none,
  shortest_move: Int? = none,
) {
  TypedSurvey { ..example_survey(), spacing, safety_gap, shortest_move, poles }.save()
}

// With these limits and the default safety gap, lines may hang from 216 to 270 inches.
pub fn pole(
  number: Str,
  attachments: [TypedAttachment],
  span_from: Str? = none,
  usable_from: Int = 216,
  usable_to: Int = 300,
  lowest_power: Int = 310,
) -> TypedPole {
  TypedPole { number, span_from, usable_from, usable_to, lowest_power, attachments }
}

pub fn owned_by(owner: Str, height: Int) -> TypedAttachment { TypedAttachment { owner, height } }
pub fn acme(height: Int) -> TypedAttachment { owned_by("Acme Cable", height) }
pub fn city(height: Int) -> TypedAttachment { owned_by("City Signals", height) }
pub fn valley(height: Int) -> TypedAttachment { owned_by("Valley Telephone", height) }
