import planner/planning { plan_survey }
import survey/reading { read_survey }

// There are few owners and heights, so that entries are often repeated, side by side or apart.
type Owner = Size where it < 3
type Height = Int where 240 <= it <= 243

const owner_names: List<Text> = ["Cable", "Phone", "Fiber"]

fn survey_with(poles: [List<(Owner, Height)>]) -> Survey {
  attachers = owner_names.map(name => "\{\"name\": \"{name}\", \"email\": \"ops@poles.example\"}")
  entries = List.filled_by(poles.size, at => {
    listed = poles[at].map(((owner, height)) => {
      "\{\"owner\": \"{owner_names[owner].upper_ascii()}\", \"height\": {height}}"
    })

    """
      \{"number": "P-{at}", "usable_from": 216, "usable_to": 300, "lowest_power": 310,
        "attachments": [{listed.join(", ")}]}
      """
  })

  read_survey("""
    \{"engineer": {attachers[0]}, "attachers": [{attachers.join(", ")}], "new_attacher": "Fiber",
      "poles": [{entries.join(", ")}]}
    """)
}

test "there's one warning for each repeated entry, and no other" (
  poles: List<List<(Owner, Height)>>,
) {
  var expected = List<Text>()
  for at, entries in poles {
    for height in reverse 240..=243 {
      for entry in entries {
        if entry.1 == height and entries.count(other => other == entry) > 1 {
          name = owner_names[entry.0]
          expected.push_unique("pole P-{at}: {name} is listed more than once at {height} in")
        }
      }
    }
  }

  surveyed = survey_with(poles)
  expect warnings_of(plan_survey(surveyed), surveyed) == expected
}
