// What's shared by the tests in scenes/, which run the real main on a simulated machine. Each file
// there has one subject, and scenes/surveys.tests writes their surveys.
import server/scenarios { mail_relay_address }
import ./scenes/surveys { example }

// The machine starts with examples/survey.json as its survey.json.
pub fn with_example(scene: fn()) {
  scenarios.run(main, autostart: false, files: [("survey.json", example)], scene)
}

// The same, with SMTP set to a relay that records what it gets.
pub fn with_relay(scene: fn()) {
  settings = ["SMTP={mail_relay_address("smtp")}"]
  scenarios.run(
    main,
    autostart: false,
    settings: settings,
    files: [("survey.json", example)],
    scene,
  )
}

pub const example_summary: Str = """
  To Bright Fiber:

  No arrangement fits your new strand on these poles, so they need replacement:

  Pole P-103

  Once a pole's moves are made, attach your strand at this height, in inches:

  Pole   Strand height
  P-101            270
  P-102            234
  P-104            242

  Dana Reyes

  """

// Returns a letter's greeting, and its lines about poles whose numbers start with P-1.
pub fn gist(text: Str) -> List<Text> {
  text.lines()
    .filter(line => line.starts_with("To ") or line.contains("P-1"))
    .map(line => copy line)
}
