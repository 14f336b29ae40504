// All three commands print the same warnings, before anything is saved or sent.
import server/scenarios { CommandResult, run_command, set_peer }
import /src/main { with_relay }
import ./surveys { acme, owned_by, pole, valley, write_survey }

fn write_survey_with_no_room() {
  write_survey([pole("P-1", [acme(268), valley(246)], usable_from: 246)], shortest_move: 4)
}

const no_room_warning: Str = "make-ready: warning: pole P-1: Acme Cable: raise from 268 to 270 in has no room to be lengthened to 4 in\n"

test "write and send warn of a move that has no room, and go on" with scenarios {
  (command, stdout): (Text, Text) = each(
    (
      "write survey.json emails",
      "notice-1-acme-cable.eml is for plant@acme.example\nsummary.eml is for build@bright.example\n",
    ),
    (
      "send survey.json",
      "notice-1-acme-cable to plant@acme.example: sent\nsummary to build@bright.example: sent\n",
    ),
    ("send survey.json --only summary", "summary to build@bright.example: sent\n"),
  )
  with_relay(() => {
    write_survey_with_no_room()
    expect run_command(command) == CommandResult { stdout, stderr: no_room_warning }
  })
}

test "the warnings come first, even if nothing can be saved or sent" with scenarios {
  (command, exit_code): (Text, Int) = each(
    ("write survey.json survey.json", 3),
    ("send survey.json --only acme", 2),
    ("send survey.json", 1),
  )
  with_relay(() => {
    write_survey_with_no_room()
    set_peer("smtp", :down, optional: true)
    failed = run_command(command)
    expect failed.exit_code == exit_code
    expect failed.stderr.starts_with(no_room_warning) and failed.stderr.count("\n") == 2
  })
}

test "an entry that's listed twice is planned as two, with a warning" with scenarios {
  (command, stdout): (Text, Text) = each(
    ("plan survey.json", "Pole P-1: needs replacement\n1 pole, 0 moves, 1 replacement\n"),
    ("write survey.json emails", "summary.eml is for build@bright.example\n"),
    ("send survey.json", "summary to build@bright.example: sent\n"),
  )
  with_relay(() => {
    write_survey([
      pole("P-1", [valley(216), acme(228), owned_by("valley telephone", 216)], lowest_power: 280),
    ])
    expect run_command(command) == CommandResult {
      stdout,
      stderr: "make-ready: warning: pole P-1: Valley Telephone is listed more than once at 216 in\n",
    }
  })
}

test "each repeated entry has one warning, before those of short moves" with scenarios {
  command: Text = each("plan survey.json", "write survey.json emails", "send survey.json")
  poles = [
    pole("P-1", [acme(268), valley(246)], usable_from: 246),
    pole("P-9", [valley(220), acme(220), acme(250), acme(220), valley(220), acme(250)]),
    pole("P-2", [acme(240), acme(240), acme(240)]),
  ]
  repeats = """
    make-ready: warning: pole P-9: Acme Cable is listed more than once at 250 in
    make-ready: warning: pole P-9: Valley Telephone is listed more than once at 220 in
    make-ready: warning: pole P-9: Acme Cable is listed more than once at 220 in
    make-ready: warning: pole P-2: Acme Cable is listed more than once at 240 in

    """
  with_relay(() => {
    write_survey(poles, shortest_move: 4)
    expect run_command(command).stderr == repeats + no_room_warning
  })
}
