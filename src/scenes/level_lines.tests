// Two lines at the same height take the order that they have elsewhere on their route. Where both
// are at the foot of the usable range, the upper one shows by having to be raised.
import server/scenarios { CommandResult, run_command }
import /src/main { with_example }
import ./surveys { acme, city, pole, valley, write_survey }

test "two level lines take the order that they have on the next pole" with scenarios {
  poles = [
    pole("P-1", [valley(240), acme(240)], usable_from: 240),
    pole("P-2", [acme(246), valley(228)], span_from: "P-1"),
  ]
  expected = """
    Pole P-1: new strand at 270 in
      Acme Cable: raise from 240 to 252 in
    Pole P-2: new strand at 270 in
    2 poles, 1 move, 0 replacements
    1 span, 0 extra moves

    """
  with_example(() => {
    write_survey(poles)
    expect run_command("plan survey.json") == CommandResult { stdout: expected }
    expect run_command("write survey.json emails") == CommandResult {
      stdout: "notice-1-acme-cable.eml is for plant@acme.example\nsummary.eml is for build@bright.example\n",
    }
  })
}

test "the earliest pole where two lines aren't level gives their order" with scenarios {
  poles = [
    pole("P-1", [valley(240), acme(240)], usable_from: 240),
    pole("P-2", [valley(240), acme(240)], span_from: "P-1", usable_from: 240),
    pole("T-1", [valley(228), acme(246)], span_from: "P-2"),
    pole("P-3", [valley(240), acme(240)], span_from: "P-2", usable_from: 240),
    pole("P-4", [valley(246), acme(228)], span_from: "P-3"),
  ]
  expected = """
    Pole P-1: new strand at 270 in
      Acme Cable: raise from 240 to 252 in
    Pole P-2: new strand at 270 in
      Acme Cable: raise from 240 to 252 in
    Pole T-1: new strand at 270 in
    Pole P-3: new strand at 270 in
      Acme Cable: raise from 240 to 252 in
    Pole P-4: new strand at 270 in
    5 poles, 3 moves, 0 replacements
    4 spans, 0 extra moves

    """
  with_example(() => {
    write_survey(poles)
    expect run_command("plan survey.json") == CommandResult { stdout: expected }
  })
}

test "a pole that's replaced gives two level lines their order" with scenarios {
  poles = [
    pole("P-1", [acme(230), valley(218)], lowest_power: 275),
    pole("P-2", [valley(240), acme(240)], span_from: "P-1", usable_from: 240),
  ]
  expected = """
    Pole P-1: needs replacement
    Pole P-2: new strand at 270 in
      Acme Cable: raise from 240 to 252 in
    2 poles, 1 move, 1 replacement
    1 span, 0 extra moves

    """
  with_example(() => {
    write_survey(poles)
    expect run_command("plan survey.json") == CommandResult { stdout: expected }
  })
}

test "lines that stay level follow the first listing, and three aren't level" with scenarios {
  poles = [
    pole("P-1", [valley(240), acme(240)], usable_from: 240),
    pole("P-2", [acme(240), valley(240)], span_from: "P-1", usable_from: 240),
    pole("Q-1", [valley(240), acme(240)], usable_from: 240, lowest_power: 340),
    pole(
      "Q-2",
      [acme(240), city(240), valley(240)],
      span_from: "Q-1",
      usable_from: 240,
      lowest_power: 340,
    ),
  ]
  expected = """
    Pole P-1: new strand at 270 in
      Valley Telephone: raise from 240 to 252 in
    Pole P-2: new strand at 270 in
      Valley Telephone: raise from 240 to 252 in
    Pole Q-1: new strand at 300 in
      Acme Cable: raise from 240 to 252 in
    Pole Q-2: new strand at 300 in
      Acme Cable: raise from 240 to 264 in
      City Signals: raise from 240 to 252 in
    4 poles, 5 moves, 0 replacements
    2 spans, 0 extra moves

    """
  with_example(() => {
    write_survey(poles)
    expect run_command("plan survey.json") == CommandResult { stdout: expected }
  })
}

test "two lines aren't level where one of them is level with a third" with scenarios {
  with_example(() => {
    write_survey([
      pole("P-1", [valley(240), acme(240)], usable_from: 240),
      pole("P-2", [acme(250), city(250), valley(228)], span_from: "P-1", lowest_power: 340),
    ])
    expect run_command("plan survey.json").stdout.starts_with(
      "Pole P-1: new strand at 270 in\n  Acme Cable: raise from 240 to 252 in\nPole P-2"
    )
  })
}
