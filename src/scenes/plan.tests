// `plan` prints each pole's strand and moves, and then the totals.
import server/scenarios { CommandResult, run_command, start_command }
import /src/main { with_example }
import ./surveys { acme, city, pole, valley, write_survey }

test "plan prints each pole's strand and moves" with scenarios {
  expected = """
    Pole P-101: new strand at 270 in
    Pole P-102: new strand at 234 in
      Acme Cable: raise from 244 to 246 in
    Pole P-103: needs replacement
    Pole P-104: new strand at 242 in
      Acme Cable: lower from 234 to 230 in
      Valley Telephone: lower from 222 to 218 in
    4 poles, 3 moves, 1 replacement

    """
  with_example(() => {
    expect run_command("plan survey.json") == CommandResult { stdout: expected }
  })
}

test "a full pole is replaced if it's an inch short, and a bare one isn't" with scenarios {
  poles = [
    pole("P-1", [city(264), acme(252), acme(240), valley(228)], lowest_power: 304),
    pole("P-2", [city(264), acme(252), acme(240), valley(228)], lowest_power: 303),
    pole("P-3", [], usable_to: 250),
  ]
  expected = """
    Pole P-1: new strand at 216 in
    Pole P-2: needs replacement
    Pole P-3: new strand at 250 in
    3 poles, 0 moves, 1 replacement

    """
  with_example(() => {
    write_survey(poles)
    expect run_command("plan survey.json") == CommandResult { stdout: expected }
  })
}

test "a survey with no poles has just the totals" with scenarios {
  with_example(() => {
    write_survey([])
    expect run_command("plan survey.json")
      == CommandResult { stdout: "0 poles, 0 moves, 0 replacements\n" }
  })
}

test "a reader that goes away ends the tool with 141" with scenarios {
  with_example(() => {
    process = start_command("plan survey.json")
    process.close_output()
    expect process.wait_for_exit(1m) == 141
  })
}
