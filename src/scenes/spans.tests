// The strand crosses no line between two poles, even if that takes extra moves.
import server/scenarios { CommandResult, read_file, run_command }
import /src/main { gist, with_example }
import ./surveys { acme, city, pole, valley, write_survey }

test "a pole gets an extra move to avoid a crossing, and the emails carry it" with scenarios {
  poles = [
    pole("P-1", [acme(242), valley(222)]),
    pole("P-2", [acme(264), valley(222)], span_from: "P-1"),
    pole("P-3", [acme(266), valley(222)], span_from: "P-2"),
  ]
  expected = """
    Pole P-1: new strand at 234 in
      Acme Cable: raise from 242 to 246 in
      1 extra move to avoid a crossing
    Pole P-2: new strand at 252 in
    Pole P-3: new strand at 254 in
    3 poles, 1 move, 0 replacements
    2 spans, 1 extra move

    """
  with_example(() => {
    write_survey(poles)
    expect run_command("plan survey.json") == CommandResult { stdout: expected }
    expect run_command("write survey.json emails") == CommandResult {
      stdout: "notice-1-acme-cable.eml is for plant@acme.example\nsummary.eml is for build@bright.example\n",
    }

    expect read_file("emails/notice-1-acme-cable.eml").map(text => gist(text))
      == ["To Acme Cable:", "P-1   raise         242         246"]
    expect read_file("emails/summary.eml")
        .map(text => text.lines().filter(line => line.starts_with("P-")).join(", "))
      == "P-1             234, P-2             252, P-3             254"
  })
}

test "the strand keeps its side of each line through a pole that's replaced" with scenarios {
  poles = [
    pole("P-1", [acme(242), valley(222)]),
    pole("P-2", [acme(230), valley(218)], span_from: "P-1", lowest_power: 275),
    pole("P-3", [acme(261), valley(222)], span_from: "P-2"),
  ]
  expected = """
    Pole P-1: new strand at 270 in
    Pole P-2: needs replacement
    Pole P-3: new strand at 270 in
      Acme Cable: lower from 261 to 258 in
      1 extra move to avoid a crossing
    3 poles, 1 move, 1 replacement
    2 spans, 1 extra move

    """
  with_example(() => {
    write_survey(poles)
    expect run_command("plan survey.json") == CommandResult { stdout: expected }
  })
}

test "a route may branch, and a pole with no span starts another" with scenarios {
  poles = [
    pole("P-1", [acme(264), valley(222)]),
    pole("P-2", [acme(242), valley(222)], span_from: "P-1"),
    pole("T-1", [acme(240), valley(222)], span_from: " p-1 "),
    pole("Q-1", [acme(264), valley(222)]),
    pole("P-3", [valley(222)], span_from: "P-2"),
  ]
  expected = """
    Pole P-1: new strand at 270 in
      Acme Cable: lower from 264 to 258 in
      1 extra move to avoid a crossing
    Pole P-2: new strand at 270 in
    Pole T-1: new strand at 270 in
    Pole Q-1: new strand at 252 in
    Pole P-3: new strand at 270 in
    5 poles, 1 move, 0 replacements
    3 spans, 1 extra move

    """
  with_example(() => {
    write_survey(poles)
    expect run_command("plan survey.json") == CommandResult { stdout: expected }
  })
}

test "an owner's second attachment has no line to a pole where it has just one" with scenarios {
  poles = [
    pole("P-1", [acme(270), acme(246), valley(222)]),
    pole("P-2", [acme(244), valley(222)], span_from: "P-1"),
  ]
  expected = """
    Pole P-1: new strand at 258 in
    Pole P-2: new strand at 234 in
      Acme Cable: raise from 244 to 246 in
      1 extra move to avoid a crossing
    2 poles, 1 move, 0 replacements
    1 span, 1 extra move

    """
  with_example(() => {
    write_survey(poles)
    expect run_command("plan survey.json") == CommandResult { stdout: expected }
  })
}

test "the strand stays outside two lines that swap order" with scenarios {
  poles = [
    pole("P-1", [acme(264), valley(222)]),
    pole("P-2", [valley(262), acme(222)], span_from: "P-1"),
  ]
  expected = """
    Pole P-1: new strand at 270 in
      Acme Cable: lower from 264 to 258 in
      1 extra move to avoid a crossing
    Pole P-2: new strand at 270 in
      Valley Telephone: lower from 262 to 258 in
      1 extra move to avoid a crossing
    2 poles, 2 moves, 0 replacements
    1 span, 2 extra moves

    """
  with_example(() => {
    write_survey(poles)
    expect run_command("plan survey.json") == CommandResult { stdout: expected }
  })
}

test "two extra moves on one pole are chosen over more along the route" with scenarios {
  poles = [
    pole("P-1", [city(258), acme(246), valley(222)]),
    pole("P-2", [city(270), acme(258), valley(222)], span_from: "P-1"),
    pole("P-3", [city(246), acme(234), valley(222)], span_from: "P-2"),
    pole("P-4", [city(246), acme(234), valley(222)], span_from: "P-3"),
    pole("P-5", [], span_from: "P-4"),
  ]
  expected = """
    Pole P-1: new strand at 270 in
    Pole P-2: new strand at 270 in
      City Signals: lower from 270 to 258 in
      Acme Cable: lower from 258 to 246 in
      2 extra moves to avoid a crossing
    Pole P-3: new strand at 270 in
    Pole P-4: new strand at 270 in
    Pole P-5: new strand at 270 in
    5 poles, 2 moves, 0 replacements
    4 spans, 2 extra moves

    """
  with_example(() => {
    write_survey(poles)
    expect run_command("plan survey.json") == CommandResult { stdout: expected }
  })
}

test "the spans are counted even if they cost nothing" with scenarios {
  poles = [
    pole("P-1", [acme(242), valley(222)]),
    pole("P-2", [acme(240), valley(222)], span_from: "P-1"),
  ]
  expected = """
    Pole P-1: new strand at 270 in
    Pole P-2: new strand at 270 in
    2 poles, 0 moves, 0 replacements
    1 span, 0 extra moves

    """
  with_example(() => {
    write_survey(poles)
    expect run_command("plan survey.json") == CommandResult { stdout: expected }
  })
}
