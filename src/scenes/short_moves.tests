// A move that's shorter than `shortest_move` is lengthened, if there's room.
import server/scenarios { CommandResult, checkpoint, read_file, run_command }
import /src/main { gist, with_example, with_relay }
import ./surveys { acme, city, pole, valley, write_survey }

test "a short move is lengthened alike in the plan and in the notices" with scenarios {
  poles = [pole("P-102", [city(264), acme(244), valley(222)])]
  expected = """
    Pole P-102: new strand at 234 in
      Acme Cable: raise from 244 to 248 in
    1 pole, 1 move, 0 replacements

    """
  notice: List<Text> = ["To Acme Cable:", "P-102  raise         244         248"]
  with_relay(() => {
    write_survey(poles, shortest_move: 4)
    expect run_command("plan survey.json") == CommandResult { stdout: expected }
    expect run_command("write survey.json emails") == CommandResult {
      stdout: "notice-1-acme-cable.eml is for plant@acme.example\nsummary.eml is for build@bright.example\n",
    }

    expect read_file("emails/notice-1-acme-cable.eml").map(text => gist(text)) == notice
    since = checkpoint()
    expect run_command("send survey.json").exit_code == 0
    expect since.outgoing_calls("MAIL plant@acme.example").map(mail => gist(mail.body)) == [notice]
  })
}

test "lengthening leaves the strands, the replacements and the other moves alone" with scenarios {
  poles = [
    pole("P-1", [acme(248), valley(226)], lowest_power: 288),
    pole("P-2", [acme(246), valley(228)]),
    pole("P-3", [city(244), acme(232), valley(220)], lowest_power: 284),
    pole("P-4", [acme(234), valley(222)], lowest_power: 282),
    pole("P-5", [acme(241), valley(222)], lowest_power: 290),
  ]
  expected = """
    Pole P-1: new strand at 236 in
      Valley Telephone: lower from 226 to 222 in
    Pole P-2: new strand at 270 in
    Pole P-3: needs replacement
    Pole P-4: new strand at 242 in
      Acme Cable: lower from 234 to 230 in
      Valley Telephone: lower from 222 to 218 in
    Pole P-5: new strand at 250 in
      Acme Cable: lower from 241 to 237 in
    5 poles, 4 moves, 1 replacement

    """
  with_example(() => {
    write_survey(poles, shortest_move: 4)
    expect run_command("plan survey.json") == CommandResult { stdout: expected }
  })
}

test "two moves on one pole are lengthened together, or just the short one" with scenarios {
  poles = [
    pole("P-1", [acme(240), valley(228)], usable_from: 220, lowest_power: 290),
    pole("P-2", [acme(244), valley(227)], usable_from: 222, lowest_power: 290),
  ]
  expected = """
    Pole P-1: new strand at 250 in
      Acme Cable: lower from 240 to 236 in
      Valley Telephone: lower from 228 to 224 in
    Pole P-2: new strand at 250 in
      Acme Cable: lower from 244 to 238 in
      Valley Telephone: lower from 227 to 223 in
    2 poles, 4 moves, 0 replacements

    """
  with_example(() => {
    write_survey(poles, shortest_move: 4)
    expect run_command("plan survey.json") == CommandResult { stdout: expected }
  })
}

test "a move of an inch is lengthened, unless the shortest move is an inch" with scenarios {
  (shortest, to) = each((4, 265), (1, 262))
  poles = [pole("P-1", [acme(261), valley(238)], usable_from: 230)]
  expected = """
    Pole P-1: new strand at 250 in
      Acme Cable: raise from 261 to {to} in
    1 pole, 1 move, 0 replacements

    """
  with_example(() => {
    write_survey(poles, shortest_move: shortest)
    expect run_command("plan survey.json") == CommandResult { stdout: expected }
  })
}

test "an extra move is lengthened, and still counts once" with scenarios {
  poles = [
    pole("P-1", [acme(242), valley(222)]),
    pole("P-2", [acme(264), valley(222)], span_from: "P-1"),
    pole("P-3", [acme(266), valley(222)], span_from: "P-2"),
  ]
  expected = """
    Pole P-1: new strand at 234 in
      Acme Cable: raise from 242 to 248 in
      1 extra move to avoid a crossing
    Pole P-2: new strand at 252 in
    Pole P-3: new strand at 254 in
    3 poles, 1 move, 0 replacements
    2 spans, 1 extra move

    """
  with_example(() => {
    write_survey(poles, shortest_move: 6)
    expect run_command("plan survey.json") == CommandResult { stdout: expected }
  })
}

test "a move with no room stays as planned, and plan warns of it" with scenarios {
  poles = [
    pole("P-1", [acme(268), valley(246)], usable_from: 240),
    pole("P-12", [acme(239), valley(228)], usable_from: 220, lowest_power: 290),
  ]
  expected = """
    Pole P-1: new strand at 258 in
      Acme Cable: raise from 268 to 270 in
    Pole P-12: new strand at 250 in
      Acme Cable: lower from 239 to 238 in
      Valley Telephone: lower from 228 to 224 in
    2 poles, 3 moves, 0 replacements

    """
  warnings = """
    make-ready: warning: pole P-1: Acme Cable: raise from 268 to 270 in has no room to be lengthened to 4 in
    make-ready: warning: pole P-12: Acme Cable: lower from 239 to 238 in has no room to be lengthened to 4 in

    """
  with_example(() => {
    write_survey(poles, shortest_move: 4)
    expect run_command("plan survey.json") == CommandResult { stdout: expected, stderr: warnings }
    expect run_command("write survey.json emails").exit_code == 0
    expect read_file("emails/notice-1-acme-cable.eml").map(text => gist(text)) == [
      "To Acme Cable:",
      "P-1   raise         268         270",
      "P-12  lower         239         238",
    ]
  })
}

test "where there's room to lengthen just one of two moves, it's the lowering" with scenarios {
  expected = """
    Pole P-1: new strand at 243 in
      Acme Cable: lower from 232 to 228 in
      Valley Telephone: raise from 215 to 216 in
    1 pole, 2 moves, 0 replacements

    """
  with_example(() => {
    write_survey([pole("P-1", [acme(232), valley(215)], usable_to: 243)], shortest_move: 4)
    expect run_command("plan survey.json") == CommandResult {
      stdout: expected,
      stderr: "make-ready: warning: pole P-1: Valley Telephone: raise from 215 to 216 in has no room to be lengthened to 4 in\n",
    }
  })
}

test "a move is lengthened past the strand only if that crosses no line" with scenarios {
  poles = [
    pole("P-1", [acme(271)]),
    pole("P-2", [acme(270)], span_from: "P-1"),
    pole("P-3", [city(271)], span_from: "P-2"),
  ]
  expected = """
    Pole P-1: new strand at 258 in
      Acme Cable: lower from 271 to 270 in
    Pole P-2: new strand at 258 in
    Pole P-3: new strand at 258 in
      City Signals: lower from 271 to 241 in
    3 poles, 2 moves, 0 replacements
    2 spans, 0 extra moves

    """
  with_example(() => {
    write_survey(poles, shortest_move: 30)
    expect run_command("plan survey.json") == CommandResult {
      stdout: expected,
      stderr: "make-ready: warning: pole P-1: Acme Cable: lower from 271 to 270 in has no room to be lengthened to 30 in\n",
    }
  })
}

test "a shortest move of 0 is refused with exit code 2" with scenarios {
  with_example(() => {
    write_survey([pole("P-102", [city(264), acme(244), valley(222)])], shortest_move: 0)
    expect run_command("plan survey.json") == CommandResult {
      exit_code: 2,
      stderr: "make-ready: line 25: shortest_move: must be at least 1\n",
    }
  })
}
