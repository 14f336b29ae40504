// A wrong survey is refused with exit code 2, and one that's just within the limits is planned.
import server/scenarios { CommandResult, checkpoint, read_file, run_command, write_file }
import /src/main { with_example, with_relay }
import ./surveys { TypedPole, acme, owned_by, pole, valley, write_survey }

fn expect_refusal(poles: [TypedPole], message: Str) {
  write_survey(poles)
  expect run_command("plan survey.json")
    == CommandResult { exit_code: 2, stderr: "make-ready: {message}\n" }
}

test "a survey that's missing or wrong is refused with exit code 2" with scenarios {
  with_example(() => {
    expect run_command("plan x")
      == CommandResult { exit_code: 2, stderr: "make-ready: \"x\": no such file or folder\n" }
    write_file("x", "\{}")
    expect run_command("plan x")
      == CommandResult { exit_code: 2, stderr: "make-ready: line 1: engineer: is needed\n" }
  })
}

test "a misspelled field is refused, and doesn't get the default" with scenarios {
  misspelled = `
    {
      "engineer": {"name": "Dana Reyes", "email": "dana@poles.example"},
      "attachers": [{"name": "Bright Fiber", "email": "build@bright.example"}],
      "new_attacher": "Bright Fiber",
      "safety_gaps": 60,
      "poles": []
    }
    `
  with_example(() => {
    write_file("survey.json", misspelled)
    expect run_command("plan survey.json") == CommandResult {
      exit_code: 2,
      stderr: "make-ready: line 5: safety_gaps isn't allowed here. Did you mean safety_gap?\n",
    }
  })
}

test "a line above the power is refused, and nothing is printed, saved or sent" with scenarios {
  command: Text = each("plan survey.json", "write survey.json emails", "send survey.json")
  with_relay(() => {
    write_survey([pole("P-6", [acme(246), valley(228)]), pole("P-7", [acme(320), valley(228)])])
    since = checkpoint()
    expect run_command(command) == CommandResult {
      exit_code: 2,
      stderr: "make-ready: pole P-7: Acme Cable at 320 in isn't below the lowest power, at 310 in\n",
    }

    expect since.outgoing_calls("MAIL").is_empty()

    // `write` would refuse this folder if anything had been saved in it.
    write_survey([pole("P-6", [acme(246), valley(228)]), pole("P-7", [acme(280), valley(228)])])
    expect run_command("write survey.json emails") == CommandResult {
      stdout: "notice-1-acme-cable.eml is for plant@acme.example\nsummary.eml is for build@bright.example\n",
    }
  })
}

test "the error names the first pole that reaches the power, and its highest line" with scenarios {
  with_example(() => {
    expect_refusal(
      [pole("P-7", [acme(320), valley(228)])],
      "pole P-7: Acme Cable at 320 in isn't below the lowest power, at 310 in",
    )

    expect_refusal(
      [
        pole("P-6", [acme(246), valley(228)]),
        pole("P-12", [valley(228), acme(310)]),
        pole("P-7", [acme(320), valley(228)]),
      ],
      "pole P-12: Acme Cable at 310 in isn't below the lowest power, at 310 in",
    )

    // Nothing would fit on this pole, and it spells an owner in its own way.
    expect_refusal(
      [pole("P-8", [acme(222), owned_by("valley telephone", 246)], lowest_power: 0)],
      "pole P-8: Valley Telephone at 246 in isn't below the lowest power, at 0 in",
    )
  })
}

test "a line just below the power is planned, and so is a pole with no lines" with scenarios {
  poles = [
    pole("P-7", [acme(309), valley(228)]),
    pole("P-8", [], lowest_power: 60),
    pole("P-9", [acme(320)], lowest_power: 400),
  ]
  expected = """
    Pole P-7: new strand at 258 in
      Acme Cable: lower from 309 to 270 in
    Pole P-8: needs replacement
    Pole P-9: new strand at 288 in
      Acme Cable: lower from 320 to 300 in
    3 poles, 2 moves, 1 replacement

    """
  with_example(() => {
    write_survey(poles)
    expect run_command("plan survey.json") == CommandResult { stdout: expected }
    expect_refusal(
      [poles[0], pole("P-8", [], lowest_power: 0), poles[2]],
      "pole P-8: lowest_power is 0 in, which is under 60. Is it in feet?",
    )
  })
}

test "a span from a later pole is refused, and nothing is printed, saved or sent" with scenarios {
  command: Text = each("plan survey.json", "write survey.json emails", "send survey.json")
  with_relay(() => {
    write_survey([
      pole("P-1", [acme(242), valley(222)]),
      pole("P-2", [acme(264), valley(222)], span_from: "P-3"),
      pole("P-3", [acme(266), valley(222)], span_from: "P-1"),
    ])
    since = checkpoint()
    expect run_command(command) == CommandResult {
      exit_code: 2,
      stderr: "make-ready: pole P-2: span_from \"P-3\" isn't an earlier pole\n",
    }

    expect since.outgoing_calls("MAIL").is_empty()
    expect read_file("emails/summary.eml") is none
  })
}

test "a span_from can't forge a line of the error" with scenarios {
  with_example(() => {
    expect_refusal(
      [pole("P-1", [acme(242), valley(222)], span_from: "P-9\nP-8")],
      `pole P-1: span_from "P-9\x0aP-8" isn't an earlier pole`,
    )
  })
}

test "a figure in feet is refused, and nothing is printed, saved or sent" with scenarios {
  command: Text = each("plan survey.json", "write survey.json emails", "send survey.json")
  with_relay(() => {
    since = checkpoint()
    write_survey([pole("P-1", [acme(240)])], safety_gap: 3)
    expect run_command(command) == CommandResult {
      exit_code: 2,
      stderr: "make-ready: safety_gap is 3 in, which is under 12. Is it in feet?\n",
    }

    write_survey([pole("P-1", [acme(240)]), pole("P-2", [valley(228), acme(22)])])
    expect run_command(command) == CommandResult {
      exit_code: 2,
      stderr: "make-ready: pole P-2: height is 22 in, which is under 60. Is it in feet?\n",
    }

    expect since.outgoing_calls("MAIL").is_empty()
    expect read_file("emails/summary.eml") is none
  })
}

test "figures that are just at their limits are planned" with scenarios {
  poles = [
    pole("P-1", [acme(60)], usable_from: 60, usable_to: 70, lowest_power: 80),
    pole("P-2", [], usable_from: 60, usable_to: 60, lowest_power: 60),
    pole("P-3", [acme(309), valley(228)]),
  ]
  expected = """
    Pole P-1: new strand at 68 in
    Pole P-2: needs replacement
    Pole P-3: new strand at 294 in
      Acme Cable: lower from 309 to 298 in
    3 poles, 1 move, 1 replacement

    """
  with_example(() => {
    write_survey(poles, spacing: 4, safety_gap: 12)
    expect run_command("plan survey.json") == CommandResult { stdout: expected }
  })
}
