// These tests run the real main on a simulated machine.
import server/scenarios { CommandResult, run_command, start_command, write_file }

const example: [u8] = embed "../examples/survey.json"

fn with_example(scene: fn()) {
  scenarios.run(main, autostart: false, files: [("survey.json", example)], scene)
}

test "plan prints each pole's strand and moves" with scenarios {
  expected = """
    Pole P-101: new strand at 270 in
    Pole P-102: new strand at 234 in
      Acme Cable: raise from 244 to 246 in
    Pole P-103: needs replacement
    Pole P-104: new strand at 242 in
      Acme Cable: lower from 234 to 230 in
      Valley Telephone: lower from 222 to 218 in
    4 poles, 3 moves, 1 replacement

    """
  with_example(() => {
    expect run_command("plan survey.json") == CommandResult { stdout: expected }
  })
}

test "a survey that's missing or wrong is refused with exit code 2" with scenarios {
  with_example(() => {
    expect run_command("plan x")
      == CommandResult { exit_code: 2, stderr: "make-ready: \"x\": no such file or folder\n" }
    write_file("x", "\{}")
    expect run_command("plan x")
      == CommandResult { exit_code: 2, stderr: "make-ready: line 1: engineer: is needed\n" }
  })
}

test "a reader that goes away ends the tool with 141" with scenarios {
  with_example(() => {
    process = start_command("plan survey.json")
    process.close_output()
    expect process.wait_for_exit(1m) == 141
  })
}
