// These tests run the real main on a simulated machine.
import tasks
import server/scenarios { CommandResult, read_file, run_command, start_command, write_file }

const example: [u8] = embed "../examples/survey.json"

fn with_example(scene: fn()) {
  scenarios.run(main, autostart: false, files: [("survey.json", example)], scene)
}

test "plan prints each pole's strand and moves" with scenarios {
  expected = """
    Pole P-101: new strand at 270 in
    Pole P-102: new strand at 234 in
      Acme Cable: raise from 244 to 246 in
    Pole P-103: needs replacement
    Pole P-104: new strand at 242 in
      Acme Cable: lower from 234 to 230 in
      Valley Telephone: lower from 222 to 218 in
    4 poles, 3 moves, 1 replacement

    """
  with_example(() => {
    expect run_command("plan survey.json") == CommandResult { stdout: expected }
  })
}

test "a survey that's missing or wrong is refused with exit code 2" with scenarios {
  with_example(() => {
    expect run_command("plan x")
      == CommandResult { exit_code: 2, stderr: "make-ready: \"x\": no such file or folder\n" }
    write_file("x", "\{}")
    expect run_command("plan x")
      == CommandResult { exit_code: 2, stderr: "make-ready: line 1: engineer: is needed\n" }
  })
}

test "a reader that goes away ends the tool with 141" with scenarios {
  with_example(() => {
    process = start_command("plan survey.json")
    process.close_output()
    expect process.wait_for_exit(1m) == 141
  })
}

test "write saves an email for each attacher with moves, and the summary" with scenarios {
  expected = """
    notice-1-acme-cable.eml is for plant@acme.example
    notice-2-valley-telephone.eml is for poles@valleytel.example
    summary.eml is for build@bright.example

    """
  with_example(() => {
    expect run_command("write survey.json out") == CommandResult { stdout: expected }
    notice = read_file("out/notice-1-acme-cable.eml") else panic("the notice is missing")
    expect notice.contains("From: Dana Reyes <dana@poles.example>\r\n")
    expect notice.contains("To: Acme Cable <plant@acme.example>\r\n")
    expect notice.lines().filter(line => line.contains("P-1"))
      == ["P-102  raise         244         246", "P-104  lower         234         230"]
    summary = read_file("out/summary.eml") else panic("the summary is missing")
    expect summary.lines().filter(line => line.contains("P-1")) == ["Pole P-103"]
  })
}

test "write leaves a folder that has anything in it alone" with scenarios {
  with_example(() => {
    expect run_command("write survey.json out").exit_code == 0
    before = read_file("out/summary.eml")
    expect run_command("write survey.json out") == CommandResult {
      exit_code: 3,
      stderr: "make-ready: can't make the folder out: it already exists\n",
    }

    expect read_file("out/summary.eml") == before
  })
}

fn count_saved_emails() -> Int {
  names = ["notice-1-acme-cable", "notice-2-valley-telephone", "summary"]
  names.count(name => read_file("out/{name}.eml") is some(text) and text.ends_with("Reyes\r\n"))
}

test "whatever fails, write saves every email or none" with scenarios {
  with_example(() => {
    written = simulate(() => run_command("write survey.json out"))
    saved = count_saved_emails()
    expect saved == 3 or (saved == 0 and written.exit_code != 0)
  })
}

test "of two writes to one folder at once, just one succeeds" with scenarios {
  with_example(() => {
    codes = simulate(only: [], () => {
      tasks.map_index(2, _ => run_command("write survey.json out").exit_code)
    })

    expect codes.sorted() == [0, 3]
    expect count_saved_emails() == 3
  })
}
