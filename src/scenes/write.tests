// `write` saves all of the emails or none.
import io
import tasks
import server/scenarios { CommandResult, main_host, read_file, run_command, write_file }
import /src/main { example_summary, with_example }

pub fn count_saved_emails() -> Int {
  names = ["notice-1-acme-cable", "notice-2-valley-telephone", "summary"]
  names.count(name => read_file("out/{name}.eml") is some(text) and text.ends_with("Reyes\r\n"))
}

test "write saves an email for each attacher with moves, and the summary" with scenarios {
  expected = """
    notice-1-acme-cable.eml is for plant@acme.example
    notice-2-valley-telephone.eml is for poles@valleytel.example
    summary.eml is for build@bright.example

    """
  with_example(() => {
    expect run_command("write survey.json out") == CommandResult { stdout: expected }
    notice = read_file("out/notice-1-acme-cable.eml") else panic("the notice is missing")
    expect notice.contains("From: Dana Reyes <dana@poles.example>\r\n")
    expect notice.contains("To: Acme Cable <plant@acme.example>\r\n")
    expect notice.lines().filter(line => line.contains("P-1"))
      == ["P-102  raise         244         246", "P-104  lower         234         230"]
    summary = read_file("out/summary.eml") else panic("the summary is missing")
    expect summary.contains("Subject: Make-ready summary: 1 of 4 poles to replace\r\n")
    expect summary.replace("\r\n", "\n").ends_with("\n\n{example_summary}")
  })
}

test "write leaves a folder that has anything in it alone" with scenarios {
  with_example(() => {
    expect run_command("write survey.json out").exit_code == 0
    before = read_file("out/summary.eml")
    expect run_command("write survey.json out") == CommandResult {
      exit_code: 3,
      stderr: "make-ready: can't make the folder out: it already exists\n",
    }

    expect read_file("out/summary.eml") == before
  })
}

test "write leaves a folder with an earlier plan's email alone" with scenarios {
  with_example(() => {
    main_host().run_function(() => io.make_folders("emails"))
    write_file("emails/earlier.eml", "An email from an earlier plan.\n")
    expect run_command("write survey.json emails") == CommandResult {
      exit_code: 3,
      stderr: "make-ready: can't make the folder emails: it already exists\n",
    }

    expect read_file("emails/earlier.eml") == "An email from an earlier plan.\n"
    expect read_file("emails/summary.eml") is none
  })
}

test "whatever fails, write saves every email or none" with scenarios {
  with_example(() => {
    written = simulate(() => run_command("write survey.json out"))
    saved = count_saved_emails()
    expect saved == 3 or (saved == 0 and written.exit_code != 0)
  })
}

test "of two writes to one folder at once, just one succeeds" with scenarios {
  with_example(() => {
    codes = simulate(only: [], () => {
      tasks.map_index(2, _ => run_command("write survey.json out").exit_code)
    })

    expect codes.sorted() == [0, 3]
    expect count_saved_emails() == 3
  })
}
