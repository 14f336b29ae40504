// These tests run the real main on a simulated machine.
import server/scenarios {
  CommandResult, check_all_or_nothing, checkpoint, mail_relay_address, main_host, read_file,
  run_command, set_peer, start_command, write_file,
}
import ./scenes/surveys { example }

pub fn with_example(scene: fn()) {
  scenarios.run(main, autostart: false, files: [("survey.json", example)], scene)
}

test "plan prints each pole's strand and moves" with scenarios {
  expected = """
    Pole P-101: new strand at 270 in
    Pole P-102: new strand at 234 in
      Acme Cable: raise from 244 to 246 in
    Pole P-103: needs replacement
    Pole P-104: new strand at 242 in
      Acme Cable: lower from 234 to 230 in
      Valley Telephone: lower from 222 to 218 in
    4 poles, 3 moves, 1 replacement

    """
  with_example(() => {
    expect run_command("plan survey.json") == CommandResult { stdout: expected }
  })
}

test "a reader that goes away ends the tool with 141" with scenarios {
  with_example(() => {
    process = start_command("plan survey.json")
    process.close_output()
    expect process.wait_for_exit(1m) == 141
  })
}

pub const example_summary: Str = """
  To Bright Fiber:

  No arrangement fits your new strand on these poles, so they need replacement:

  Pole P-103

  Once a pole's moves are made, attach your strand at this height, in inches:

  Pole   Strand height
  P-101            270
  P-102            234
  P-104            242

  Dana Reyes

  """

pub fn with_relay(scene: fn()) {
  settings = ["SMTP={mail_relay_address("smtp")}"]
  scenarios.run(
    main,
    autostart: false,
    settings: settings,
    files: [("survey.json", example)],
    scene,
  )
}

test "send mails each attacher its own moves, once" with scenarios {
  expected = """
    notice-1-acme-cable to plant@acme.example: sent
    notice-2-valley-telephone to poles@valleytel.example: sent
    summary to build@bright.example: sent

    """
  with_relay(() => {
    since = checkpoint()
    expect run_command("send survey.json") == CommandResult { stdout: expected }
    expect since.outgoing_calls("MAIL").size == 3
    [notice] = since.outgoing_calls("MAIL poles@valleytel.example") else panic("one was expected")
    expect notice.header("subject") == "Make-ready notice for Bright Fiber: 1 attachment to move"
    expect notice.body.lines().filter(line => line.contains("P-1"))
      == ["P-104  lower         222         218"]
    expect since.outgoing_calls("MAIL build@bright.example").map(mail => mail.body)
      == [example_summary]
  })
}

// Valley Telephone is the new attacher and has a move of its own, and Acme shares its address.
fn write_survey_with_one_address() {
  text = example.utf8_lossy()
    .replace(`"new_attacher": "Bright Fiber"`, `"new_attacher": "Valley Telephone"`)
    .replace("plant@acme.example", "poles@valleytel.example")
  write_file("survey.json", text)
}

// Returns a letter's greeting, and its lines about the example's poles.
pub fn gist(text: Str) -> List<Text> {
  text.lines()
    .filter(line => line.starts_with("To ") or line.contains("P-1"))
    .map(line => copy line)
}

const gists_for_one_address: List<List<Text>> = [
  [
    "To Acme Cable:",
    "P-102  raise         244         246",
    "P-104  lower         234         230",
  ],
  ["To Valley Telephone:", "P-104  lower         222         218"],
  [
    "To Valley Telephone:",
    "Pole P-103",
    "P-101            270",
    "P-102            234",
    "P-104            242",
  ],
]

test "send mails every email, even if they all have the same address" with scenarios {
  with_relay(() => {
    write_survey_with_one_address()
    since = checkpoint()
    expect run_command("send survey.json").exit_code == 0
    expect since.outgoing_calls("MAIL").size == 3
    expect since.outgoing_calls("MAIL poles@valleytel.example").map(mail => gist(mail.body))
      == gists_for_one_address
  })
}

test "write saves every email, even if they all have the same address" with scenarios {
  with_example(() => {
    write_survey_with_one_address()
    expect run_command("write survey.json out").exit_code == 0
    for at, name in ["notice-1-acme-cable", "notice-2-valley-telephone", "summary"] {
      saved = read_file("out/{name}.eml") else panic("{name} is missing")
      expect saved.contains(" <poles@valleytel.example>\r\n")
      expect gist(saved) == gists_for_one_address[at]
    }
  })
}

test "an odd name can't redirect an email, or stop it from being sent or saved" with scenarios {
  name: Text = each(
    "Acme, Inc. <evil@other.example>",
    "Bcc: evil@other.example",
    "../..",
    ".",
    "é".repeat(900),
  )
  with_relay(() => {
    write_file(
      "survey.json",
      example.utf8_lossy().replace("Acme Cable", name).replace("Dana Reyes", name),
    )
    since = checkpoint()
    expect run_command("write survey.json out").exit_code == 0
    expect run_command("send survey.json").exit_code == 0
    expect since.outgoing_calls("MAIL").map(mail => copy (mail.text.words().get(1) else ""))
      == ["plant@acme.example", "poles@valleytel.example", "build@bright.example"]
    notice = since.outgoing_calls("MAIL")[0].body
    expect gist(notice) == ["To {name}:"] + gists_for_one_address[0][1..]
    expect notice.ends_with("\n{name}\n")
  })
}

test "plan and write send nothing" with scenarios {
  with_relay(() => {
    since = checkpoint()
    expect run_command("plan survey.json").exit_code == 0
    expect run_command("write survey.json out").exit_code == 0
    expect since.outgoing_calls("MAIL").is_empty()
  })
}

test "--only sends the named emails, and nothing if a name is wrong" with scenarios {
  with_relay(() => {
    since = checkpoint()
    expect run_command("send survey.json --only summary --only acme") == CommandResult {
      exit_code: 2,
      stderr: "make-ready: no email is named acme. This plan has notice-1-acme-cable, notice-2-valley-telephone, summary\n",
    }

    expect run_command("send survey.json --only summary --only summary")
      == CommandResult { stdout: "summary to build@bright.example: sent\n" }
    expect since.outgoing_calls("MAIL").size == 1
  })
}

test "with SMTP=log, an email isn't reported as sent" with scenarios {
  with_example(() => {
    preview = run_command("SMTP=log send survey.json --only summary")
    expect preview.stdout == "summary to build@bright.example: only printed, since SMTP is log\n"
    expect preview.stderr.contains("Pole P-103")
    expect preview.exit_code == 0
  })
}

test "however it's run, send says sent for just the emails that reach the relay" with scenarios {
  setting: Text = each("", "SMTP=log ", "SMTP=log SMTP_LOGIN=dana:hunter2@127.0.0.1 ")
  options: Text = each("", " --only summary", " --only notice-1-acme-cable --only summary")
  with_relay(() => {
    since = checkpoint()
    lines = run_command("{setting}send survey.json{options}").stdout.lines().map(line => copy line)
    expect not lines.is_empty()
    expect lines.count(line => line.ends_with(": sent")) == since.outgoing_calls("MAIL").size
  })
}

test "send needs a relay" with scenarios {
  with_example(() => {
    expect run_command("send survey.json") == CommandResult {
      exit_code: 2,
      stderr: "make-ready: mail: SMTP isn't set. Set it to your relay's HOST:PORT, or to log to print mail instead of sending it\n",
    }
  })
}

test "a login that can't be used safely is refused, and nothing is sent" with scenarios {
  with_relay(() => {
    since = checkpoint()
    expect run_command("SMTP_LOGIN=dana:hunter2@other.example send survey.json") == CommandResult {
      exit_code: 2,
      stderr: "make-ready: mail: that sign-in is for another host, or has no password\n",
    }

    expect run_command("SMTP_LOGIN=dana:hunter2@127.0.0.1 send survey.json --no-tls")
      == CommandResult {
        exit_code: 2,
        stderr: "make-ready: mail: with_login_from_env can't be used on a relay without TLS\n",
      }

    expect since.outgoing_calls("MAIL").is_empty()
  })
}

test "a relay that's down is tried once, and what's left to send is named" with scenarios {
  expected = """
    notice-1-acme-cable to plant@acme.example: not sent: connection refused
    summary to build@bright.example: not sent: the relay failed earlier

    """
  advice = "to send just what wasn't sent, use --only notice-1-acme-cable --only summary"
  with_relay(() => {
    set_peer("smtp", :down)
    expect run_command("send survey.json --only summary --only notice-1-acme-cable")
      == CommandResult { exit_code: 1, stdout: expected, stderr: "make-ready: {advice}\n" }
  })
}

test "send stops when its output is lost, and says what happened and what's left" with scenarios {
  with_relay(() => {
    since = checkpoint()
    process = start_command("send survey.json")
    process.close_output()
    expect process.wait_for_exit(1m) == 3
    expect process.stderr().split_text("; ").list() == [
      `make-ready: the output is incomplete: "standard output": it's closed`,
      "notice-1-acme-cable to plant@acme.example: sent",
      "to send just what wasn't sent, use --only notice-2-valley-telephone --only summary\n",
    ]
    expect since.outgoing_calls("MAIL").size == 1
  })
}
