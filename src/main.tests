// These tests run the real main on a simulated machine.
import file_details
import io
import tasks
import server/scenarios {
  CommandResult, check_all_or_nothing, checkpoint, mail_relay_address, main_host, read_file,
  run_command, set_peer, start_command, write_file,
}
import ./scenes/surveys { example }

pub fn with_example(scene: fn()) {
  scenarios.run(main, autostart: false, files: [("survey.json", example)], scene)
}

test "plan prints each pole's strand and moves" with scenarios {
  expected = """
    Pole P-101: new strand at 270 in
    Pole P-102: new strand at 234 in
      Acme Cable: raise from 244 to 246 in
    Pole P-103: needs replacement
    Pole P-104: new strand at 242 in
      Acme Cable: lower from 234 to 230 in
      Valley Telephone: lower from 222 to 218 in
    4 poles, 3 moves, 1 replacement

    """
  with_example(() => {
    expect run_command("plan survey.json") == CommandResult { stdout: expected }
  })
}

test "a reader that goes away ends the tool with 141" with scenarios {
  with_example(() => {
    process = start_command("plan survey.json")
    process.close_output()
    expect process.wait_for_exit(1m) == 141
  })
}

const example_summary: Str = """
  To Bright Fiber:

  No arrangement fits your new strand on these poles, so they need replacement:

  Pole P-103

  Once a pole's moves are made, attach your strand at this height, in inches:

  Pole   Strand height
  P-101            270
  P-102            234
  P-104            242

  Dana Reyes

  """

test "write saves an email for each attacher with moves, and the summary" with scenarios {
  expected = """
    notice-1-acme-cable.eml is for plant@acme.example
    notice-2-valley-telephone.eml is for poles@valleytel.example
    summary.eml is for build@bright.example

    """
  with_example(() => {
    expect run_command("write survey.json out") == CommandResult { stdout: expected }
    notice = read_file("out/notice-1-acme-cable.eml") else panic("the notice is missing")
    expect notice.contains("From: Dana Reyes <dana@poles.example>\r\n")
    expect notice.contains("To: Acme Cable <plant@acme.example>\r\n")
    expect notice.lines().filter(line => line.contains("P-1"))
      == ["P-102  raise         244         246", "P-104  lower         234         230"]
    summary = read_file("out/summary.eml") else panic("the summary is missing")
    expect summary.contains("Subject: Make-ready summary: 1 of 4 poles to replace\r\n")
    expect summary.replace("\r\n", "\n").ends_with("\n\n{example_summary}")
  })
}

test "write leaves a folder that has anything in it alone" with scenarios {
  with_example(() => {
    expect run_command("write survey.json out").exit_code == 0
    before = read_file("out/summary.eml")
    expect run_command("write survey.json out") == CommandResult {
      exit_code: 3,
      stderr: "make-ready: can't make the folder out: it already exists\n",
    }

    expect read_file("out/summary.eml") == before
  })
}

fn count_saved_emails() -> Int {
  names = ["notice-1-acme-cable", "notice-2-valley-telephone", "summary"]
  names.count(name => read_file("out/{name}.eml") is some(text) and text.ends_with("Reyes\r\n"))
}

test "whatever fails, write saves every email or none" with scenarios {
  with_example(() => {
    written = simulate(() => run_command("write survey.json out"))
    saved = count_saved_emails()
    expect saved == 3 or (saved == 0 and written.exit_code != 0)
  })
}

test "of two writes to one folder at once, just one succeeds" with scenarios {
  with_example(() => {
    codes = simulate(only: [], () => {
      tasks.map_index(2, _ => run_command("write survey.json out").exit_code)
    })

    expect codes.sorted() == [0, 3]
    expect count_saved_emails() == 3
  })
}

pub fn with_relay(scene: fn()) {
  settings = ["SMTP={mail_relay_address("smtp")}"]
  scenarios.run(
    main,
    autostart: false,
    settings: settings,
    files: [("survey.json", example)],
    scene,
  )
}

test "send mails each attacher its own moves, once" with scenarios {
  expected = """
    notice-1-acme-cable to plant@acme.example: sent
    notice-2-valley-telephone to poles@valleytel.example: sent
    summary to build@bright.example: sent

    """
  with_relay(() => {
    since = checkpoint()
    expect run_command("send survey.json") == CommandResult { stdout: expected }
    expect since.outgoing_calls("MAIL").size == 3
    [notice] = since.outgoing_calls("MAIL poles@valleytel.example") else panic("one was expected")
    expect notice.header("subject") == "Make-ready notice for Bright Fiber: 1 attachment to move"
    expect notice.body.lines().filter(line => line.contains("P-1"))
      == ["P-104  lower         222         218"]
    expect since.outgoing_calls("MAIL build@bright.example").map(mail => mail.body)
      == [example_summary]
  })
}

// Valley Telephone is the new attacher and has a move of its own, and Acme shares its address.
fn write_survey_with_one_address() {
  text = example.utf8_lossy()
    .replace(`"new_attacher": "Bright Fiber"`, `"new_attacher": "Valley Telephone"`)
    .replace("plant@acme.example", "poles@valleytel.example")
  write_file("survey.json", text)
}

// Returns a letter's greeting, and its lines about the example's poles.
pub fn gist(text: Str) -> List<Text> {
  text.lines()
    .filter(line => line.starts_with("To ") or line.contains("P-1"))
    .map(line => copy line)
}

const gists_for_one_address: List<List<Text>> = [
  [
    "To Acme Cable:",
    "P-102  raise         244         246",
    "P-104  lower         234         230",
  ],
  ["To Valley Telephone:", "P-104  lower         222         218"],
  [
    "To Valley Telephone:",
    "Pole P-103",
    "P-101            270",
    "P-102            234",
    "P-104            242",
  ],
]

test "send mails every email, even if they all have the same address" with scenarios {
  with_relay(() => {
    write_survey_with_one_address()
    since = checkpoint()
    expect run_command("send survey.json").exit_code == 0
    expect since.outgoing_calls("MAIL").size == 3
    expect since.outgoing_calls("MAIL poles@valleytel.example").map(mail => gist(mail.body))
      == gists_for_one_address
  })
}

test "write saves every email, even if they all have the same address" with scenarios {
  with_example(() => {
    write_survey_with_one_address()
    expect run_command("write survey.json out").exit_code == 0
    for at, name in ["notice-1-acme-cable", "notice-2-valley-telephone", "summary"] {
      saved = read_file("out/{name}.eml") else panic("{name} is missing")
      expect saved.contains(" <poles@valleytel.example>\r\n")
      expect gist(saved) == gists_for_one_address[at]
    }
  })
}

test "an odd name can't redirect an email, or stop it from being sent or saved" with scenarios {
  name: Text = each(
    "Acme, Inc. <evil@other.example>",
    "Bcc: evil@other.example",
    "../..",
    ".",
    "é".repeat(900),
  )
  with_relay(() => {
    write_file(
      "survey.json",
      example.utf8_lossy().replace("Acme Cable", name).replace("Dana Reyes", name),
    )
    since = checkpoint()
    expect run_command("write survey.json out").exit_code == 0
    expect run_command("send survey.json").exit_code == 0
    expect since.outgoing_calls("MAIL").map(mail => copy (mail.text.words().get(1) else ""))
      == ["plant@acme.example", "poles@valleytel.example", "build@bright.example"]
    notice = since.outgoing_calls("MAIL")[0].body
    expect gist(notice) == ["To {name}:"] + gists_for_one_address[0][1..]
    expect notice.ends_with("\n{name}\n")
  })
}

test "plan and write send nothing" with scenarios {
  with_relay(() => {
    since = checkpoint()
    expect run_command("plan survey.json").exit_code == 0
    expect run_command("write survey.json out").exit_code == 0
    expect since.outgoing_calls("MAIL").is_empty()
  })
}

test "--only sends the named emails, and nothing if a name is wrong" with scenarios {
  with_relay(() => {
    since = checkpoint()
    expect run_command("send survey.json --only summary --only acme") == CommandResult {
      exit_code: 2,
      stderr: "make-ready: no email is named acme. This plan has notice-1-acme-cable, notice-2-valley-telephone, summary\n",
    }

    expect run_command("send survey.json --only summary --only summary")
      == CommandResult { stdout: "summary to build@bright.example: sent\n" }
    expect since.outgoing_calls("MAIL").size == 1
  })
}

test "with SMTP=log, an email isn't reported as sent" with scenarios {
  with_example(() => {
    preview = run_command("SMTP=log send survey.json --only summary")
    expect preview.stdout == "summary to build@bright.example: only printed, since SMTP is log\n"
    expect preview.stderr.contains("Pole P-103")
    expect preview.exit_code == 0
  })
}

test "however it's run, send says sent for just the emails that reach the relay" with scenarios {
  setting: Text = each("", "SMTP=log ", "SMTP=log SMTP_LOGIN=dana:hunter2@127.0.0.1 ")
  options: Text = each("", " --only summary", " --only notice-1-acme-cable --only summary")
  with_relay(() => {
    since = checkpoint()
    lines = run_command("{setting}send survey.json{options}").stdout.lines().map(line => copy line)
    expect not lines.is_empty()
    expect lines.count(line => line.ends_with(": sent")) == since.outgoing_calls("MAIL").size
  })
}

test "send needs a relay" with scenarios {
  with_example(() => {
    expect run_command("send survey.json") == CommandResult {
      exit_code: 2,
      stderr: "make-ready: mail: SMTP isn't set. Set it to your relay's HOST:PORT, or to log to print mail instead of sending it\n",
    }
  })
}

test "a login that can't be used safely is refused, and nothing is sent" with scenarios {
  with_relay(() => {
    since = checkpoint()
    expect run_command("SMTP_LOGIN=dana:hunter2@other.example send survey.json") == CommandResult {
      exit_code: 2,
      stderr: "make-ready: mail: that sign-in is for another host, or has no password\n",
    }

    expect run_command("SMTP_LOGIN=dana:hunter2@127.0.0.1 send survey.json --no-tls")
      == CommandResult {
        exit_code: 2,
        stderr: "make-ready: mail: with_login_from_env can't be used on a relay without TLS\n",
      }

    expect since.outgoing_calls("MAIL").is_empty()
  })
}

test "a relay that's down is tried once, and what's left to send is named" with scenarios {
  expected = """
    notice-1-acme-cable to plant@acme.example: not sent: connection refused
    summary to build@bright.example: not sent: the relay failed earlier

    """
  advice = "to send just what wasn't sent, use --only notice-1-acme-cable --only summary"
  with_relay(() => {
    set_peer("smtp", :down)
    expect run_command("send survey.json --only summary --only notice-1-acme-cable")
      == CommandResult { exit_code: 1, stdout: expected, stderr: "make-ready: {advice}\n" }
  })
}

test "send stops when its output is lost, and says what happened and what's left" with scenarios {
  with_relay(() => {
    since = checkpoint()
    process = start_command("send survey.json")
    process.close_output()
    expect process.wait_for_exit(1m) == 3
    expect process.stderr().split_text("; ").list() == [
      `make-ready: the output is incomplete: "standard output": it's closed`,
      "notice-1-acme-cable to plant@acme.example: sent",
      "to send just what wasn't sent, use --only notice-2-valley-telephone --only summary\n",
    ]
    expect since.outgoing_calls("MAIL").size == 1
  })
}

data Access { mode: Int, group: Int }

const team_access = Access { mode: 0o2770, group: 50 }

fn make_folder_with(access: Access) {
  main_host().run_function(() => {
    io.make_folders("out")
    file_details.chown("out", none, access.group)
    file_details.chmod("out", access.mode)
  })
}

// The sync keeps a power cut from undoing the test's own setup.
fn make_team_folder() {
  make_folder_with(team_access)
  main_host().run_function(() => io.sync("out"))
}

fn names_in(path: Path) -> List<Text> { main_host().run_function(() => io.list_names(path)) }

fn access_of(path: Path) -> Access? {
  found = try main_host().run_function(() => file_details.metadata(path, follow: false))
  Access { mode: found.mode, group: found.group }
}

test "write keeps a team's folder open to the team" with scenarios {
  name: Text = each("out", "out/", "./out//")
  with_example(() => {
    make_team_folder()
    expect run_command("write survey.json {name}").exit_code == 0
    expect count_saved_emails() == 3
    expect names_in("out").size == 3
    expect access_of("out") == team_access
    expect access_of("out/summary.eml") == Access { mode: 0o644, group: team_access.group }
  })
}

type Mode = Int where 0 <= it <= 0o7777

test "a folder keeps its mode and group, or is refused" (
  drawn: Mode,
  is_open: Bool,
  is_root: Bool,
  is_own_group: Bool,
) with scenarios {
  mode = if is_open { drawn | 0o700 } else { drawn }
  access = Access { mode, group: if is_own_group { 0 } else { 50 } }
  with_example(() => {
    make_folder_with(access)
    if not is_root { give_folder_to_user() }
    before = names_in(".")
    written = run_command("write survey.json out")
    expect access_of("out") == access

    // The user has to be able to fill the folder, and to give a new one its group.
    can_keep = mode & 0o700 == 0o700 and (is_root or is_own_group)
    expect (written.exit_code, count_saved_emails()) == if can_keep { (0, 3) } else { (3, 0) }
    expect names_in(".") == before
  })
}

// From now on, commands are run by the folder's owner, who isn't root and is only in group 0.
fn give_folder_to_user() {
  main_host().run_function(() => file_details.chown("out", 1000, none))
  main_host().edit_disk(disk => { disk.user = 1000 })
}

test "write says so if it can't keep a folder's group" with scenarios {
  with_example(() => {
    make_team_folder()
    give_folder_to_user()
    expect run_command("write survey.json out") == CommandResult {
      exit_code: 3,
      stderr: "make-ready: can't make the folder out: its mode and group can't be kept: access is denied\n",
    }
  })
}

test "write fills a folder on a disk whose modes can't be set" with scenarios {
  with_example(() => {
    main_host().edit_disk(disk => { disk.fixed_mode = 0o777 })
    main_host().run_function(() => io.make_folders("out"))
    expect run_command("write survey.json out").exit_code == 0
    expect count_saved_emails() == 3
  })
}

test "whatever fails, a folder keeps its mode and group, with every email or none" with scenarios {
  with_example(() => {
    make_team_folder()
    written = simulate(() => run_command("write survey.json out"))
    expect access_of("out") == team_access
    saved = count_saved_emails()
    expect saved == 3 or (saved == 0 and written.exit_code != 0)
  })
}

test "a write that's cut short leaves the folder for the next one to fill" with scenarios {
  with_example(() => {
    make_team_folder()
    check_all_or_nothing("write survey.json out")
  })
}

test "of two writes to a team's folder at once, one succeeds and it stays the team's"
    with scenarios {
  with_example(() => {
    make_team_folder()
    codes = simulate(only: [], () => {
      tasks.map_index(2, _ => run_command("write survey.json out").exit_code)
    })

    expect codes.sorted() == [0, 3]
    expect count_saved_emails() == 3
    expect access_of("out") == team_access
  })
}
