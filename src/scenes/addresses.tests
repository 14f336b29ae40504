// Each email reaches its own addressee, whatever the survey's names and addresses are.
import server/scenarios { CommandResult, checkpoint, read_file, run_command }
import /src/main { gist, with_example, with_relay }
import ./surveys { TypedContact, TypedSurvey, example_survey, owned_by, pole }

// Valley Telephone is the new attacher and has a move of its own, and Acme shares its address.
fn write_survey_with_one_address() {
  var typed = example_survey()
  typed.new_attacher = "Valley Telephone"
  typed.attachers[0] = TypedContact { name: "Acme Cable", email: "poles@valleytel.example" }
  typed.save()
}

const gists_for_one_address: List<List<Text>> = [
  [
    "To Acme Cable:",
    "P-102  raise         244         246",
    "P-104  lower         234         230",
  ],
  ["To Valley Telephone:", "P-104  lower         222         218"],
  [
    "To Valley Telephone:",
    "Pole P-103",
    "P-101            270",
    "P-102            234",
    "P-104            242",
  ],
]

test "send mails every email, even if they all have the same address" with scenarios {
  with_relay(() => {
    write_survey_with_one_address()
    since = checkpoint()
    expect run_command("send survey.json").exit_code == 0
    expect since.outgoing_calls("MAIL").size == 3
    expect since.outgoing_calls("MAIL poles@valleytel.example").map(mail => gist(mail.body))
      == gists_for_one_address
  })
}

test "write saves every email, even if they all have the same address" with scenarios {
  with_example(() => {
    write_survey_with_one_address()
    expect run_command("write survey.json out").exit_code == 0
    for at, name in ["notice-1-acme-cable", "notice-2-valley-telephone", "summary"] {
      saved = read_file("out/{name}.eml") else panic("{name} is missing")
      expect saved.contains(" <poles@valleytel.example>\r\n")
      expect gist(saved) == gists_for_one_address[at]
    }
  })
}

test "two attachers with one address get files that are named for each" with scenarios {
  typed = TypedSurvey {
    ..example_survey(),
    attachers: [
      TypedContact { name: "Acme Cable", email: "plant@acme.example" },
      TypedContact { name: "AT&T West, Inc.", email: "joint@poles.example" },
      TypedContact { name: "Bright Fiber", email: "joint@poles.example" },
    ],
    poles: [
      pole(
        "P-1",
        [owned_by("at&t west, inc.", 234), owned_by("Bright Fiber", 222)],
        lowest_power: 282,
      ),
    ],
  }

  expected = """
    notice-2-at-t-west-inc.eml is for joint@poles.example
    notice-3-bright-fiber.eml is for joint@poles.example
    summary.eml is for joint@poles.example

    """
  with_example(() => {
    typed.save()
    expect run_command("write survey.json emails") == CommandResult { stdout: expected }
  })
}

// Both the engineer and Acme Cable get this name.
fn write_survey_with_name(name: Str) {
  var typed = example_survey()
  typed.engineer.name = name
  typed.attachers[0].name = name
  for edit entry in typed.poles {
    for edit attachment in entry.attachments {
      if attachment.owner == "Acme Cable" { attachment.owner = name }
    }
  }

  typed.save()
}

test "an odd name can't redirect an email, or stop it from being sent or saved" with scenarios {
  name: Text = each(
    "Acme, Inc. <evil@other.example>",
    "Bcc: evil@other.example",
    "../..",
    ".",
    "é".repeat(900),
  )
  with_relay(() => {
    write_survey_with_name(name)
    since = checkpoint()
    expect run_command("write survey.json out").exit_code == 0
    expect run_command("send survey.json").exit_code == 0
    expect since.outgoing_calls("MAIL").map(mail => copy (mail.text.words().get(1) else ""))
      == ["plant@acme.example", "poles@valleytel.example", "build@bright.example"]
    notice = since.outgoing_calls("MAIL")[0].body
    expect gist(notice) == ["To {name}:"] + gists_for_one_address[0][1..]
    expect notice.ends_with("\n{name}\n")
  })
}
