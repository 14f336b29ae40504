// `send` mails each email once, and says what happened to it. test/send.py has a relay that can
// fail at each step.
import server/scenarios { CommandResult, checkpoint, run_command, set_peer, start_command }
import /src/main { example_summary, with_example, with_relay }
import ./surveys { acme, city, pole, valley, write_survey }

test "send mails each attacher its own moves, once" with scenarios {
  expected = """
    notice-1-acme-cable to plant@acme.example: sent
    notice-2-valley-telephone to poles@valleytel.example: sent
    summary to build@bright.example: sent

    """
  with_relay(() => {
    since = checkpoint()
    expect run_command("send survey.json") == CommandResult { stdout: expected }
    expect since.outgoing_calls("MAIL").size == 3
    [notice] = since.outgoing_calls("MAIL poles@valleytel.example") else panic("one was expected")
    expect notice.header("subject") == "Make-ready notice for Bright Fiber: 1 attachment to move"
    expect notice.body.lines().filter(line => line.contains("P-1"))
      == ["P-104  lower         222         218"]
    expect since.outgoing_calls("MAIL build@bright.example").map(mail => mail.body)
      == [example_summary]
  })
}

test "plan and write send nothing" with scenarios {
  with_relay(() => {
    since = checkpoint()
    expect run_command("plan survey.json").exit_code == 0
    expect run_command("write survey.json out").exit_code == 0
    expect since.outgoing_calls("MAIL").is_empty()
  })
}

test "--only sends the named emails, and nothing if a name is wrong" with scenarios {
  with_relay(() => {
    since = checkpoint()
    expect run_command("send survey.json --only summary --only acme") == CommandResult {
      exit_code: 2,
      stderr: "make-ready: no email is named acme. This plan has notice-1-acme-cable, notice-2-valley-telephone, summary\n",
    }

    expect run_command("send survey.json --only summary --only summary")
      == CommandResult { stdout: "summary to build@bright.example: sent\n" }
    expect since.outgoing_calls("MAIL").size == 1
  })
}

test "a wrong --only name is told just the emails that this plan has" with scenarios {
  with_example(() => {
    write_survey([pole("P-1", [city(264), acme(244), valley(222)])])
    expect run_command("send survey.json --only summary --only acme") == CommandResult {
      exit_code: 2,
      stderr: "make-ready: no email is named acme. This plan has notice-1-acme-cable, summary\n",
    }
  })
}

test "with SMTP=log, an email isn't reported as sent" with scenarios {
  with_example(() => {
    preview = run_command("SMTP=log send survey.json --only summary")
    expect preview.stdout == "summary to build@bright.example: only printed, since SMTP is log\n"
    expect preview.stderr.contains("Pole P-103")
    expect preview.exit_code == 0
  })
}

test "however it's run, send says sent for just the emails that reach the relay" with scenarios {
  setting: Text = each("", "SMTP=log ", "SMTP=log SMTP_LOGIN=dana:hunter2@127.0.0.1 ")
  options: Text = each("", " --only summary", " --only notice-1-acme-cable --only summary")
  with_relay(() => {
    since = checkpoint()
    lines = run_command("{setting}send survey.json{options}").stdout.lines().map(line => copy line)
    expect not lines.is_empty()
    expect lines.count(line => line.ends_with(": sent")) == since.outgoing_calls("MAIL").size
  })
}

test "send needs a relay" with scenarios {
  with_example(() => {
    expect run_command("send survey.json") == CommandResult {
      exit_code: 2,
      stderr: "make-ready: mail: SMTP isn't set. Set it to your relay's HOST:PORT, or to log to print mail instead of sending it\n",
    }
  })
}

test "a login that can't be used safely is refused, and nothing is sent" with scenarios {
  with_relay(() => {
    since = checkpoint()
    expect run_command("SMTP_LOGIN=dana:hunter2@other.example send survey.json") == CommandResult {
      exit_code: 2,
      stderr: "make-ready: mail: that sign-in is for another host, or has no password\n",
    }

    expect run_command("SMTP_LOGIN=dana:hunter2@127.0.0.1 send survey.json --no-tls")
      == CommandResult {
        exit_code: 2,
        stderr: "make-ready: mail: with_login_from_env can't be used on a relay without TLS\n",
      }

    expect since.outgoing_calls("MAIL").is_empty()
  })
}

test "a relay that's down is tried once, and what's left to send is named" with scenarios {
  expected = """
    notice-1-acme-cable to plant@acme.example: not sent: connection refused
    summary to build@bright.example: not sent: the relay failed earlier

    """
  advice = "to send just what wasn't sent, use --only notice-1-acme-cable --only summary"
  with_relay(() => {
    set_peer("smtp", :down)
    expect run_command("send survey.json --only summary --only notice-1-acme-cable")
      == CommandResult { exit_code: 1, stdout: expected, stderr: "make-ready: {advice}\n" }
  })
}

test "send stops when its output is lost, and says what happened and what's left" with scenarios {
  with_relay(() => {
    since = checkpoint()
    process = start_command("send survey.json")
    process.close_output()
    expect process.wait_for_exit(1m) == 3
    expect process.stderr().split_text("; ").list() == [
      `make-ready: the output is incomplete: "standard output": it's closed`,
      "notice-1-acme-cable to plant@acme.example: sent",
      "to send just what wasn't sent, use --only notice-2-valley-telephone --only summary\n",
    ]
    expect since.outgoing_calls("MAIL").size == 1
  })
}
