// The make-ready command, which reads a survey, plans it and does what was asked with the plan.
import cli
import io
import sockets
import survey { Survey }
import system
import mailing/letters { letters_for }
import mailing/outbox
import mailing/sending { Mailer }
import planner/planning { Plan, plan_survey }
import survey/reading { read_survey }
import ./dispatch { select, send_letters }
import ./failure { Failure }
import ./report

// The claims on `send_emails` and on what it calls cover all the mail that's sent.
claim never uses network except [Mailer.send]
claim never uses Mailer.send except [send_letters]
claim never uses send_letters except [send_emails]

// No email is saved or sent until the warnings of the plan that it's from have been printed.
claim before outbox.save_letters(_, letters, _) {
  any print_warnings(plan, surveyed) returned _ { letters == letters_for(plan, surveyed) }
}

claim before send_letters(_, letters) {
  any print_warnings(plan, surveyed) returned _ {
    every letter in letters { letters_for(plan, surveyed).has(letter) }
  }
}

// Plans the fewest attachment moves that make room for a new strand on the poles of a survey.
data Options { command: Command }

type Command =
  | plan(survey: cli.File)                     // print the plan
  | write(survey: cli.File, folder: cli.File)  // save the emails in a new folder
  | send(survey: cli.File, SendOptions)        // send the emails through the relay at $SMTP

data SendOptions {
  only: List<Text>,  // send just this email, such as summary or notice-1-acme-cable
  no_tls: Bool,      // for a relay on this machine that has no TLS
}

Options is cli.Cli { command as "COMMAND" }
SendOptions is cli.Cli { only as "--only NAME" }

fn main() -> u8 {
  options = cli.read<Options>("make-ready") catch e { return cli.report(e) }
  run(options.command) catch failure {
    return match failure {
      :undelivered(message) => report_error(1, message)
      :bad_input(message) => report_error(2, message)
      :output_failed(message) => report_error(3, message)
    }
  }

  0
}

fn report_error(exit_code: u8, message: Str) -> u8 {
  io.report(exit_code, "make-ready: {system.unquoted_line(message)}")
}

fn run(command: Command) {
  match command {
    :plan(file) => print_plan(load_survey(file.path()))
    :write(file, folder) => write_emails(load_survey(file.path()), folder.path())
    :send(file, options) => {
      surveyed = load_survey(file.path())

      // A signal makes each send that's left give up at once, so every email is still reported. If
      // that's a failure, the program ends by the signal once it has said so.
      _ = sockets.until_signal([:int, :term, :hup], 5s, () => send_emails(surveyed, options))
    }
  }
}

fn print_plan(surveyed: Survey) {
  plan = plan_survey(surveyed)
  print(report.describe(plan, surveyed))
  print_warnings(plan, surveyed)
}

fn write_emails(surveyed: Survey, folder: Path) {
  plan = plan_survey(surveyed)
  print_warnings(plan, surveyed)
  letters = letters_for(plan, surveyed)
  outbox.save_letters(folder, letters, surveyed.engineer) catch e {
    fail Failure.output_failed("can't make the folder {folder}: {e}")
  }

  for letter in letters {
    print("{outbox.file_name(letter)} is for {letter.to.address.as_str()}\n")
  }
}

fn send_emails(surveyed: Survey, options: SendOptions) {
  // What's sent is the survey's letters, or those of them that were asked for.
  claim before send_letters(_, letters) {
    letters == letters_for(plan_survey(surveyed), surveyed)
      .filter(letter => options.only.is_empty() or options.only.has(letter.name))
  }

  claim send_letters.calls.size <= 1
  claim if succeeds { send_letters returned _ }

  plan = plan_survey(surveyed)
  print_warnings(plan, surveyed)
  letters = select(letters_for(plan, surveyed), options.only)
  var mailer = Mailer.from_env(surveyed.engineer, uses_tls: not options.no_tls) catch e {
    fail Failure.bad_input("{e}")
  }

  send_letters(edit mailer, letters)
}

fn load_survey(path: Path) -> Survey {
  text = io.read_text(path) catch e { fail Failure.bad_input("{e}") }
  read_survey(text) catch e { fail Failure.bad_input(e.message) }
}

fn print(text: Str) {
  io.with_stdout(add => add(text)) catch e {
    fail Failure.output_failed("the output is incomplete: {e}")
  }
}

fn print_warnings(plan: Plan, surveyed: Survey) {
  for warning in report.warnings_of(plan, surveyed) {
    io.print_error("make-ready: warning: {warning}")
  }
}
