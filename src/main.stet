// The make-ready command, which reads a survey, plans it and does what was asked with the plan.
import cli
import io
import printf
import sockets
import survey { Survey }
import system
import mailing/letters { Letter, letters_for }
import mailing/outbox
import mailing/sending { Delivery, Mailer }
import planner/planning { Plan, plan_survey }
import survey/reading { read_survey }
import ./report

// The claims on `send_emails` and on what it calls cover all the mail that's sent.
claim never uses network except [Mailer.send]
claim never uses Mailer.send except [send_letters]
claim never uses send_letters except [send_emails]

// No email is saved or sent until the warnings of the plan that it's from have been printed.
claim before outbox.save_letters(_, letters, _) {
  any print_warnings(plan, surveyed) returned _ { letters == letters_for(plan, surveyed) }
}

claim before send_letters(_, letters) {
  any print_warnings(plan, surveyed) returned _ {
    every letter in letters { letters_for(plan, surveyed).has(letter) }
  }
}

// Plans the fewest attachment moves that make room for a new strand on the poles of a survey.
data Options { command: Command }

type Command =
  | plan(survey: cli.File)                     // print the plan
  | write(survey: cli.File, folder: cli.File)  // save the emails in a new folder
  | send(survey: cli.File, SendOptions)        // send the emails through the relay at $SMTP

data SendOptions {
  only: List<Text>,  // send just this email, such as summary or notice-1-acme-cable
  no_tls: Bool,      // for a relay on this machine that has no TLS
}

Options is cli.Cli { command as "COMMAND" }
SendOptions is cli.Cli { only as "--only NAME" }

// Each case holds the message for the user.
type Failure = undelivered(Text) | bad_input(Text) | output_failed(Text)

fn load_survey(path: Path) -> Survey {
  text = io.read_text(path) catch e { fail Failure.bad_input("{e}") }
  read_survey(text) catch e { fail Failure.bad_input(e.message) }
}

fn print(text: Str) {
  io.with_stdout(add => add(text)) catch e {
    fail Failure.output_failed("the output is incomplete: {e}")
  }
}

fn print_plan(surveyed: Survey) {
  plan = plan_survey(surveyed)
  print(report.describe(plan, surveyed))
  print_warnings(plan, surveyed)
}

fn print_warnings(plan: Plan, surveyed: Survey) {
  for warning in report.warnings_of(plan, surveyed) {
    io.print_error("make-ready: warning: {warning}")
  }
}

fn write_emails(surveyed: Survey, folder: Path) {
  plan = plan_survey(surveyed)
  print_warnings(plan, surveyed)
  letters = letters_for(plan, surveyed)
  outbox.save_letters(folder, letters, surveyed.engineer) catch e {
    fail Failure.output_failed("can't make the folder {folder}: {e}")
  }

  for letter in letters {
    print("{outbox.file_name(letter)} is for {letter.to.address.as_str()}\n")
  }
}

fn send_emails(surveyed: Survey, options: SendOptions) {
  // What's sent is the survey's letters, or those of them that were asked for.
  claim before send_letters(_, letters) {
    letters == letters_for(plan_survey(surveyed), surveyed)
      .filter(letter => options.only.is_empty() or options.only.has(letter.name))
  }

  claim send_letters.calls.size <= 1
  claim if succeeds { send_letters returned _ }

  plan = plan_survey(surveyed)
  print_warnings(plan, surveyed)
  letters = select(letters_for(plan, surveyed), options.only)
  var mailer = Mailer.from_env(surveyed.engineer, uses_tls: not options.no_tls) catch e {
    fail Failure.bad_input("{e}")
  }

  send_letters(edit mailer, letters)
}

fn send_letters(edit mailer: Mailer, letters: [Letter]) {
  // Each letter is tried once and in order, whoever it's for, and success means that all were sent,
  // or printed if SMTP is log.
  claim before Mailer.send(_, letter) { letters.get(Mailer.send.calls.size) == letter }
  claim if succeeds { Mailer.send.calls.size == letters.size }
  claim if succeeds {
    every Mailer.send(_, _) returned delivery { delivery is :sent | :printed }
  }

  // The advice goes by what really happened to each letter.
  claim before resend_advice(all, outcomes) {
    all == letters
      and outcomes.size == Mailer.send.calls.size
      and every at, outcome in outcomes { Mailer.send.calls[at].result == outcome }
  }

  // Each thing that's printed is one line with no ASCII control characters, whatever the relay
  // says.
  claim before io.write_stdout(line) {
    line.size > 0 and every byte in line[..line.size - 1] { byte >= ' ' and byte != 127 }
  }

  var deliveries = List<Delivery>()
  for letter in letters {
    invariant every Mailer.send(_, _) returned delivery { deliveries.has(delivery) }

    delivery = mailer.send(letter)
    line = status_line(letter, delivery)
    deliveries.push(delivery)

    // Unlike `print`, this doesn't end the program at a closed pipe, which would lose the advice.
    // It's a cleanup so that it still prints after Ctrl-C.
    as_cleanup(() => io.write_stdout("{line}\n")) catch e {
      advice = resend_advice(letters, deliveries).map(text => "; {text}") else ""
      fail Failure.output_failed("the output is incomplete: {e}; {line}{advice}")
    }
  }

  if deliveries.all(delivery => delivery is :sent | :printed) { return }
  problem = resend_advice(letters, deliveries) else "the relay didn't confirm every email"
  fail Failure.undelivered(problem)
}

fn status_line(letter: Letter, delivery: Delivery) -> Text {
  outcome: Text = match delivery {
    :sent => "sent"
    :printed => "only printed, since SMTP is log"
    :not_sent(reason) => "not sent: {reason}"
    :unknown(reason) => "may have been sent: {reason}"
  }

  printf.replace_control_chars("{letter.name} to {letter.to.address.as_str()}: {outcome}")
}

// `deliveries` says what happened to the first letters, and the rest weren't tried.
fn resend_advice(letters: [Letter], deliveries: [Delivery]) -> Text? {
  // It names just the letters that the relay can't have, so following it sends nothing twice.
  spec unsent = range_list(0, letters.size).filter(at => not may_have_gone(at, deliveries))
  claim (result is none) == unsent.is_empty()
  claim if result is some(advice) {
    advice == "to send just what wasn't sent, use" + unsent.flat_map(at => only_option(letters, at))
  }

  var options = ""
  for at, letter in letters {
    invariant options == range_list(0, at)
      .filter(i => not may_have_gone(i, deliveries))
      .flat_map(i => only_option(letters, i))
    invariant options.is_empty()
      == range_list(0, at).filter(i => not may_have_gone(i, deliveries)).is_empty()

    if at >= deliveries.size or deliveries[at] is :not_sent(_) | :printed {
      options.add(" --only {letter.name}")
    }
  }

  if options.is_empty() { return none }
  "to send just what wasn't sent, use{options}"
}

spec fn may_have_gone(at: Int, deliveries: [Delivery]) -> Bool {
  deliveries.get(at) is some(:sent | :unknown(_))
}

spec fn only_option(letters: [Letter], at: Int) -> [u8] {
  if letters.get(at) is some(letter) { " --only " + letter.name } else { [] }
}

// Returns the letters with these names, or all of them if there are no names.
fn select(take letters: List<Letter>, names: [Text]) -> List<Letter> {
  claim fails == names.any(name => not letters.any(letter => letter.name == name))
  claim if succeeds {
    result == letters.filter(letter => names.is_empty() or names.has(letter.name))
  }

  for name in names {
    if not letters.any(letter => letter.name == name) {
      known = letters.map(letter => letter.name).join(", ")
      fail Failure.bad_input("no email is named {name}. This plan has {known}")
    }
  }

  if not names.is_empty() { letters.retain(letter => names.has(letter.name)) }
  letters
}

fn run(command: Command) {
  match command {
    :plan(file) => print_plan(load_survey(file.path()))
    :write(file, folder) => write_emails(load_survey(file.path()), folder.path())
    :send(file, options) => {
      surveyed = load_survey(file.path())

      // A signal makes each send that's left give up at once, so every email is still reported. If
      // that's a failure, the program ends by the signal once it has said so.
      _ = sockets.until_signal([:int, :term, :hup], 5s, () => send_emails(surveyed, options))
    }
  }
}

fn report_error(exit_code: u8, message: Str) -> u8 {
  io.report(exit_code, "make-ready: {system.unquoted_line(message)}")
}

fn main() -> u8 {
  options = cli.read<Options>("make-ready") catch e { return cli.report(e) }
  run(options.command) catch failure {
    return match failure {
      :undelivered(message) => report_error(1, message)
      :bad_input(message) => report_error(2, message)
      :output_failed(message) => report_error(3, message)
    }
  }

  0
}
