// Chooses the letters that `send` was asked for, sends each once, and tells the user what happened
// and what's left to send.
import io
import printf
import mailing/letters { Letter }
import mailing/sending { Delivery, Mailer }
import ./failure { Failure }

// Returns the letters with these names, or all of them if there are no names.
pub fn select(take letters: List<Letter>, names: [Text]) -> List<Letter> {
  claim fails == names.any(name => not letters.any(letter => letter.name == name))
  claim if succeeds {
    result == letters.filter(letter => names.is_empty() or names.has(letter.name))
  }

  for name in names {
    if not letters.any(letter => letter.name == name) {
      known = letters.map(letter => letter.name).join(", ")
      fail Failure.bad_input("no email is named {name}. This plan has {known}")
    }
  }

  if not names.is_empty() { letters.retain(letter => names.has(letter.name)) }
  letters
}

// Prints a line for each letter as it goes, and fails unless all of them were sent.
pub fn send_letters(edit mailer: Mailer, letters: [Letter]) {
  // Each letter is tried once and in order, whoever it's for, and success means that all were sent,
  // or printed if SMTP is log.
  claim before Mailer.send(_, letter) { letters.get(Mailer.send.calls.size) == letter }
  claim if succeeds { Mailer.send.calls.size == letters.size }
  claim if succeeds {
    every Mailer.send(_, _) returned delivery { delivery is :sent | :printed }
  }

  // The advice goes by what really happened to each letter.
  claim before resend_advice(all, outcomes) {
    all == letters
      and outcomes.size == Mailer.send.calls.size
      and every at, outcome in outcomes { Mailer.send.calls[at].result == outcome }
  }

  // Each thing that's printed is one line with no ASCII control characters, whatever the relay
  // says.
  claim before io.write_stdout(line) {
    line.size > 0 and every byte in line[..line.size - 1] { byte >= ' ' and byte != 127 }
  }

  var deliveries = List<Delivery>()
  for letter in letters {
    invariant every Mailer.send(_, _) returned delivery { deliveries.has(delivery) }

    delivery = mailer.send(letter)
    line = status_line(letter, delivery)
    deliveries.push(delivery)

    // Unlike main's `print`, this doesn't end the program at a closed pipe, which would lose the
    // advice. It's a cleanup so that it still prints after Ctrl-C.
    as_cleanup(() => io.write_stdout("{line}\n")) catch e {
      advice = resend_advice(letters, deliveries).map(text => "; {text}") else ""
      fail Failure.output_failed("the output is incomplete: {e}; {line}{advice}")
    }
  }

  if deliveries.all(delivery => delivery is :sent | :printed) { return }
  problem = resend_advice(letters, deliveries) else "the relay didn't confirm every email"
  fail Failure.undelivered(problem)
}

fn status_line(letter: Letter, delivery: Delivery) -> Text {
  outcome: Text = match delivery {
    :sent => "sent"
    :printed => "only printed, since SMTP is log"
    :not_sent(reason) => "not sent: {reason}"
    :unknown(reason) => "may have been sent: {reason}"
  }

  printf.replace_control_chars("{letter.name} to {letter.to.address.as_str()}: {outcome}")
}

// `deliveries` says what happened to the first letters, and the rest weren't tried.
fn resend_advice(letters: [Letter], deliveries: [Delivery]) -> Text? {
  // It names just the letters that the relay can't have, so following it sends nothing twice.
  spec unsent = range_list(0, letters.size).filter(at => not may_have_gone(at, deliveries))
  claim (result is none) == unsent.is_empty()
  claim if result is some(advice) {
    advice == "to send just what wasn't sent, use" + unsent.flat_map(at => only_option(letters, at))
  }

  var options = ""
  for at, letter in letters {
    invariant options == range_list(0, at)
      .filter(i => not may_have_gone(i, deliveries))
      .flat_map(i => only_option(letters, i))
    invariant options.is_empty()
      == range_list(0, at).filter(i => not may_have_gone(i, deliveries)).is_empty()

    if at >= deliveries.size or deliveries[at] is :not_sent(_) | :printed {
      options.add(" --only {letter.name}")
    }
  }

  if options.is_empty() { return none }
  "to send just what wasn't sent, use{options}"
}

spec fn may_have_gone(at: Int, deliveries: [Delivery]) -> Bool {
  deliveries.get(at) is some(:sent | :unknown(_))
}

spec fn only_option(letters: [Letter], at: Int) -> [u8] {
  if letters.get(at) is some(letter) { " --only " + letter.name } else { [] }
}
