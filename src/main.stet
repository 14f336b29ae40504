// The make-ready command, which reads a survey, plans it and does what was asked with the plan.
import cli
import io
import survey { Survey }
import system
import mailing/letters { letters_for }
import mailing/outbox
import planner/planning { plan_survey }
import survey/reading { read_survey }
import ./report

// Plans the fewest attachment moves that make room for a new strand on each pole of a survey.
data Options { command: Command }

type Command =
  | plan(survey: cli.File)                     // print the plan
  | write(survey: cli.File, folder: cli.File)  // save the emails in a new folder

Options is cli.Cli { command as "COMMAND" }

// Each case holds the message for the user.
type Failure = bad_input(Text) | output_failed(Text)

fn load_survey(path: Path) -> Survey {
  text = io.read_text(path) catch e { fail Failure.bad_input("{e}") }
  read_survey(text) catch e { fail Failure.bad_input(e.message) }
}

fn print(text: Str) {
  io.with_stdout(add => add(text)) catch e {
    fail Failure.output_failed("the output is incomplete: {e}")
  }
}

fn print_plan(surveyed: Survey) { print(report.describe(plan_survey(surveyed), surveyed)) }

fn write_emails(surveyed: Survey, folder: Path) {
  letters = letters_for(plan_survey(surveyed), surveyed)
  outbox.save_letters(folder, letters, surveyed.engineer) catch e {
    fail Failure.output_failed("can't make the folder {folder}: {e}")
  }

  for letter in letters {
    print("{outbox.file_name(letter)} is for {letter.to.address.as_str()}\n")
  }
}

fn run(command: Command) {
  match command {
    :plan(file) => print_plan(load_survey(file.path()))
    :write(file, folder) => write_emails(load_survey(file.path()), folder.path())
  }
}

fn report_error(exit_code: u8, message: Str) -> u8 {
  io.report(exit_code, "make-ready: {system.unquoted_line(message)}")
}

fn main() -> u8 {
  options = cli.read<Options>("make-ready") catch e { return cli.report(e) }
  run(options.command) catch failure {
    return match failure {
      :bad_input(message) => report_error(2, message)
      :output_failed(message) => report_error(3, message)
    }
  }

  0
}
