// The command: reads the three files and prints the report.
import cli
import io
import system
import tzdata
import ./calendar { Calendar }
import ./deposits
import ./mailbox
import ./report
import ./review

// Matches emailed return notices to deposits, and reports the ones that missed the deadline.
data Options {
  mailbox: cli.File,   // the notices, as an mbox file
  deposits: cli.File,  // CSV with the columns reference, amount_cents and presented_at
  holidays: cli.File,  // a date such as 2027-01-18 on each line
  zone: Text,          // the bank's time zone, such as America/New_York
}

Options is cli.Cli {
  mailbox as "MAILBOX", deposits as "DEPOSITS", holidays as "HOLIDAYS", zone as "--zone ZONE"
}

// Each case holds the message for the clerk.
type Failure = bad_input(Text) | unfinished(Text)

fn read_text(file: cli.File) -> Text {
  io.read_text(file.path()) catch e { fail Failure.bad_input("{e.unquoted()}") }
}

fn read_calendar(options: Options) -> Calendar {
  bank_zone = tzdata.load(options.zone)
    else fail Failure.bad_input("{options.zone} isn't a time zone, as America/New_York is")
  text = read_text(options.holidays)
  holidays = calendar.parse_holidays(text) catch e {
    fail Failure.bad_input("{options.holidays.text()}: {e}")
  }

  Calendar { zone: bank_zone, holidays }
}

fn read_deposits(file: cli.File, bank: Calendar) -> deposits.Deposits {
  text = read_text(file)
  deposits.parse(text, bank) catch e { fail Failure.bad_input("{file.text()}: {e}") }
}

fn run(options: Options) {
  bank = read_calendar(options)
  week = read_deposits(options.deposits, bank)
  file = io.read(options.mailbox.path()) catch e { fail Failure.bad_input("{e.unquoted()}") }
  messages = mailbox.read(file) catch e { fail Failure.bad_input("{options.mailbox.text()}: {e}") }

  results = review.review(messages, week)
  io.write_stdout(report.format(results, bank.zone)) catch e {
    fail Failure.unfinished("the report is incomplete: {e.unquoted()}")
  }
}

fn main() -> u8 {
  options = cli.read<Options>("match-returns") catch e { return cli.report(e) }
  run(options) catch failure {
    return match failure {
      :bad_input(message) => io.report(2, "match-returns: {system.unquoted_line(message)}")
      :unfinished(message) => io.report(3, "match-returns: {system.unquoted_line(message)}")
    }
  }

  0
}
