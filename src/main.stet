// The command: reads the three files, prints the report, and then marks the mailbox.
import cli
import file_changes
import io
import system
import tzdata
import ./calendar { Calendar }
import ./deposits
import ./mailbox
import ./report
import ./review

// Matches emailed return notices to deposits, and reports the ones that missed the deadline.
data Options {
  mailbox: cli.File,   // the notices, as an mbox file
  deposits: cli.File,  // CSV with the columns reference, amount_cents and presented_at
  holidays: cli.File,  // a date such as 2027-01-18 on each line
  zone: Text,          // the bank's time zone, such as America/New_York
  dry_run: Bool,       // print the report, but mark nothing
  dismiss: List<Int>,  // stop listing what's unmatched or unreadable in message N
}

Options is cli.Cli {
  mailbox as "MAILBOX",
  deposits as "DEPOSITS",
  holidays as "HOLIDAYS",
  zone as "--zone ZONE",
  dismiss as "--dismiss N"
}

// Each case holds the message for the clerk.
type Failure = bad_input(Text) | unfinished(Text)

fn read_text(file: cli.File) -> Text {
  io.read_text(file.path()) catch e { fail Failure.bad_input("{e.unquoted()}") }
}

fn read_calendar(options: Options) -> Calendar {
  bank_zone = tzdata.load(options.zone)
    else fail Failure.bad_input("{options.zone} isn't a time zone, as America/New_York is")
  text = read_text(options.holidays)
  holidays = calendar.parse_holidays(text) catch e {
    fail Failure.bad_input("{options.holidays.text()}: {e}")
  }

  Calendar { zone: bank_zone, holidays }
}

fn read_deposits(file: cli.File, bank: Calendar) -> deposits.Deposits {
  text = read_text(file)
  deposits.parse(text, bank) catch e { fail Failure.bad_input("{file.text()}: {e}") }
}

fn run(options: Options) {
  // The mailbox is the only file that's written, and only once the whole report is out.
  claim never uses files except [
    files.read,
    io.sync_parent,
    file_changes.snapshot,
    file_changes.Snapshot.replace_if_unchanged,
  ]
  claim before file_changes.Snapshot.replace_if_unchanged(_, _, _, _) { io.write_stdout returned _ }
  claim if options.dry_run { file_changes.Snapshot.replace_if_unchanged never called }

  // What's saved is what was read, with marks.
  claim before file_changes.Snapshot.replace_if_unchanged(seen, _, saved, _) {
    any mailbox.add_marks(original, added) returned marked {
      seen.bytes is some(bytes)
        and bytes == original
        and saved == marked
        and any mailbox.Mailbox.insertions(source, _) returned lines {
          source.file == original and lines == added
        }
    }
  }

  bank = read_calendar(options)
  week = read_deposits(options.deposits, bank)
  (path, name) = (options.mailbox.path(), options.mailbox.text())
  snapshot = file_changes.snapshot(path) catch e { fail Failure.bad_input("{e.unquoted()}") }
  file = snapshot.bytes else fail Failure.bad_input("{name}: no such file or folder")
  inbox = mailbox.read(file) catch e { fail Failure.bad_input("{name}: {e}") }

  results = review.review(inbox, week, options.dismiss) catch e {
    fail Failure.bad_input("{name} has no message {e.number}")
  }

  // This comes first, so that the messages are out of memory before the report is laid out.
  insertions = inbox.insertions(results.marks())
  io.write_stdout(report.format(results, bank)) catch e {
    fail Failure.unfinished("the report is incomplete, so nothing was marked: {e.unquoted()}")
  }

  if options.dry_run { return }

  {
    if insertions.is_empty() {
      io.sync_parent(path)  // An earlier run may have stopped just before its save was durable.
    } else {
      snapshot.replace_if_unchanged(path, mailbox.add_marks(file, insertions))
    }
  } catch e {
    why = match e {
      io.Error(error) => "{error.unquoted()}"
      mailbox.Disturbed(error) => "{name}: {error}"
    }

    fail Failure.unfinished("marking failed, so the next run may repeat this report: {why}")
  }
}

fn main() -> u8 {
  options = cli.read<Options>("match-returns") catch e { return cli.report(e) }
  run(options) catch failure {
    return match failure {
      :bad_input(message) => io.report(2, "match-returns: {system.unquoted_line(message)}")
      :unfinished(message) => io.report(3, "match-returns: {system.unquoted_line(message)}")
    }
  }

  0
}
