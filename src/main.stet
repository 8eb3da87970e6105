// The command: reads the files, prints the report, and then marks the mailbox.
import cli
import file_changes
import io
import system
import tzdata
import unicode
import ./calendar { Calendar }
import ./correspondents { Correspondents, Name }
import ./deposits
import ./excerpt
import ./mailbox
import ./report
import ./review

// Matches emailed return notices to deposits, and reports the ones that missed the deadline.
data Options {
  mailbox: cli.File,  // the notices, as an mbox file
  deposits: cli.File,  // CSV with the columns reference, amount_cents and presented_at
  holidays: cli.File,  // a date such as 2027-01-18 on each line
  zone: Text,  // the bank's time zone, such as America/New_York
  dry_run: Bool,  // print the report, but mark nothing
  dismiss: List<Int>,  // stop listing what's unmatched or unreadable in message N
  correspondents: cli.File?,  // CSV with the columns name and address; only their notices match
  credit: List<Text>,  // in this run, message N's notices that have no correspondent are NAME's
  only: Text?,  // report and mark only this correspondent's notices
}

Options is cli.Cli {
  mailbox as "MAILBOX",
  deposits as "DEPOSITS",
  holidays as "HOLIDAYS",
  zone as "--zone ZONE",
  dismiss as "--dismiss N",
  correspondents as "--correspondents FILE",
  credit as "--credit N=NAME",
  only as "--only NAME"
}

// Each case holds the message for the clerk.
type Failure = bad_input(Text) | unfinished(Text)

fn read_text(file: cli.File) -> Text {
  io.read_text(file.path()) catch e { fail Failure.bad_input("{e.unquoted()}") }
}

fn read_calendar(options: Options) -> Calendar {
  claim if succeeds {
    tzdata.load(options.zone) is some(bank_zone)
      and identical(result.zone, bank_zone)
      and any calendar.parse_holidays(_) returned listed { result.holidays == listed }
  }

  bank_zone = tzdata.load(options.zone)
    else fail Failure.bad_input("{options.zone} isn't a time zone, as America/New_York is")
  text = read_text(options.holidays)
  holidays = calendar.parse_holidays(text) catch e {
    fail Failure.bad_input("{options.holidays.text()}: {e}")
  }

  Calendar { zone: bank_zone, holidays }
}

fn read_deposits(file: cli.File, bank: Calendar) -> deposits.Deposits {
  claim if succeeds { identical(result.calendar, bank) }

  text = read_text(file)
  deposits.parse(text, bank) catch e { fail Failure.bad_input("{file.text()}: {e}") }
}

fn read_correspondents(options: Options) -> Correspondents? {
  claim if succeeds { (result is none) == (options.correspondents is none) }

  file = options.correspondents else {
    if options.credit.is_empty() { return none }
    fail Failure.bad_input("--credit needs a list, so give --correspondents too")
  }

  text = read_text(file)
  var list = correspondents.parse(text) catch e { fail Failure.bad_input("{file.text()}: {e}") }
  for written in options.credit {
    list.credit(written) catch e { fail Failure.bad_input("--credit {written}: {e}") }
  }

  list
}

fn chosen_name(options: Options, correspondents: Correspondents?) -> Name? {
  claim if succeeds {
    if options.only is some(written) {
      result is some(name)
        and name == unicode.trim(written)
        and correspondents is some(list)
        and list.names.has(name)
    } else {
      result is none
    }
  }

  written = options.only else return none
  list =
    correspondents else fail Failure.bad_input("--only needs a list, so give --correspondents too")
  list.named(written) catch e { fail Failure.bad_input("--only: {e}") }
}

spec fn has_printed(results: review.Review) -> Bool {
  any report.format(shown, _) returned text {
    identical(shown, results) and any io.write_stdout(printed) returned _ { printed == text.bytes }
  }
}

fn run(options: Options) {
  // The mailbox is the only file that's written, and only once the whole report is out.
  claim never uses files except [
    files.read,
    io.sync_parent,
    file_changes.snapshot,
    file_changes.Snapshot.replace_if_unchanged,
  ]
  claim before file_changes.Snapshot.replace_if_unchanged(_, _, _, _) { io.write_stdout returned _ }
  claim if options.dry_run { file_changes.Snapshot.replace_if_unchanged never called }

  // There's one review, against deposits that have the deadlines of the clerk's calendar, and with
  // a list if the clerk gave one.
  claim review.review.calls.size <= 1
  claim before review.review(_, week, to_dismiss, list) {
    to_dismiss == options.dismiss
      and (list is none) == (options.correspondents is none)
      and any read_calendar(_) returned bank { identical(week.calendar, bank) }
  }

  // That review is cut down to the correspondent that the clerk named, if any, by the same list.
  claim excerpt.narrow.calls.size <= 1
  claim before excerpt.narrow(given, only, list) {
    (any review.review(_, _, _, used) returned whole {
      identical(given, whole) and identical(list, used)
    })
      and if options.only is some(written) {
        only is some(name) and name == unicode.trim(written) and list is not none
      } else {
        only is none
      }
  }

  // What's saved is what was read, with the marks of the review whose report has been printed.
  claim before file_changes.Snapshot.replace_if_unchanged(seen, _, saved, _) {
    any review.review(inbox, _, _, _) returned _ {
      any excerpt.narrow(_, _, _) returned results {
        seen.bytes is some(bytes)
          and bytes == inbox.file
          and saved == mailbox.add_marks(bytes, inbox.insertions(results.marks()))
          and has_printed(results)
      }
    }
  }

  // A run that succeeds has printed its report, and unless it's a dry run, has saved its marks.
  claim if succeeds {
    any excerpt.narrow(_, _, _) returned results {
      has_printed(results)
        and (options.dry_run
          or results.marks().is_empty()
          or file_changes.Snapshot.replace_if_unchanged returned _)
    }
  }

  bank = read_calendar(options)
  week = read_deposits(options.deposits, bank)
  list = read_correspondents(options)
  only = chosen_name(options, list)
  (path, name) = (options.mailbox.path(), options.mailbox.text())
  snapshot = file_changes.snapshot(path) catch e { fail Failure.bad_input("{e.unquoted()}") }
  file = snapshot.bytes else fail Failure.bad_input("{name}: no such file or folder")
  inbox = mailbox.read(file, bank.zone) catch e { fail Failure.bad_input("{name}: {e}") }

  whole = review.review(inbox, week, options.dismiss, list) catch e {
    fail Failure.bad_input("{name} has no message {e.number}")
  }

  results = excerpt.narrow(whole, only, list)

  // This comes first, so that the messages are out of memory before the report is laid out.
  insertions = inbox.insertions(results.marks())
  io.write_stdout(report.format(results, bank)) catch e {
    fail Failure.unfinished("the report is incomplete, so nothing was marked: {e.unquoted()}")
  }

  for warning in results.warnings { Log.line("match-returns: {system.unquoted_line(warning)}") }
  if options.dry_run { return }

  {
    if insertions.is_empty() {
      io.sync_parent(path)  // An earlier run may have stopped just before its save was durable.
    } else {
      snapshot.replace_if_unchanged(path, mailbox.add_marks(file, insertions))
    }
  } catch e {
    why = match e {
      io.Error(error) => "{error.unquoted()}"
      mailbox.Disturbed(error) => "{name}: {error}"
    }

    fail Failure.unfinished("marking failed, so the next run may repeat this report: {why}")
  }
}

fn main() -> u8 {
  claim never uses files except [run]

  options = cli.read<Options>("match-returns") catch e { return cli.report(e) }
  run(options) catch failure {
    return match failure {
      :bad_input(message) => io.report(2, "match-returns: {system.unquoted_line(message)}")
      :unfinished(message) => io.report(3, "match-returns: {system.unquoted_line(message)}")
    }
  }

  0
}
