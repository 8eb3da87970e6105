// Values and steps that the tests of several modules share. January 4, 2027 is a Monday.
import time
import tzdata
import ./calendar { Calendar }
import ./correspondents { Correspondents, Name }
import ./deposits { Deposits }
import ./excerpt
import ./mailbox
import ./review { Review }

pub fn moment(text: Str) -> Moment { time.parse(text) else panic("not a timestamp") }

pub fn calendar_in(zone_name: Str, holidays: Str) -> Calendar {
  Calendar {
    zone: tzdata.load(zone_name) else panic("not a time zone"),
    holidays: calendar.parse_holidays(holidays),
  }
}

pub fn new_york() -> Calendar { calendar_in("America/New_York", "2027-01-01\n2027-01-18\n") }

// `rows` are those of a deposits file, without its header.
pub fn deposits_of(rows: Str, bank: Calendar = new_york()) -> Deposits {
  deposits.parse("reference,amount_cents,presented_at\n{rows}", bank)
}

// Takes the steps of a run on a mailbox in memory, and marks it.
pub fn run_once(
  edit file: List<u8>,
  week: Deposits,
  to_dismiss: [Int] = [],
  list: Correspondents? = none,
  only: Name? = none,
) -> Review {
  inbox = mailbox.read(file, week.calendar.zone)
  found = excerpt.narrow(review.review(inbox, week, to_dismiss, list), only, list)
  file = mailbox.add_marks(file, inbox.insertions(found.marks()))
  found
}

// Returns the words of each row in the printed report's table that has this title.
pub fn rows_under(title: Str, report: Str) -> List<List<Text>> {
  rest = report.cut_text("{title}\n").1 else return []
  rest.cut_text("\n\n").0.lines()[1..].map(line => line.words().map(word => copy word))
}

// Returns the end of a header, and a body that has these parts. One of them may be such a body too.
pub fn with_parts(parts: [Text]) -> Text {
  boundary = "part-{parts.sum(part => part.size)}-"
  body = parts.map(part => "--{boundary}\n{part}\n").join("")
  "Content-Type: multipart/mixed; boundary={boundary}\n\n{body}--{boundary}--\n"
}
