// Draws mail with no Received field, as exports write it, and holds the verdicts against what
// really happened and against a plain model. Times are hours after the deadline.
import zone
import ./matching { Outcome, Timing }
import ./samples { calendar_in, deposits_of, moment, run_once }

type Hour = Int where -16 <= it <= 16
type Delay = Int where 0 <= it <= 16

table Bank   | zone: Str            | offset: Int {
  honolulu   | "Pacific/Honolulu"   | -10
  new_york   | "America/New_York"   | -5
  utc        | "UTC"                | 0
  guam       | "Pacific/Guam"       | 10
  kiritimati | "Pacific/Kiritimati" | 14
}

// How a separator gives its time. An offset of none means the bank's clocks.
table Style   | pattern: Str           | offset: Int? | has_zone: Bool {
  utc         | "%a %b %e %T %Y"       | 0            | false
  local       | "%a %b %e %T %Y"       | none         | false
  takeout     | "%a %b %d %T +0000 %Y" | 0            | true
  offset_last | "%a %b %e %T %Y +0900" | 9            | true
  imap        | "%d-%b-%Y %T -0800"    | -8           | true
  zulu        | "%a %b %e %T Z %Y"     | 0            | true
  zone_name   | "%a %b %e %T EST %Y"   | -5           | true
  name_last   | "%a %b %e %T %Y GMT"   | 0            | true
}

type Date = missing | unusable | without_zone | at(Hour)

// The separator has the time of the export, which is `stored_after` the message `came`.
data Letter { came: Hour, stored_after: Delay, style: Style?, date: Date }
type Letters = List<Letter> where 1 <= it.size <= 3

// Formats the hour as a clock shows it that's `offset` hours ahead of UTC.
fn Bank.clock(self, pattern: Str, hour: Int, offset: Int) -> Text {
  zone.format(pattern, moment("2027-01-15T00:00:00Z") + 1h * (hour - @offset + offset))
}

fn Letter.text(self, bank: Bank) -> Text {
  stored = @style.map(style => {
    bank.clock(style.pattern, @came + @stored_after, style.offset else bank.offset)
  })

  date = match @date {
    :missing => ""
    :unusable => "Date: soon\n"
    :without_zone => "Date: {bank.clock("%d %b %Y %T", @came, 0)}\n"
    :at(hour) => "Date: {bank.clock("%d %b %Y %T +0000", hour, 0)}\n"
  }

  "From - {stored else ""}\n{date}\nRef: A\nAmount: $5.00\n\n"
}

// The latest reading of the separator's time.
fn Letter.by(self, bank: Bank) -> Int? {
  style = try @style
  stored = @came + @stored_after
  if style.has_zone { return stored }

  as_utc = stored + (style.offset else bank.offset)
  max(as_utc, as_utc - bank.offset)
}

fn Letter.usable_date(self, bank: Bank) -> Int? {
  if @date is :at(hour) and hour <= try @by(bank) { hour } else { none }
}

fn model(letters: [Letter], bank: Bank) -> Timing {
  first = letters
      .filter(letter => letter.style is not none)
      .min_by(letter => letter.by(bank) else 0)
    else return :unclear
  if first.by(bank) is some(hour) and hour <= 0 { return :on_time }
  if letters.any(letter => letter.usable_date(bank) is some(hour) and hour <= 0) { return :unclear }
  if first.usable_date(bank) is none { :unclear } else { :late }
}

// Marks the file, and returns what became of each notice.
fn outcomes(edit file: List<u8>, bank: Bank, presented_at: Str) -> List<Outcome> {
  week = deposits_of("A,500,{presented_at}\n", calendar_in(bank.zone, ""))
  run_once(edit file, week).results.map(result => result.outcome)
}

// The deposit is due by the end of Thursday, January 14.
fn verdicts(letters: [Letter], bank: Bank) -> List<Timing> {
  var file = concat([letters.map(letter => letter.text(bank)).join("")])
  outcomes(edit file, bank, "2027-01-13").filter_map(outcome => {
    if outcome is :matched(_, timing) { timing } else { none }
  })
}

test "whatever clock an export uses, no verdict is wrong" (letter: Letter, bank: Bank) {
  // A sender who dates a notice after it came has only themselves to blame.
  is_postdated = letter.date is :at(hour) and hour > letter.came
  match verdicts([letter], bank) {
    [:on_time] => expect letter.came <= 0
    [:late] => expect letter.date is :at(_) and (letter.came > 0 or is_postdated)
    other => expect other == [:unclear]
  }
}

test "the verdict on mail with no Received field is the model's" (letters: Letters, bank: Bank) {
  expect verdicts(letters, bank) == [model(letters, bank)]
}

const repeat = "From -\nReceived: by mx; 22 Jan 2027 10:00 +0000\n\nRef: A\nAmount: $5.00\n"

// The presentment is close to the notice, so the zone can decide which of them reads as first.
test "a mark holds its deposit whatever zone the next run is given" (
  letter: Letter,
  first: Bank,
  second: Bank,
) {
  presented_at = "2027-01-15T00:00{each("", "Z")}"
  var file = concat([letter.text(first)])
  if outcomes(edit file, first, presented_at) is [:unmatched(_)] { return }

  file.extend(repeat)
  expect outcomes(edit file, second, presented_at) == [:skipped, :duplicate(0)]
}

test "a stamped notice's mark holds a deposit whose time the next run's zone moves" {
  var file = concat([repeat, "\n"])
  expect outcomes(edit file, :kiritimati, "2027-01-23") is [:matched(_, :on_time)]
  file.extend(repeat.replace("22 Jan", "29 Jan"))
  expect outcomes(edit file, each(Bank.all), "2027-01-23") == [:skipped, :duplicate(0)]
}

test "a mark that was made when a zone's name couldn't be read holds its deposit" {
  var file = concat([
    "From - Mon Jan  4 10:00:00 EST 2027\nX-Keywords: return-handled-be45d6715472207a\n",
    "\nRef: A\nAmount: $5.00\n\n{repeat}",
  ])
  expect outcomes(edit file, each(Bank.all), "2027-01-13") == [:skipped, :duplicate(0)]
}

test "a mark from the day before doesn't hold a deposit that has its reference" {
  var file = concat(["From - Tue Jan 12 10:00:00 2027\n\nRef: A\nAmount: $5.00\n\n"])
  expect outcomes(edit file, :new_york, "2027-01-11") is [:matched(_, :on_time)]
  file.extend(repeat)
  expect outcomes(edit file, :new_york, "2027-01-13T10:00") is [:skipped, :matched(_, :late)]
}
