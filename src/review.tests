// Compares two runs over a growing mailbox with a plain model of the spec, and tries damaged mail.
import zone
import ./samples { calendar_in, deposits_of, moment, run_once }

// The model counts in hours and days from the start of Monday, January 11, 2027 in New York.
type Day = Int where 0 <= it < 10
type HalfDay = Int where 0 <= it < 24
type Check = a | b | never_deposited
type Form = plain | html | quoted
data Letter { check: Check, is_cent_off: Bool, half_day: HalfDay, is_hour_later: Bool, form: Form }
data Week { a_presented: Day, b_presented: Day, holidays: List<Day> }

fn Letter.hour(self) -> Int {
  12 * @half_day + if @is_hour_later { 1 } else { 0 }
}

fn Week.presented(self, check: Check) -> Int {
  if check is :a { @a_presented } else { @b_presented }
}

fn Week.fits(self, letter: Letter) -> Bool {
  letter.check is not :never_deposited
    and not letter.is_cent_off
    and letter.hour() >= 24 * @presented(letter.check) + 10
}

fn Week.model_timing(self, letter: Letter) -> Text {
  var day = @presented(letter.check) + 1
  while day % 7 >= 5 or @holidays.any(holiday => holiday == day) { day += 1 }
  if letter.hour() <= 24 * (day + 1) {
    "on_time"
  } else if letter.form is :quoted {
    "unclear"
  } else {
    "late"
  }
}

// `seen` are the letters that were there for an earlier run.
fn Week.model(self, seen: [Letter], letters: [Letter]) -> List<Text> {
  var verdicts =
    seen.map(letter => if @fits(letter) { "skipped" } else { "unmatched" }).map(word => "{word}")
  for at, letter in letters {
    var is_first = not seen.any(other => @fits(other) and other.check == letter.check)
    for other_at, other in letters {
      is_earlier = (other.hour(), other_at) < (letter.hour(), at)
      if @fits(other) and other.check == letter.check and is_earlier { is_first = false }
    }

    verdicts.push(
      if not @fits(letter) {
        "unmatched"
      } else if is_first {
        @model_timing(letter)
      } else {
        "duplicate"
      }
    )
  }

  verdicts
}

fn Letter.text(self) -> Text {
  stamp = zone.format("%d %b %Y %T +0000", moment("2027-01-11T00:00:00-05:00") + 1h * @hour())
  amount = if @is_cent_off { "$1,000.01" } else { "$1,000.00" }
  rest = match @form {
    :plain => "\nItem reference: {@check.name}\nAmount: {amount}"
    :html => "Content-Type: text/html\n\n<p>Item reference: {@check.name}<p>Amount: {amount}"
    :quoted => "\n> Item reference: {@check.name}\n> Amount: {amount}"
  }

  "From -\nReceived: by mx; {stamp}\n{rest}\n\n"
}

fn Week.deposits(self) -> Deposits {
  bank = calendar_in("America/New_York", @holidays.map(day => "2027-01-{11 + day}\n").join(""))
  rows =
    [Check.a, Check.b].map(check => "{check.name},100000,2027-01-{11 + @presented(check)}T10:00\n")
  deposits_of(rows.join(""), bank)
}

// Marks the file, and returns a word for each notice.
fn verdicts_on(edit file: List<u8>, week: Deposits) -> List<Text> {
  run_once(edit file, week).results.map(result => match result.outcome {
    :skipped => "skipped"
    :matched(_, timing) => "{timing.name}"
    :duplicate(_) => "duplicate"
    :unmatched(_) => "unmatched"
  })
}

test "two runs agree with the model" (week: Week, first: List<Letter>, second: List<Letter>) {
  var file = List<u8>()
  for letter in first { file.extend(letter.text()) }
  expect verdicts_on(edit file, week.deposits()) == week.model([], first)

  for letter in second { file.extend(letter.text()) }
  expect verdicts_on(edit file, week.deposits()) == week.model(first, second)
}

const example_mailbox: [u8] = embed "../example/notices.mbox"
const example_deposits: Str = embed "../example/deposits.csv"

test "a damaged mailbox is refused, or else is settled by one run" (changes: List<(u16, u8?)>) {
  var file = copy example_mailbox
  for (position, new_byte) in changes {
    at = Int(position) * 31 % file.size
    if new_byte is some(byte) { file[at] = byte } else if file.size > 1 { _ = file.remove(at) }
  }

  week = deposits.parse(example_deposits, samples.new_york())
  _ = mailbox.read(file, week.calendar.zone) catch _ { return }
  first = verdicts_on(edit file, week)
  expect verdicts_on(edit file, week).map(word => word[..])
    == first.map(word => if word == "unmatched" { "unmatched" } else { "skipped" })
}
