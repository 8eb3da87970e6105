import ./samples { calendar_in, moment, new_york }

fn due(bank: Calendar, presented_at: Str) -> Text {
  deadline = bank.deadline(moment(presented_at)) else return "never"
  "{deadline.day}, until {zone.format("%F %R", deadline.midnight)} UTC"
}

test "a return is due at the end of the next business day" {
  expect due(new_york(), "2027-01-04T10:00:00-05:00") == "2027-01-05, until 2027-01-06 05:00 UTC"
  expect due(new_york(), "2027-01-07T10:00:00-05:00") == "2027-01-08, until 2027-01-09 05:00 UTC"
}

test "weekends and holidays are passed over" {
  presented_at = "2027-01-{each(15..=18)}T10:00:00-05:00"
  expect due(new_york(), presented_at) == "2027-01-19, until 2027-01-20 05:00 UTC"
  expect due(new_york(), "2026-12-31T10:00:00-05:00") == "2027-01-04, until 2027-01-05 05:00 UTC"
}

test "the day of presentment is the bank's and not UTC's" {
  expect due(new_york(), "2027-01-05T04:59:59Z") == "2027-01-05, until 2027-01-06 05:00 UTC"
  expect due(new_york(), "2027-01-05T05:00:00Z") == "2027-01-06, until 2027-01-07 05:00 UTC"
}

test "midnight follows the clocks when they change" {
  expect due(new_york(), "2027-03-12T10:00:00-05:00") == "2027-03-15, until 2027-03-16 04:00 UTC"

  // Cairo's clocks jump from the end of this Thursday to 01:00.
  cairo = calendar_in("Africa/Cairo", "")
  expect due(cairo, "2027-04-28T10:00:00+02:00") == "2027-04-29, until 2027-04-29 22:00 UTC"
}

test "there's no deadline past the end of the calendar" {
  expect due(new_york(), "9999-12-{each(30, 31)}T12:00:00Z") == "never"
}

test "holidays may have names, comments and a header" {
  holidays =
    parse_holidays("\u{feff}Date,Name\r\n# Federal\n\n1970-01-03,A day\n 1970-01-01 Another\n")
  expect holidays == Set.of<DayNumber>([0, 2])
}

test "a line that isn't a date is refused" {
  line = each("2027-02-30", "1/18/2027", "date", "2027-01-181")
  expect parse_holidays("2027-01-01\n{line}\n") fails BadHoliday { line: 2, fault: :no_date }
}

type Day = Int where 0 <= it < 28

test "every listed holiday is read, however its line ends" (days: List<Day>) {
  (ending, name) = (each("\n", "\r\n", "\r", "\r\r\n"), each("", ",A day", " A day"))
  lines = days.map(day => "1970-01-{(day + 1).zero_pad(2)}{name}{ending}").join("")
  expect parse_holidays("Date,Name{ending}{lines}") == Set.of(days.map(day => DayNumber(day)))
  expect parse_holidays("{lines}Easter") fails BadHoliday { line: days.size + 1, fault: :no_date }
}

// What may stand between the dates on a line.
table Gap  | text: Str {
  comma    | ","
  spaces   | " \t "
  range    | " to "
  dash     | "-"
  slash    | "/"
  remark   | ",Fête (observed "
  quoted   | ",\""
  word     | " and"
  comment  | " # was "
  midnight | " 00:00;"
}

data Listing { day: Day, others: List<(Gap, Day)>, is_comment: Bool }

fn written(day: Day) -> Text { "1970-01-{(day + 1).zero_pad(2)}" }

fn Listing.text(self) -> Text {
  others = @others.map(((gap, day)) => "{gap.text}{written(day)}").join("")
  "{if @is_comment { "# " } else { "" }}{written(@day)},{others}\n"
}

test "every date in a calendar is a holiday, or else its line is refused" (lines: List<Listing>) {
  text = lines.map(line => line.text()).join("")
  crowded = lines.find_where(line => {
    not line.is_comment and line.others.any(((_, day)) => day != line.day)
  })

  if crowded is some(at) {
    expect parse_holidays(text) fails BadHoliday { line: at + 1, fault: :several_dates }
  } else {
    listed = lines.filter(line => not line.is_comment).map(line => DayNumber(line.day))
    expect parse_holidays(text) == Set.of(listed)
  }
}

test "a range is refused for its second date, but a header may have one" {
  range = "1970-01-01{each("/", "..", ";", "–")}1970-01-14"
  expect parse_holidays(range) fails BadHoliday { line: 1, fault: :several_dates }
  expect parse_holidays("Date,Name ({range})").is_empty()
}

test "a date in another form is part of the name" {
  name = each("1/14/1970", "Jan 14, 1970", "1970-1-14", "19700114", "11970-01-14", "1970-01-141")
  expect parse_holidays("1970-01-01 {name}") == Set.of<DayNumber>([0])
}
