// The bank's business days, and the midnight deadline that follows from them.
import time { Date, DayNumber }
import zone { Zone }
import ./line_endings

pub data Calendar { zone: Zone, holidays: Set<DayNumber> }

// A return is due by `midnight`, which ends `day` in the bank's time zone.
pub data Deadline { day: Date, midnight: Moment }

pub table Fault | message: LogLine {
  no_date       | "expected a date such as 2027-01-18"
  several_dates | "expected one date, so give each holiday its own line"
}

pub data BadHoliday { line: Int, fault: Fault }

BadHoliday is Shown {
  fn text(self) -> LogLine { "line {@line}: {@fault.message}" }
}

// Reads a date from each line. A name may follow it, and the first line may be a CSV header.
pub fn parse_holidays(text: Str) -> Set<DayNumber> {
  var holidays = Set<DayNumber>()
  for index, written in line_endings.split(text.trim_prefix("\u{feff}")) {
    line = written.trim()
    if line.is_empty() or line.starts_with("#") { continue }

    first_word = line[..line.find_in(ascii_set(", \t")) else line.size]
    if index == 0 and first_word.equals_no_case_ascii("date") { continue }

    if dates_in(line).size > 1 { fail BadHoliday { line: index + 1, fault: :several_dates } }
    date = Date.parse(first_word) else fail BadHoliday { line: index + 1, fault: :no_date }
    holidays.add(date.day_number())
  }

  holidays
}

// Finds the dates that are written like 2027-01-14, and aren't part of a longer number.
fn dates_in(line: [u8]) -> Set<DayNumber> {
  var dates = Set<DayNumber>()
  for start in 0..line.size {
    end = start + "2027-01-14".size
    date = Date.parse(line.slice(start, end) else break) else continue
    if not [start - 1, end].any(at => line.get(at) is '0'..='9') { dates.add(date.day_number()) }
  }

  dates
}

pub fn Calendar.has_holiday_in(self, year: Int) -> Bool {
  @holidays.any(day => Date.from_day_number(day).year == year)
}

fn Calendar.is_business_day(self, day: DayNumber) -> Bool {
  Date.from_day_number(day).weekday() <= 5 and not @holidays.has(day)
}

// The claims' own wording of a day on which the bank is closed.
spec fn Calendar.is_closed(self, day: DayNumber) -> Bool {
  Date.from_day_number(day).weekday() is 6 | 7 or @holidays.has(day)
}

// The spec's rule, without the code's search: the deadline ends the first day on which the bank is
// open, after its own date of presentment.
pub spec fn Calendar.is_deadline(self, presented_at: Moment, deadline: Deadline) -> Bool {
  presented_on = @zone.to_local(presented_at).date.day_number()
  due = deadline.day.day_number()
  due > presented_on
    and not @is_closed(due)
    and (every day: DayNumber {
      if presented_on < day < due { @is_closed(day) }
    })
    and deadline.day.plus_days(1) is some(next_day)
    and deadline.midnight == @zone.start_of_day(next_day)
}

// Returns none if the calendar ends first, with the year 9999.
fn Calendar.next_business_day(self, after: DayNumber) -> DayNumber? {
  claim if result is some(due) { due > after and not @is_closed(due) }
  claim every day: DayNumber {
    if day > after and not @is_closed(day) { result is some(due) and due <= day }
  }

  var day = after
  loop {
    invariant every passed: DayNumber {
      if after < passed <= day { @is_closed(passed) }
    }

    day = try DayNumber.of(day + 1)
    if @is_business_day(day) { return day }
  }
}

// Returns none if the deadline would be after the year 9999.
pub fn Calendar.deadline(self, presented_at: Moment) -> Deadline? {
  claim if result is some(deadline) { @is_deadline(presented_at, deadline) }

  // There's a deadline whenever the calendar has one.
  claim every deadline: Deadline {
    if @is_deadline(presented_at, deadline) { result is not none }
  }

  // Nobody is asked to return an item on a weekend or a holiday.
  claim if result is some(deadline) {
    deadline.day.weekday() <= 5 and not @holidays.has(deadline.day.day_number())
  }

  presented_on = @zone.to_local(presented_at).date
  day = Date.from_day_number(try @next_business_day(presented_on.day_number()))
  Deadline { day, midnight: @zone.start_of_day(try day.plus_days(1)) }
}
