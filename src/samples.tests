// Values that the tests of several modules share. January 4, 2027 is a Monday.
import time
import tzdata
import ./calendar { Calendar }

pub fn moment(text: Str) -> Moment { time.parse(text) else panic("not a timestamp") }

pub fn calendar_in(zone_name: Str, holidays: Str) -> Calendar {
  Calendar {
    zone: tzdata.load(zone_name) else panic("not a time zone"),
    holidays: calendar.parse_holidays(holidays),
  }
}

pub fn new_york() -> Calendar { calendar_in("America/New_York", "2027-01-01\n2027-01-18\n") }
