// Reads the time on a message's separator line. That may be when the message was exported, so it
// only shows that the message had come by then.
import zone { Zone }
import ./matching { Arrival }

// Mail programs write the start of 1970 when they don't know the time.
pub fn known(time: Moment?) -> Moment? {
  if time == Moment.epoch() { none } else { time }
}

// `stored_at` is the mbox library's reading of the line. That takes a time with no zone for UTC,
// and is none if the zone is a name, such as EST.
pub fn arrival(line: [u8], stored_at: Moment?, bank_zone: Zone) -> Arrival {
  // A separator never shows that a message came after some time.
  claim result.earliest is none

  // Nothing is taken to have come sooner than the library says.
  claim if known(stored_at) is some(time) { result.latest is some(latest) and latest >= time }

  text = line.utf8_lossy()
  words = text.words().list()
  time = known(stored_at) else {
    named = zone.parse_email_date(words.last_items(6).join(" "))?.moment()
    return Arrival { earliest: none, latest: known(named), source: :zone_name }
  }

  has_zone = zone.parse("%T %Y", words.last_items(2).join(" ")) is none
  latest = if has_zone { time } else { max(time, on_bank_clocks(time, bank_zone)) }
  Arrival { earliest: none, latest, source: :separator }
}

// Returns the latest time that the bank's clocks can mean when they show what UTC's do at `time`.
fn on_bank_clocks(time: Moment, bank_zone: Zone) -> Moment {
  match bank_zone.to_moment(Zone.new_utc().to_local(time)) {
    :unique(moment) | :ambiguous(_, moment) | :skipped(_, moment) => moment
  }
}
