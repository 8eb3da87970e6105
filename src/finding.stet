// A notice that has been found in a message. Only this module can make one, so none reaches
// matching without the check on its amounts.
import ./entry { Entry, Field, better }
import ./item { Reference }
import ./matching { Arrival, Notice, Sender }
import ./misreadings

// What a text is to the message that we were sent: its own words, or a copy of an earlier message.
// That can't have reached us before its `date`.
pub type Origin = own | copied(date: Moment?)

pub type Finding {
  pub readonly notice: Notice,
  pub readonly is_own: Bool = false,  // it's in the writer's own words, so came with its message
  pub readonly reason: Field? = none,
  pub readonly misread_references: List<Reference> = [],  // only for misreadings.stet
  pub readonly source: ProofOnly<Entry>,  // the fields that the notice was read from
}
  // A handled notice is never matched, and may be a misreading that has a mark.
  claim @notice.is_handled or @source.is_notice_of(@notice.item)

// Until `set_arrival`, the notice's arrival has only the date of a copy.
pub fn Finding.of(entry: Entry, origin: Origin) -> Finding? {
  claim (result is none) == (entry.item() is none)
  claim if result is some(found) {
    identical(found.source, entry) and not found.notice.is_handled
  }

  // A quoted notice is neither the writer's own, nor as new as the text that quotes it.
  claim if result is some(found) {
    found.is_own == (origin is :own and entry.quote_depth <= 0)
      and found.notice.arrival.earliest
        == if origin is :copied(date) and entry.quote_depth <= 0 { date } else { none }
  }

  item = try entry.item()
  seen_as: Origin = if entry.quote_depth > 0 { :copied(none) } else { origin }
  earliest = if seen_as is :copied(date) { date } else { none }
  Finding {
    notice: Notice { item, arrival: Arrival { earliest, latest: none } },
    is_own: seen_as is :own,
    reason: entry.reason(),
    misread_references: misreadings.other_references(entry, item.reference),
    source: proof_only(entry),
  }
}

pub fn Finding.of_misreading(notice: Notice) -> Finding {
  claim result.notice == Notice { ..notice, is_handled: true }

  Finding { notice: Notice { ..notice, is_handled: true }, source: proof_only(Entry {}) }
}

// Takes in another copy of the notice, from the same message.
pub fn Finding.merge(edit self, take other: Finding) {
  // A copy that's dated in time isn't hidden by a later one.
  claim every limit: Moment {
    @notice.arrival.is_dated_by(limit)
      == ((old @notice).arrival.is_dated_by(limit) or (old other).notice.arrival.is_dated_by(limit))
  }

  claim @is_own == (old @is_own or (old other).is_own)

  @notice.arrival = @notice.arrival.or_if_older(other.notice.arrival)
  @is_own = @is_own or other.is_own
  @reason = better(@reason, other.reason)
  @misread_references.append(take other.misread_references)
}

// `delivery` is the arrival of the message that the notice is in.
pub fn Finding.arrival_in(self, delivery: Arrival) -> Arrival {
  // A notice in the writer's own words came with its message, and any other by then.
  claim result.latest == delivery.latest and result.source == delivery.source
  claim every limit: Moment {
    is_copy_dated = @notice.arrival.earliest is some(date)
      and date <= limit
      and not (delivery.latest is some(latest) and date > latest)
    result.is_dated_by(limit) == (is_copy_dated or (@is_own and delivery.is_dated_by(limit)))
  }

  of_copy = delivery.dated(@notice.arrival.earliest)
  if @is_own { of_copy.or_if_older(delivery) } else { of_copy }
}

pub fn Finding.set_arrival(edit self, delivery: Arrival) { @notice.arrival = @arrival_in(delivery) }

pub fn Finding.set_handled(edit self) { @notice.is_handled = true }

pub fn Finding.sent_by(self, sender: Sender) -> Finding {
  Finding { ..self, notice: Notice { ..@notice, sender } }
}
