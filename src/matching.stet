// Decides which notice belongs to each deposit, and whether it came in time.
import ./calendar { Deadline }
import ./correspondents { Name }
import ./deposits { Deposit, Deposits }
import ./item { Item, Reference }

// What gave the time by which a message had come.
pub type Source =
  | our_stamp  // the Received field that our own server wrote
  | separator
  | zone_name  // a separator whose time older versions couldn't read, as it names its zone

// What's known of when a notice first reached the bank. For one that our server stamped, the bounds
// are the same. A quote, a forward or a separator only shows that the original had come by then.
pub data Arrival { earliest: Moment?, latest: Moment?, source: Source = :our_stamp }
  where not (earliest is some(low) and latest is some(high) and low > high)

// Who a notice is from. Without a list of correspondents, that's `anyone`.
pub type Sender = anyone | listed(Name) | unlisted

// `is_handled` means that an earlier run has reported the notice, as a match or a duplicate.
pub data Notice { item: Item, arrival: Arrival, is_handled: Bool = false, sender: Sender = :anyone }

pub type Timing = on_time | late | unclear

pub type Mismatch =
  | no_deposit
  | other_amount(Deposit)
  | before_presentment(Deposit)
  | unlisted_sender

pub type Outcome =
  | skipped
  | matched(Deposit, Timing)
  | duplicate(original: Size)  // a position in the list of notices
  | unmatched(Mismatch)

// Returns the arrival of a notice of which this message has only a copy.
pub fn Arrival.of_copy(self) -> Arrival { Arrival { ..self, earliest: none } }

// Returns the arrival of something that had come by the same time, and not before `date`. A date
// after that time can't be true, and so tells nothing.
pub fn Arrival.dated(self, date: Moment?) -> Arrival {
  if date is some(time) and @latest is some(latest) and time > latest { return @of_copy() }
  Arrival { ..self, earliest: date }
}

// Returns whichever of two copies' arrivals has the earlier date.
pub fn Arrival.or_if_older(self, other: Arrival) -> Arrival {
  if other.earliest is some(time) and not @is_dated_by(time) { other } else { self }
}

fn Arrival.is_surely_by(self, limit: Moment) -> Bool { @latest is some(time) and time <= limit }

// Whether a mail server or a sender dated the notice at or before `limit`.
pub fn Arrival.is_dated_by(self, limit: Moment) -> Bool {
  @earliest is some(time) and time <= limit
}

// A notice that may have come at any time ranks after all the others.
pub fn Arrival.is_ahead_of(self, other: Arrival) -> Bool {
  @latest is some(time) and not other.is_surely_by(time)
}

// A notice that an earlier run handled keeps its deposit, even if an older one turns up.
fn Notice.is_ahead_of(self, other: Notice) -> Bool {
  if @is_handled != other.is_handled { @is_handled } else { @arrival.is_ahead_of(other.arrival) }
}

// The claims' own wording of when a notice can be the return of a deposit in the file.
spec fn fits(notice: Notice, deposits: Deposits) -> Bool {
  deposits.by_reference.get(notice.item.reference) is some(deposit)
    and deposit.item.cents == notice.item.cents
    and if notice.is_handled {
      notice.arrival.source is :zone_name
        or not (notice.arrival.latest is some(time)
          and time < deposit.presented_at - zone_leeway(deposit, deposits))
    } else {
      not (notice.arrival.latest is some(time) and time < deposit.presented_at)
    }
}

// The claims' own wording of a notice that may have its deposit. One with no correspondent may only
// keep it, from an earlier run.
spec fn is_candidate(notice: Notice, deposits: Deposits) -> Bool {
  fits(notice, deposits) and (notice.is_handled or notice.sender is :anyone | :listed(_))
}

// The claims' own wording of a notice that may have been sent for the deposit by its deadline.
spec fn is_timely_copy(notice: Notice, deposits: Deposits) -> Bool {
  if not fits(notice, deposits) { return false }

  midnight = deposits.by_reference[notice.item.reference].deadline.midnight
  (notice.arrival.earliest is some(date) and date <= midnight)
    or (notice.sender is :unlisted and notice.arrival.latest is some(time) and time <= midnight)
}

spec fn Arrival.is_surely_after(self, limit: Moment) -> Bool {
  @earliest is some(time) and time > limit
}

// How far a run with another zone can have moved a notice and a presentment towards each other,
// where either has no offset. No zone is more than 14 hours from UTC.
fn zone_leeway(deposit: Deposit, deposits: Deposits) -> Duration {
  claim result >= 14h

  seconds_behind_utc = -deposits.calendar.zone.offset_at(deposit.presented_at).seconds
  14h + Duration.from_seconds(max(seconds_behind_utc, 0))
}

// The run that handled a notice may have read the times differently, and its mark still counts.
fn Notice.is_too_early(self, deposit: Deposit, deposits: Deposits) -> Bool {
  time = @arrival.latest else return false
  if not @is_handled { return time < deposit.presented_at }
  @arrival.source is not :zone_name and time < deposit.presented_at - zone_leeway(deposit, deposits)
}

// Returns why the notice can't be a return of any deposit, or none if it can.
fn mismatch(notice: Notice, deposits: Deposits) -> Mismatch? {
  deposit = deposits.by_reference.get(notice.item.reference) else return :no_deposit
  if deposit.item.cents != notice.item.cents { return :other_amount(deposit) }
  if notice.is_too_early(deposit, deposits) { return :before_presentment(deposit) }

  none
}

// `has_timely_copy` says that some copy of the notice may have been sent by the deadline.
fn timing(arrival: Arrival, deadline: Deadline, has_timely_copy: Bool) -> Timing {
  if arrival.is_surely_by(deadline.midnight) { return :on_time }
  if arrival.earliest is none or has_timely_copy { return :unclear }
  :late
}

// Whether `firsts` is right for the first `count` notices.
spec fn are_firsts(
  firsts: Map<Reference, Size>,
  notices: [Notice],
  count: Int,
  deposits: Deposits,
) -> Bool {
  count <= notices.size
    and (every reference, first in firsts {
      first < count
        and notices[first].item.reference == reference
        and is_candidate(notices[first], deposits)
    })
    and (every at in 0..count {
      if is_candidate(notices[at], deposits) {
        firsts.get(notices[at].item.reference) is some(first)
          and first < count
          and not notices[at].is_ahead_of(notices[first])
          and (first <= at or notices[first].is_ahead_of(notices[at]))
      }
    })
}

// For each deposit that has candidates, finds the position of the one that's ahead of the rest.
fn first_notices(notices: [Notice], deposits: Deposits) -> Map<Reference, Size> {
  claim are_firsts(result, notices, notices.size, deposits)

  var firsts = Map<Reference, Size>()
  for at, notice in notices {
    invariant are_firsts(firsts, notices, at, deposits)

    if mismatch(notice, deposits) is not none { continue }
    if notice.sender is :unlisted and not notice.is_handled { continue }
    if firsts.get(notice.item.reference) is some(first) and not notice.is_ahead_of(notices[first]) {
      continue
    }

    firsts[notice.item.reference] = at
  }

  firsts
}

// Finds the deposits that have a notice which is dated by their deadline. One with no correspondent
// also counts if it had come by then, since it isn't the match but the list may be incomplete.
fn with_timely_copies(notices: [Notice], deposits: Deposits) -> Set<Reference> {
  claim every notice in notices {
    if is_timely_copy(notice, deposits) { result.has(notice.item.reference) }
  }

  claim every reference in result {
    any notice in notices {
      notice.item.reference == reference and is_timely_copy(notice, deposits)
    }
  }

  var references = Set<Reference>()
  for notice in notices {
    if mismatch(notice, deposits) is not none { continue }

    midnight = deposits.by_reference[notice.item.reference].deadline.midnight
    if notice.arrival.is_dated_by(midnight)
        or (notice.sender is :unlisted and notice.arrival.is_surely_by(midnight)) {
      references.add(notice.item.reference)
    }
  }

  references
}

// Finds the position of the first handled notice of each item.
fn handled_items(notices: [Notice]) -> Map<Item, Size> {
  claim every item, at in result {
    at < notices.size and notices[at].is_handled and notices[at].item == item
  }

  var handled = Map<Item, Size>()
  for at, notice in notices {
    if notice.is_handled and not handled.has(notice.item) { handled[notice.item] = at }
  }

  handled
}

spec fn are_all_new_and_late(item: Item, notices: [Notice], deposits: Deposits) -> Bool {
  every notice in notices {
    if notice.item == item and fits(notice, deposits) {
      not notice.is_handled
        and notice.arrival.is_surely_after(deposits.by_reference[item.reference].deadline.midnight)
    }
  }
}

// Returns an outcome for each notice, in the same order.
pub fn match_notices(notices: [Notice], deposits: Deposits) -> List<Outcome> {
  // Only what an earlier run handled is skipped.
  claim result.size == notices.size
  claim every at, notice in notices { (result[at] is :skipped) == notice.is_handled }

  // A match is with a deposit in the file that has the notice's reference and amount, to the cent.
  claim every at, notice in notices {
    if result[at] is :matched(deposit, _) {
      deposits.by_reference.get(notice.item.reference) == deposit and deposit.item == notice.item
    }
  }

  // A deposit that's matched has no other match, in this run or from an earlier one.
  claim every at, notice in notices {
    every other_at, other in notices {
      if result[at] is :matched(_, _)
          and other_at != at
          and other.item.reference == notice.item.reference {
        result[other_at] is not :matched(_, _) and not (other.is_handled and fits(other, deposits))
      }
    }
  }

  // No deposit is matched to a notice that has no correspondent.
  claim every at, notice in notices {
    if result[at] is :matched(_, _) { notice.sender is not :unlisted }
  }

  // A notice that fits a deposit is called unmatched only for its sender, and exactly when no other
  // can have that deposit.
  claim every at, notice in notices {
    if result[at] is :unmatched(why) { (why is :unlisted_sender) == fits(notice, deposits) }
  }

  claim every at, notice in notices {
    (result[at] is :unmatched(:unlisted_sender))
      == (notice.sender is :unlisted and fits(notice, deposits) and every other in notices {
        not (other.item == notice.item and is_candidate(other, deposits))
      })
  }

  // A duplicate repeats a notice that has been dealt with, so its mark can't keep a deposit from
  // its real return.
  claim every at, notice in notices {
    if result[at] is :duplicate(original) {
      original < notices.size
        and notices[original].item == notice.item
        and result[original] is :matched(_, _) | :skipped
        and fits(notices[original], deposits) == fits(notice, deposits)
    }
  }

  // The deadline in the claims below is the calendar's, for that deposit's time of presentment.
  claim every outcome in result {
    if outcome is :matched(deposit, _) {
      deposits.calendar.is_deadline(deposit.presented_at, deposit.deadline)
    }
  }

  // A return is on time exactly if it had come by midnight, and late only if it came after that.
  claim every at, notice in notices {
    if result[at] is :matched(deposit, verdict) {
      (verdict is :on_time)
        == (notice.arrival.latest is some(time) and time <= deposit.deadline.midnight)
    }
  }

  claim every at, notice in notices {
    if result[at] is :matched(deposit, :late) {
      notice.arrival.earliest is some(time) and time > deposit.deadline.midnight
    }
  }

  // A return that came after midnight is called late, unless a copy of it may have been in time.
  claim every at, notice in notices {
    if result[at] is :matched(deposit, verdict) {
      (verdict is :late)
        == (notice.arrival.is_surely_after(deposit.deadline.midnight) and every other in notices {
          not (other.item == notice.item and is_timely_copy(other, deposits))
        })
    }
  }

  // No late return goes unreported: if all of a deposit's notices are new and came after midnight,
  // and one may be its match, one of them is listed as late.
  claim every notice in notices {
    if is_candidate(notice, deposits) and are_all_new_and_late(notice.item, notices, deposits) {
      any at, other in notices {
        other.item == notice.item and result[at] is :matched(_, :late)
      }
    }
  }

  // The match is the first of the deposit's candidates to arrive, and a tie goes to the first
  // listed.
  claim every at, notice in notices {
    every other_at, other in notices {
      if result[at] is :matched(_, _)
          and other.item == notice.item
          and is_candidate(other, deposits)
          and other.arrival.latest is some(other_time) {
        notice.arrival.latest is some(time)
          and (time < other_time or (time == other_time and at <= other_at))
      }
    }
  }

  // No bank is blamed for a late return when anyone's notice for the deposit came in time.
  claim every at, notice in notices {
    every other in notices {
      if result[at] is :matched(deposit, :late)
          and other.item == notice.item
          and other.arrival.latest is some(time) {
        time < deposit.presented_at or time > deposit.deadline.midnight
      }
    }
  }

  firsts = first_notices(notices, deposits)
  timely = with_timely_copies(notices, deposits)
  handled = handled_items(notices)
  List.filled_by(notices.size, at => {
    notice = notices[at]
    reference = notice.item.reference
    if notice.is_handled { return :skipped }
    if mismatch(notice, deposits) is some(why) {
      // A copy of an earlier week's notice is a duplicate, though its deposit isn't in this file.
      original = handled.get(notice.item) else return :unmatched(why)
      is_of_earlier_week = mismatch(notices[original], deposits) is not none
      return if is_of_earlier_week { :duplicate(original) } else { :unmatched(why) }
    }

    first = firsts.get(reference) else return :unmatched(:unlisted_sender)
    if first != at { return :duplicate(first) }

    deposit = deposits.by_reference[reference]
    :matched(deposit, timing(notice.arrival, deposit.deadline, timely.has(reference)))
  })
}

// Whether another zone could explain how much earlier a notice reads against its presentment than
// it did when it was matched.
spec fn is_within_leeway(
  was: Notice,
  deposit: Deposit,
  now: Notice,
  again: Deposit,
  deposits: Deposits,
) -> Bool {
  time = now.arrival.latest else return true
  was.arrival.latest is some(then)
    and (then - deposit.presented_at) - (time - again.presented_at) <= zone_leeway(again, deposits)
}

// A later run that finds a match's mark never matches that deposit again, whatever else has changed
// in the mailbox, the deposits or the correspondents, and even if its zone has moved their times.
pub proof fn is_matched_once(
  notices: [Notice],
  deposits: Deposits,
  at: Size,
  later_notices: [Notice],
  later_deposits: Deposits,
  marked: Notice,
) {
  require at < notices.size and later_notices.has(marked)
  require marked.item == notices[at].item and marked.is_handled

  claim if match_notices(notices, deposits)[at] is :matched(deposit, _) {
    every outcome in match_notices(later_notices, later_deposits) {
      if outcome is :matched(again, _) {
        not (again.item == deposit.item
          and is_within_leeway(notices[at], deposit, marked, again, later_deposits))
      }
    }
  }
}
