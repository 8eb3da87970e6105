// Decides which notice belongs to each deposit, and whether it came in time.
import ./calendar { Deadline }
import ./deposits { Deposit, Deposits }
import ./item { Item, Reference }

// What's known of when a notice first reached the bank. For one that was mailed to us, the bounds
// are the same. A quote or a forward only shows that the original had come by then.
pub data Arrival { earliest: Moment?, latest: Moment? }

// `is_handled` means that an earlier run has reported the notice, as a match or a duplicate.
pub data Notice { item: Item, arrival: Arrival, is_handled: Bool = false }

pub type Timing = on_time | late | unclear

pub type Mismatch = no_deposit | other_amount(Deposit) | before_presentment(Deposit)

pub type Outcome =
  | skipped
  | matched(Deposit, Timing)
  | duplicate(original: Size)  // a position in the list of notices
  | unmatched(Mismatch)

fn Arrival.is_surely_by(self, limit: Moment) -> Bool { @latest is some(time) and time <= limit }

// Whether a mail server or a sender dated the notice at or before `limit`.
fn Arrival.is_dated_by(self, limit: Moment) -> Bool { @earliest is some(time) and time <= limit }

// A notice that may have come at any time ranks after all the others.
fn Arrival.is_ahead_of(self, other: Arrival) -> Bool {
  @latest is some(time) and not other.is_surely_by(time)
}

// A notice that an earlier run handled keeps its deposit, even if an older one turns up.
fn Notice.is_ahead_of(self, other: Notice) -> Bool {
  if @is_handled != other.is_handled { @is_handled } else { @arrival.is_ahead_of(other.arrival) }
}

// Returns why the notice can't be a return of any deposit, or none if it can.
fn mismatch(notice: Notice, deposits: Deposits) -> Mismatch? {
  deposit = deposits.get(notice.item.reference) else return :no_deposit
  if deposit.item.cents != notice.item.cents { return :other_amount(deposit) }
  if notice.arrival.latest is some(time) and time < deposit.presented_at {
    return :before_presentment(deposit)
  }

  none
}

// `has_timely_copy` says that some copy of the notice is dated by the deadline.
fn timing(arrival: Arrival, deadline: Deadline, has_timely_copy: Bool) -> Timing {
  if arrival.is_surely_by(deadline.midnight) { return :on_time }
  if arrival.earliest is none or has_timely_copy { return :unclear }
  :late
}

// For each deposit that has notices, finds the position of the one that's ahead of the rest.
fn first_notices(notices: [Notice], deposits: Deposits) -> Map<Reference, Size> {
  var firsts = Map<Reference, Size>()
  for at, notice in notices {
    if mismatch(notice, deposits) is not none { continue }
    if firsts.get(notice.item.reference) is some(first) and not notice.is_ahead_of(notices[first]) {
      continue
    }

    firsts[notice.item.reference] = at
  }

  firsts
}

// Finds the deposits that have a notice which is dated by their deadline.
fn with_timely_copies(notices: [Notice], deposits: Deposits) -> Set<Reference> {
  var references = Set<Reference>()
  for notice in notices {
    reference = notice.item.reference
    if mismatch(notice, deposits) is none
        and notice.arrival.is_dated_by(deposits[reference].deadline.midnight) {
      references.add(reference)
    }
  }

  references
}

// Finds the position of the first handled notice of each item.
fn handled_items(notices: [Notice]) -> Map<Item, Size> {
  var handled = Map<Item, Size>()
  for at, notice in notices {
    if notice.is_handled and not handled.has(notice.item) { handled[notice.item] = at }
  }

  handled
}

// Returns an outcome for each notice, in the same order.
pub fn match_notices(notices: [Notice], deposits: Deposits) -> List<Outcome> {
  firsts = first_notices(notices, deposits)
  timely = with_timely_copies(notices, deposits)
  handled = handled_items(notices)

  var outcomes = List<Outcome>()
  for at, notice in notices {
    reference = notice.item.reference
    outcomes.push(
      if notice.is_handled {
        :skipped
      } else if mismatch(notice, deposits) is some(why) {
        // A copy of an earlier week's notice is a duplicate, though its deposit isn't in this file.
        if handled.get(notice.item) is some(original) {
          :duplicate(original)
        } else {
          :unmatched(why)
        }
      } else if firsts[reference] != at {
        :duplicate(firsts[reference])
      } else {
        deposit = deposits[reference]
        :matched(deposit, timing(notice.arrival, deposit.deadline, timely.has(reference)))
      }
    )
  }

  outcomes
}
