import ./samples { moment, new_york }

fn parse_rows(rows: Str) -> Deposits {
  deposits.parse("reference,amount_cents,presented_at\n{rows}", new_york())
}

// Both are presented on Monday at 10:00, and so are due by the end of Tuesday.
fn week() -> Deposits {
  parse_rows("A,100,2027-01-04T10:00\nB,200,2027-01-04T10:00\n")
}

fn deposit_a() -> Deposit { week().by_reference["A"] }

fn midnight() -> Moment { moment("2027-01-06T00:00:00-05:00") }

fn exactly(offset: Duration) -> Arrival {
  Arrival { earliest: midnight() + offset, latest: midnight() + offset }
}

fn notice_of_a(arrival: Arrival) -> Notice {
  Notice { item: Item { reference: "A", cents: 100 }, arrival }
}

fn match_of_a(timing: Timing) -> Outcome { :matched(deposit_a(), timing) }

fn outcomes(arrivals: [Arrival]) -> List<Outcome> {
  match_notices(arrivals.map(arrival => notice_of_a(arrival)), week())
}

test "a return is late only after midnight" {
  expect outcomes([exactly(each(-1s, 0s))]) == [match_of_a(:on_time)]
  expect outcomes([exactly(each(1s, 9000h))]) == [match_of_a(:late)]
}

test "a copy shows the timing only if both of its bounds agree" {
  (before, after) = (midnight() - 1h, midnight() + 1h)
  expect outcomes([Arrival { earliest: none, latest: before }]) == [match_of_a(:on_time)]
  expect outcomes([Arrival { earliest: none, latest: after }]) == [match_of_a(:unclear)]
  expect outcomes([Arrival { earliest: before, latest: after }]) == [match_of_a(:unclear)]
  expect outcomes([Arrival { earliest: after, latest: after + 1h }]) == [match_of_a(:late)]
  expect outcomes([Arrival { earliest: none, latest: none }]) == [match_of_a(:unclear)]
}

test "the first to arrive is the match, and a tie goes to the first in the mailbox" {
  expect outcomes([exactly(1h), exactly(-1h), exactly(-1h)])
    == [:duplicate(1), match_of_a(:on_time), :duplicate(1)]
}

test "a later quote doesn't excuse a late return, but a copy that's dated in time casts doubt" {
  quote = Arrival { earliest: none, latest: midnight() + 2h }
  forward = Arrival { earliest: midnight() - 1h, latest: midnight() + 2h }
  expect outcomes([exactly(1h), quote]) == [match_of_a(:late), :duplicate(0)]
  expect outcomes([exactly(1h), forward]) == [match_of_a(:unclear), :duplicate(0)]
}

test "a notice that's a cent off, too early or for another item doesn't take the deposit" {
  cent_off = Notice { item: Item { reference: "A", cents: 101 }, arrival: exactly(-2h) }
  unknown = Notice { item: Item { reference: "C", cents: 100 }, arrival: exactly(-2h) }
  notices = [cent_off, unknown, notice_of_a(exactly(-38h - 1s)), notice_of_a(exactly(1h))]
  expect match_notices(notices, week()) == [
    :unmatched(:other_amount(deposit_a())),
    :unmatched(:no_deposit),
    :unmatched(:before_presentment(deposit_a())),
    match_of_a(:late),
  ]
}

test "a handled notice keeps its deposit, even once that has left the file" {
  notices = [notice_of_a(exactly(-1h)), Notice { ..notice_of_a(exactly(1h)), is_handled: true }]
  expect match_notices(notices, each(week(), parse_rows(""))) == [:duplicate(1), :skipped]
}

test "a reference that's used again in a later week can be matched again" {
  last_week = Notice { ..notice_of_a(exactly(-168h)), is_handled: true }
  expect match_notices([last_week, notice_of_a(exactly(0s))], week())
    == [:skipped, match_of_a(:on_time)]
}

test "a notice from before the presentment stays unmatched once another is handled" {
  handled = Notice { ..notice_of_a(exactly(0s)), is_handled: true }
  expect match_notices([handled, notice_of_a(exactly(-168h))], week())
    == [:skipped, :unmatched(:before_presentment(deposit_a()))]
}

fn listed(arrival: Arrival) -> Notice {
  Notice { ..notice_of_a(arrival), sender: :listed("First") }
}

fn unlisted(arrival: Arrival) -> Notice { Notice { ..notice_of_a(arrival), sender: :unlisted } }

test "a notice with no correspondent is never the match" {
  expect match_notices([unlisted(exactly(-2h)), unlisted(exactly(1h))], week())
    == [:unmatched(:unlisted_sender), :unmatched(:unlisted_sender)]
  expect match_notices([unlisted(exactly(-2h)), listed(exactly(0s)), listed(exactly(-1h))], week())
    == [:duplicate(2), :duplicate(2), match_of_a(:on_time)]
}

test "one that would match nothing anyway keeps its reason, and excuses nobody" {
  cent_off = Notice { ..unlisted(exactly(-2h)), item: Item { reference: "A", cents: 101 } }
  unknown = Notice { ..unlisted(exactly(-2h)), item: Item { reference: "C", cents: 100 } }
  notices = [cent_off, unknown, unlisted(exactly(-38h - 1s)), listed(exactly(1h))]
  expect match_notices(notices, week()) == [
    :unmatched(:other_amount(deposit_a())),
    :unmatched(:no_deposit),
    :unmatched(:before_presentment(deposit_a())),
    match_of_a(:late),
  ]
}

test "one that had come by the deadline, or is dated by then, puts a late return in doubt" {
  (arrival, verdict) = each(
    (exactly(-38h), Timing.unclear),
    (exactly(0s), Timing.unclear),
    (exactly(0s).of_copy(), Timing.unclear),
    (Arrival { earliest: midnight(), latest: midnight() + 2h }, Timing.unclear),
    (exactly(1s), Timing.late),
    (exactly(1s).of_copy(), Timing.late),
    (Arrival { earliest: none, latest: none }, Timing.late),
  )
  expect match_notices([unlisted(arrival), listed(exactly(1h))], week())
    == [:duplicate(1), match_of_a(verdict)]
}

test "one that an earlier run handled still holds its deposit" {
  handled = Notice { ..unlisted(exactly(1h)), is_handled: true }
  notices = [handled, listed(exactly(-1h)), unlisted(exactly(-1h))]
  expect match_notices(notices, each(week(), parse_rows("")))
    == [:skipped, :duplicate(0), :duplicate(0)]
}

// As a duplicate it would be marked, and would then keep this week's deposit from its real return.
test "one for a reference that's used again doesn't repeat last week's return" {
  last_week = Notice { ..listed(exactly(-168h)), is_handled: true }
  expect match_notices([last_week, unlisted(exactly(0s))], week())
    == [:skipped, :unmatched(:unlisted_sender)]
}
