// Sets a mailbox against the deposits, and gathers what this run has to report.
import ./correspondents { Correspondents, Name }
import ./deposits { Deposits }
import ./finding { Finding }
import ./item { Item }
import ./mailbox { Mailbox, Mark, Message }
import ./matching { Notice, Outcome }
import ./senders

// `message` is the message's number. A duplicate's outcome gives a position in `Review.results`.
pub data Result { message: Int, finding: Finding, outcome: Outcome, is_dismissed: Bool }

// A dismissed notice is still reported if its deposit turns up.
pub fn Result.is_settled(self) -> Bool {
  @outcome is :skipped or (@is_dismissed and @outcome is :unmatched(_))
}

pub data NoSuchMessage { number: Int }

// A message that a person has to read.
pub data Query { message: Int, sender: Text, subject: Text, problems: List<Text> }

pub data Review {
  results: List<Result> = [],
  queries: List<Query> = [],
  dismissed: List<Int> = [],          // the numbers of the messages that this run dismisses
  correspondents: Set<Name>? = none,  // with a list, the names that may have totals
  addresses: List<Text> = [],         // with a list, each message's From address
  only: Name? = none,                 // the correspondent that the report is for
  warnings: List<Text> = [],          // for the clerk, about what that report leaves out
}

// The results that a report leaves out stay in its review, since a duplicate may repeat one.
pub fn Review.covers(self, found: Result) -> Bool {
  claim result
    == if @only is some(name) { found.finding.notice.sender == :listed(name) } else { true }

  wanted = @only else return true
  found.finding.notice.sender is :listed(sender) and sender == wanted
}

// Whether a report that shows this result has dealt with it. An unmatched notice stays unmarked,
// since its deposit may be in another week's file.
spec fn Result.is_marked_by(self, mark: Mark) -> Bool {
  @outcome is :matched(_, _) | :duplicate(_)
    and mark.message == @message
    and mark.status == :handled(@finding.notice.item)
}

// Whether the item's deposit has a match that the report leaves out.
spec fn Review.withholds(self, item: Item) -> Bool {
  any found in @results {
    found.outcome is :matched(_, _) and not @covers(found) and found.finding.notice.item == item
  }
}

fn Review.withheld_items(self) -> Set<Item> {
  claim every item: Item { result.has(item) == @withholds(item) }

  var items = Set<Item>()
  for found in @results {
    if found.outcome is :matched(_, _) and not @covers(found) {
      items.add(found.finding.notice.item)
    }
  }

  items
}

// Returns what to record in the mailbox once the report is out, in the messages' order.
pub fn Review.marks(self) -> List<Mark> {
  // Only this report's matches, duplicates and dismissals are marked.
  claim every mark in result {
    (any handled in @results { @covers(handled) and handled.is_marked_by(mark) })
      or (mark.status is :dismissed and @dismissed.has(mark.message))
  }

  // All of them are, unless a match for the same item is left out.
  claim every handled in @results {
    if @covers(handled)
        and handled.outcome is :matched(_, _) | :duplicate(_)
        and not @withholds(handled.finding.notice.item) {
      any mark in result { handled.is_marked_by(mark) }
    }
  }

  claim every message in @dismissed { result.has(Mark { message, status: :dismissed }) }
  claim every at in 1..result.size { result[at - 1].message <= result[at].message }

  // Any mark for such an item could hold its deposit, and turn that match into a duplicate.
  claim every mark in result {
    if mark.status is :handled(item) { not @withholds(item) }
  }

  withheld = @withheld_items()
  var marks = List<Mark>()
  for handled in @results {
    if @covers(handled) and handled.outcome is :matched(_, _) | :duplicate(_) {
      item = handled.finding.notice.item
      if not withheld.has(item) {
        marks.push(Mark { message: handled.message, status: :handled(item) })
      }
    }
  }

  for message in @dismissed { marks.push(Mark { message, status: :dismissed }) }
  marks.sort_by_int(mark => mark.message)
  marks
}

spec fn notices_in(messages: [Message], list: Correspondents?) -> [Notice] {
  claim every notice in result { senders.is_possible(notice.sender, list) }

  messages.flat_map(message => senders.notices_in(message, list))
}

proof fn notices_split(messages: [Message], at: Size, list: Correspondents?) {
  require at < messages.size

  spec through = notices_in(messages[..at + 1], list)
  claim through == notices_in(messages[..at], list) + senders.notices_in(messages[at], list)
  claim notices_in(messages, list) == through + notices_in(messages[at + 1..], list)
}

spec fn Result.is_from(self, message: Message) -> Bool {
  @message == message.number
    and @is_dismissed == message.is_dismissed
    and any finding in message.findings() {
      identical(finding.sent_by(@finding.notice.sender), @finding)
    }
}

spec fn Review.lists_problems_of(self, message: Message) -> Bool {
  is_sound = message.mail.problems.is_empty() and not message.may_hide_mail
  message.is_dismissed or is_sound or any query in @queries {
    query.message == message.number and message.mail.problems.is_prefix_of(query.problems)
  }
}

// A message in `to_dismiss` is reported one last time, so that a mistyped number can't hide a
// notice that nobody has seen.
pub fn review(
  mailbox: Mailbox,
  deposits: Deposits,
  to_dismiss: [Int],
  list: Correspondents? = none,
) -> Review {
  claim fails
    == ((any number in to_dismiss { not (1 <= number <= mailbox.messages.size) })
      or (list is some(listed)
        and any number, _ in listed.credits { not (1 <= number <= mailbox.messages.size) }))
  claim if succeeds {
    every number in result.dismissed { to_dismiss.has(number) }
  }

  claim if succeeds { result.only is none }

  // There's a result for each notice that a message offers, in order, with its sender and its
  // matching's outcome.
  spec all_notices = notices_in(mailbox.messages, list)
  claim if succeeds {
    result.results.size == all_notices.size and every at, found in result.results {
      found.finding.notice == all_notices[at]
        and found.outcome == matching.match_notices(all_notices, deposits)[at]
    }
  }

  // Each names its own message, which is where its mark will go.
  claim if succeeds {
    every found in result.results {
      any message in mailbox.messages { found.is_from(message) }
    }
  }

  // A message that may hide others gets no new verdict, and so no row and no notice's mark.
  claim if succeeds {
    every found in result.results {
      if mailbox.messages[found.message - 1].may_hide_mail { found.outcome is :skipped }
    }
  }

  // Such a message is listed until it's dismissed, and so is what couldn't be read in any other.
  claim if succeeds {
    every message in mailbox.messages { result.lists_problems_of(message) }
  }

  // A deposit is matched only to fields that have its reference, and no amount but its own.
  claim if succeeds {
    every found in result.results {
      if found.outcome is :matched(deposit, _) { found.finding.source.is_notice_of(deposit.item) }
    }
  }

  // With a list, each match is from a correspondent that the list names, as does the review.
  claim if succeeds and list is some(listed) {
    identical(result.correspondents, some(listed.names)) and every found in result.results {
      if found.outcome is :matched(_, _) {
        found.finding.notice.sender is :listed(name) and listed.names.has(name)
      }
    }
  }

  messages = mailbox.messages
  credited: List<Int> = list?.credits.keys() else []
  for number in to_dismiss + credited {
    if not (1 <= number <= messages.size) { fail NoSuchMessage { number } }
  }

  notices = messages.flat_map(message => senders.notices_of(message, list))
  outcomes = matching.match_notices(notices, deposits)

  var review = Review { correspondents: list?.names }
  if list is not none {
    review.addresses = messages.map(message => message.mail.sender)
  }

  for count, message in messages {
    invariant review.results.size == notices_in(messages[..count], list).size
    invariant review.results.size <= notices.size
    invariant identical(review.correspondents, list?.names)
    invariant every at, found in review.results {
      found.finding.notice == notices[at] and found.outcome == outcomes[at]
    }

    invariant every found in review.results {
      any source in messages { found.is_from(source) }
    }

    invariant every done in messages[..count] { review.lists_problems_of(done) }

    first = review.results.size
    end = first + message.findings().size
    proof notices_split(messages, count, list)
    prove every at, finding in message.findings() {
      notices[first + at] == Notice { ..finding.notice, sender: notices[first + at].sender }
    }

    review.add_results(message, notices[first..end], outcomes[first..end])
    if query_about(message) is some(query) { review.queries.push(query) }

    if to_dismiss.has(message.number) and not message.is_dismissed {
      review.dismissed.push(message.number)
    }
  }

  review
}

fn Review.add_results(edit self, message: Message, notices: [Notice], outcomes: [Outcome]) {
  spec first = (old @results).size
  claim identical(self, Review { ..old self, results: @results })
  claim @results.size == first + message.findings().size
  claim every at in 0..first { identical(@results[at], (old @results)[at]) }
  claim every at in first..@results.size {
    found = @results[at]
    found.is_from(message)
      and notices.get(at - first) is some(notice)
      and found.finding.notice
        == Notice { ..message.findings()[at - first].notice, sender: notice.sender }
      and outcomes.get(at - first) == found.outcome
  }

  for at, finding in message.findings() {
    @results.push(Result {
      message: message.number,
      finding: finding.sent_by(notices[at].sender),
      outcome: outcomes[at],
      is_dismissed: message.is_dismissed,
    })
  }
}

// Returns none if nobody has to read the message.
fn query_about(message: Message) -> Query? {
  claim if not message.is_dismissed
      and (message.may_hide_mail or not message.mail.problems.is_empty()) {
    result is some(query)
      and query.message == message.number
      and message.mail.problems.is_prefix_of(query.problems)
  }

  if message.is_dismissed { return none }

  // A file beside a notice is most often the check's picture, so it's named only with the notice.
  mail = message.mail
  var problems = copy mail.problems
  if message.has_wrong_length {
    problems.push(
      "its notices weren't judged: its Content-Length may take in later messages; "
        + "if so, delete that field"
    )
  } else if message.may_hide_mail {
    problems.push("its notices weren't judged: later mail may have been added without a separator")
  }

  if mail.findings.is_empty() or mail.findings.any(finding => not finding.notice.is_handled) {
    for name in mail.unread_files { problems.push("the attachment {name} can't be read") }
  }

  if problems.is_empty() { return none }
  Query { message: message.number, sender: mail.sender, subject: mail.subject, problems }
}
