// Sets a mailbox against the deposits, and gathers what this run has to report.
import ./deposits { Deposits }
import ./finding { Finding }
import ./mailbox { Mailbox, Mark, Message }
import ./matching { Outcome }

// `message` is the message's number. A duplicate's outcome gives a position in `Review.results`.
pub data Result { message: Int, finding: Finding, outcome: Outcome, is_dismissed: Bool }

// A dismissed notice is still reported if its deposit turns up.
pub fn Result.is_settled(self) -> Bool {
  @outcome is :skipped or (@is_dismissed and @outcome is :unmatched(_))
}

pub data NoSuchMessage { number: Int }

// A message that a person has to read.
pub data Query { message: Int, sender: Text, subject: Text, problems: List<Text> }

// `marks` record in the mailbox what this run has dealt with.
pub data Review {
  results: List<Result> = [],
  queries: List<Query> = [],
  marks: List<Mark> = [],
  dismissed: List<Int> = [],  // the numbers of the messages that this run dismisses
}

// A message in `to_dismiss` is reported one last time, so that a mistyped number can't hide a
// notice that nobody has seen.
pub fn review(mailbox: Mailbox, deposits: Deposits, to_dismiss: [Int]) -> Review {
  messages = mailbox.messages
  for number in to_dismiss {
    if not (1 <= number <= messages.size) { fail NoSuchMessage { number } }
  }

  notices = messages.flat_map(message => message.mail.findings.map(finding => finding.notice))
  outcomes = matching.match_notices(notices, deposits)

  var review = Review {}
  for message in messages {
    first = review.results.size
    review.add(message, outcomes[first..first + message.mail.findings.size])
    if to_dismiss.has(message.number) and not message.is_dismissed {
      review.dismissed.push(message.number)
      review.marks.push(Mark { message: message.number, status: :dismissed })
    }
  }

  review
}

fn Review.add(edit self, message: Message, outcomes: [Outcome]) {
  mail = message.mail
  for at, finding in mail.findings {
    @results.push(Result {
      message: message.number,
      finding,
      outcome: outcomes[at],
      is_dismissed: message.is_dismissed,
    })

    // An unmatched notice stays unmarked, since its deposit may be in another week's file.
    if outcomes[at] is :matched(_, _) | :duplicate(_) {
      @marks.push(Mark { message: message.number, status: :handled(finding.notice.item) })
    }
  }

  if message.is_dismissed { return }

  // A file beside a notice is most often the check's picture, so it's named only with the notice.
  var problems = copy mail.problems
  if outcomes.is_empty() or outcomes.any(outcome => outcome is not :skipped) {
    for name in mail.unread_files { problems.push("the attachment {name} can't be read") }
  }

  if problems.is_empty() { return }
  @queries.push(Query {
    message: message.number,
    sender: mail.sender,
    subject: mail.subject,
    problems,
  })
}
