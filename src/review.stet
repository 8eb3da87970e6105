// Sets a mailbox against the deposits, and gathers what this run has to report.
import ./deposits { Deposits }
import ./mail { Finding }
import ./mailbox { Message }
import ./matching { Outcome }
import ./splice { Insertion }

// `message` is the message's number. A duplicate's outcome gives a position in `Review.results`.
pub data Result { message: Int, finding: Finding, outcome: Outcome }

// Something in a message that a person has to read.
pub data Query { message: Int, sender: Text, subject: Text, problem: Text }

// `marks` record in the mailbox what this run has dealt with.
pub data Review {
  results: List<Result> = [],
  queries: List<Query> = [],
  marks: List<Insertion> = [],
}

pub fn review(messages: [Message], deposits: Deposits) -> Review {
  notices = messages.flat_map(message => message.mail.findings.map(finding => finding.notice))
  outcomes = matching.match_notices(notices, deposits)

  var review = Review {}
  for message in messages {
    first = review.results.size
    review.add(message, outcomes[first..first + message.mail.findings.size])
  }

  review
}

fn Review.add(edit self, message: Message, outcomes: [Outcome]) {
  mail = message.mail
  for at, finding in mail.findings {
    @results.push(Result { message: message.number, finding, outcome: outcomes[at] })

    // An unmatched notice stays unmarked, since its deposit may be in another week's file.
    if outcomes[at] is :matched(_, _) | :duplicate(_) {
      @marks.push(message.mark_handled(finding.notice.item))
    }
  }

  // A file beside a notice is most often the check's picture, so it's named only with the notice.
  var problems = copy mail.problems
  if outcomes.is_empty() or outcomes.any(outcome => outcome is not :skipped) {
    for name in mail.unread_files { problems.push("the attachment {name} can't be read") }
  }

  for problem in problems {
    @queries.push(Query {
      message: message.number,
      sender: mail.sender,
      subject: mail.subject,
      problem,
    })
  }
}
