// Sets a mailbox against the deposits, and gathers what this run has to report.
import ./deposits { Deposits }
import ./mail { Finding }
import ./mailbox { Message }
import ./matching { Outcome }

// `message` is the message's number. A duplicate's outcome gives a position in `Review.results`.
pub data Result { message: Int, finding: Finding, outcome: Outcome }

// Something in a message that a person has to read.
pub data Query { message: Int, sender: Text, subject: Text, problem: Text }

pub data Review { results: List<Result>, queries: List<Query> }

pub fn review(messages: [Message], deposits: Deposits) -> Review {
  notices = messages.flat_map(message => message.mail.findings.map(finding => finding.notice))
  outcomes = matching.match_notices(notices, deposits)

  var results = List<Result>(), queries = List<Query>()
  for Message { number, mail } in messages {
    for finding in mail.findings {
      results.push(Result { message: number, finding, outcome: outcomes[results.size] })
    }

    unread = mail.unread_files.map(name => "the attachment {name} can't be read")
    for problem in mail.problems + unread {
      queries.push(Query { message: number, sender: mail.sender, subject: mail.subject, problem })
    }
  }

  Review { results, queries }
}
