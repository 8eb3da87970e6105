// Cuts a run's review down to one correspondent's part. All of the mail has been judged by then,
// so what's left out still bears on the verdicts that are shown.
import ./correspondents { Correspondents, Name }
import ./review { Query, Review }

// Returns the review as it is if there's no name.
pub fn narrow(take whole: Review, only: Name?, correspondents: Correspondents?) -> Review {
  claim if only is none { identical(result, old whole) }

  // No verdict changes, and the totals and the messages to read are that correspondent's alone.
  claim if only is some(name) and correspondents is some(list) {
    identical(result.results, (old whole).results)
      and result.addresses == (old whole).addresses
      and result.only == name
      and result.correspondents is some(names)
      and names.keys() == [name]
      and result.queries == (old whole).queries.filter(query => list.find(query.sender) == name)
  }

  // A dismissal is one that the clerk asked for, and hides nothing that the report leaves out.
  claim every number in result.dismissed { (old whole).dismissed.has(number) }
  claim if only is some(name) and correspondents is some(list) {
    every number in result.dismissed {
      (every found in result.results {
        if found.message == number {
          found.is_settled() or found.finding.notice.sender == :listed(name)
        }
      })
        and every query in (old whole).queries {
          if query.message == number { list.find(query.sender) == name }
        }
    }
  }

  name = only else return whole
  list = correspondents else panic("the name came from a list")

  var part = whole
  part.only = name
  part.correspondents = Set.of([name])
  others = part.queries.filter(query => list.find(query.sender) != name)
  part.queries.retain(query => list.find(query.sender) == name)
  limit_dismissals(edit part, others)
  part.warnings.append(problems_beside_rows(part, others))
  part
}

// A scan is named only until the notices beside it are handled, so no later report may name it.
fn problems_beside_rows(part: Review, others: [Query]) -> List<Text> {
  with_rows = Set.of(part.results.filter_map(found => {
    if part.covers(found) and not found.is_settled() { found.message } else { none }
  }))

  others.filter(query => with_rows.has(query.message)).flat_map(query => {
    query.problems.map(problem => "read message {query.message} by hand: {problem}")
  })
}

// A dismissal covers a whole message, so it could hide a notice that no report has shown. `others`
// are the queries that the report leaves out.
fn limit_dismissals(edit part: Review, others: [Query]) {
  claim identical(part, Review { ..old part, dismissed: part.dismissed, warnings: part.warnings })
  claim every number in part.dismissed {
    (old part).dismissed.has(number)
      and (every query in others { query.message != number })
      and every found in part.results {
        if found.message == number { found.is_settled() or part.covers(found) }
      }
  }

  var own = Set.of(part.queries.map(query => query.message))
  var left_out = Set.of(others.map(query => query.message))
  for count, found in part.results {
    invariant every query in others { left_out.has(query.message) }
    invariant every done in part.results[..count] {
      done.is_settled() or part.covers(done) or left_out.has(done.message)
    }

    if part.covers(found) {
      own.add(found.message)
    } else if not found.is_settled() {
      left_out.add(found.message)
    }
  }

  for number in replace(edit part.dismissed, []) {
    if own.has(number) and not left_out.has(number) {
      part.dismissed.push(number)
    } else {
      part.warnings.push(
        "message {number} isn't dismissed, since this report doesn't cover all of it"
      )
    }
  }
}
