// Adds up each correspondent's matches.
import ./correspondents { Name }
import ./review { Result }

// Amounts that each fit in an Int may add up to more.
pub data Total { count: Int = 0, cents: i128 = 0 }
pub data Totals { all: Total = Total {}, late: Total = Total {} }

fn Total.add(edit self, cents: Int) {
  @count += 1
  @cents += cents
}

spec fn is_counted(found: Result, name: Name, is_late_only: Bool) -> Bool {
  found.finding.notice.sender == :listed(name)
    and if is_late_only {
      found.outcome is :matched(_, :late)
    } else {
      found.outcome is :matched(_, _)
    }
}

pub spec fn count_of(results: [Result], name: Name, is_late_only: Bool) -> Int {
  results.count(found => is_counted(found, name, is_late_only))
}

pub spec fn cents_of(results: [Result], name: Name, is_late_only: Bool) -> Int {
  claim result >= 0

  results.sum(found => if is_counted(found, name, is_late_only) {
    found.finding.notice.item.cents
  } else {
    0
  })
}

// A correspondent is left out exactly if it has no match.
spec fn are_totals(totals: Map<Name, Totals>, results: [Result]) -> Bool {
  every name: Name {
    found = totals.get(name) else Totals {}
    totals.has(name) == (count_of(results, name, false) > 0)
      and found.all.count == count_of(results, name, false)
      and found.all.cents == cents_of(results, name, false)
      and found.late.count == count_of(results, name, true)
      and found.late.cents == cents_of(results, name, true)
  }
}

pub fn by_correspondent(results: [Result]) -> Map<Name, Totals> {
  claim are_totals(result, results)

  var totals = Map<Name, Totals>()
  for count, found in results {
    invariant are_totals(totals, results[..count])

    notice = found.finding.notice
    :matched(_, timing) = found.outcome else continue
    :listed(name) = notice.sender else continue
    edit own = totals.get_or_insert(name, Totals {})
    own.all.add(notice.item.cents)
    if timing is :late { own.late.add(notice.item.cents) }
  }

  totals
}
