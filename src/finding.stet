// A notice that has been found in a message. Only this module can make one, so none reaches
// matching without the check on its amounts.
import ./entry { Entry, Field, better }
import ./item { Reference }
import ./matching { Arrival, Notice }

pub type Finding {
  pub readonly notice: Notice,
  pub readonly reason: Field? = none,
  pub readonly other_references: List<Reference> = [],
  pub readonly source: ProofOnly<Entry>,  // the fields that the notice was read from
}
  // A handled notice is never matched, and may stand for a mark that an older version wrote.
  claim @notice.is_handled or @source.is_notice_of(@notice.item)

// `arrival` is that of the text that the entry is in.
pub fn Finding.of(entry: Entry, arrival: Arrival) -> Finding? {
  claim (result is none) == (entry.item() is none)
  claim if result is some(found) {
    identical(found.source, entry) and not found.notice.is_handled
  }

  // A notice in the writer's own words came with its message, and a quoted one by then.
  claim if result is some(found) {
    found.notice.arrival.latest == arrival.latest
      and found.notice.arrival.earliest
        == if entry.quote_depth > 0 { none } else { arrival.earliest }
  }

  item = try entry.item()
  Finding {
    notice: Notice {
      item,
      arrival: if entry.quote_depth > 0 { arrival.of_copy() } else { arrival },
    },
    reason: entry.reason(),
    other_references: entry.references_other_than(item.reference),
    source: proof_only(entry),
  }
}

pub fn Finding.of_older_mark(notice: Notice) -> Finding {
  claim result.notice == Notice { ..notice, is_handled: true }

  Finding { notice: Notice { ..notice, is_handled: true }, source: proof_only(Entry {}) }
}

// Takes in another copy of the notice, from the same message.
pub fn Finding.merge(edit self, take other: Finding) {
  // A copy that's dated in time isn't hidden by a later one.
  claim every limit: Moment {
    @notice.arrival.is_dated_by(limit)
      == ((old @notice).arrival.is_dated_by(limit) or (old other).notice.arrival.is_dated_by(limit))
  }

  if other.notice.arrival.earliest is some(time) and not @notice.arrival.is_dated_by(time) {
    @notice.arrival = other.notice.arrival
  }

  @reason = better(@reason, other.reason)
  @other_references.append(take other.other_references)
}

pub fn Finding.set_handled(edit self) { @notice.is_handled = true }
