// Says, in words for the clerk, where a notice in a message may have been missed.
import ./entry { Entry }
import ./item { Item }

pub type Problems {
  worded: Set<Text> = Set(),
  without_item: List<Entry> = [],  // these wait for the end, since a later part may explain one
}

pub fn Problems.new() -> Problems { Problems {} }

// How many different ones there are so far, apart from the entries that have no item.
pub fn Problems.count(self) -> Size { @worded.size }

pub fn Problems.add_damage(edit self, what: Str) { @worded.add("the message is damaged: {what}") }

pub fn Problems.add_unread_table(edit self) { @worded.add("a table can't be read") }

pub fn Problems.add_without_item(edit self, entry: Entry) { @without_item.push(entry) }

// `found` are the items of all of the message's notices.
pub fn Problems.list(self, found: [Item]) -> List<Text> {
  references = Set.of(found.map(item => item.reference))
  var problems = copy @worded
  for entry in @without_item {
    amounts = entry.amounts()
    reference = entry.reference() else {
      problems.add("the amount {amounts[0].with_unit()} has no item reference")
      continue
    }

    // A cover note may give just the reference, and leave the rest to a slip.
    if amounts.is_empty() and not references.has(reference) {
      problems.add("item {reference} has no amount")
    }

    if entry.readable_amounts().size > 1 {
      problems.add("item {reference} has amounts that differ")
    }

    if amounts.first_where(field => field.cents() is none) is some(amount) {
      problems.add("item {reference} has an amount that can't be read: {amount.with_unit()}")
    }
  }

  if problems.is_empty() and found.is_empty() { problems.add("no notice was found") }
  problems.keys()
}
