// Keeps the marks that older versions wrote for notices that they misread.
//
// A mark names a reference and an amount, and has to hold that deposit for good. So beside what a
// text says, we work out each item that an older version could have read in it. Such a misreading
// has no effect unless its message has a mark for it. Nothing here is a rule for reading notices,
// and nor is any field elsewhere whose name starts with `misread`. Those only carry misreadings
// from the reader to `keep_marks`.
//
// If you change how a notice is read, add the old way here. In the examples, / ends a line.
import ./entry { Entry, Field, Label, Value }
import ./finding { Finding }
import ./item { Cents, Item, Reference }
import ./keyword
import ./mail { Mail }
import ./matching { Notice }
import ./table_text { Line, LineKind }

// A marked misreading counts as a handled notice, and so holds its deposit. It also stands for the
// notice that's now read under another of its references, which would otherwise be matched again.
pub fn keep_marks(edit found: Mail, keywords: Set<Text>) {
  claim found.delivery_id == old found.delivery_id and found.problems == old found.problems

  // All that's added is handled, and has its keyword.
  claim every finding in found.findings {
    (any source in old found.findings { source.notice == finding.notice })
      or (finding.notice.is_handled
        and keyword.marks_item(keywords, found.delivery_id, finding.notice.item))
  }

  // No handled notice is dropped, and nor is any other unless a misreading has a mark.
  claim every source in old found.findings {
    if source.notice.is_handled or not any misread in old found.misread_notices {
      keyword.marks_item(keywords, found.delivery_id, misread.item)
    } {
      any finding in found.findings { finding.notice == source.notice }
    }
  }

  marked = replace(edit found.misread_notices, [])
    .filter(notice => keyword.is_among(keywords, found.delivery_id, :handled(notice.item)))
  if marked.is_empty() { return }

  items = Set.of(marked.map(notice => notice.item))
  found.findings.retain(finding => {
    Notice { item, is_handled, .. } = finding.notice
    is_handled
      or not finding.misread_references.any(reference => items.has(Item { ..item, reference }))
  })

  for notice in marked { found.findings.push(Finding.of_misreading(notice)) }
}

// The next ones need something that the entries don't show, so the reader calls them as it goes.

// A reference ran on into fields that we don't know. `Ref: A-1, Account: 12` was read as
// `A-1, ACCOUNT: 12`, and before that as `A-1, ACCOUNT`. `whole` is the value with those fields.
pub fn run_on_references(label: Label, whole: Str) -> List<Reference> {
  if label.kind is not :reference { return [] }
  [whole, whole.cut(':').0].filter_map(text => item.parse_reference(text))
}

// A paragraph took its reference from the one above. `Item ref: X-9 / / Amount: 1.00 / Ref: A-1`
// was read as one notice, for X-9.
pub fn add_reference_above(edit entry: Entry, above: Entry) {
  if above.reference() is some(reference) { entry.misread_references.push(reference) }
}

// Nearly any line below a table's headings was taken for a row. So
// `Ref | Amount / A-1 | 1.00 / / Check | Paid / B-2 | 2.00` gave B-2 for $2.00.
pub fn add_as_row(edit items: List<Item>, line: Line, kind: LineKind) {
  if kind is :row | :total | :other_headings { return }
  if line.row.item() is some(misread) { items.push(misread) }
}

// Returns each reference but `chosen` under which the entry may have been marked.
pub fn other_references(entry: Entry, chosen: Reference) -> List<Reference> {
  entry.misread_references.filter(other => other != chosen) + entry.fields.filter_map(field => {
    if field.label.kind is :reference and field.value != chosen {
      Reference.of(field.value)
    } else {
      none
    }
  })
}

// Adds the misreadings that follow from a text's entries.
pub fn add_items(edit items: List<Item>, entries: [Entry]) {
  add_neighbors(edit items, entries)
  for entry in entries {
    if cents_as_dollars(entry) is some(misread) { items.push(misread) }
    if cut_at_colons(entry) is some(misread) { items.push(misread) }
    add_other_references(edit items, entry)
  }

  // A notice used to run on past a paragraph's start, a table's row or a Received line.
  add_spare_amounts(edit items, entries)
  add_spare_references(edit items, entries)
  for at in 1..entries.size {
    if amount_from_below(entries[at - 1], entries[at]) is some(misread) { items.push(misread) }
    if reference_from_below(entries[at - 1], entries[at]) is some(misread) { items.push(misread) }
  }
}

// Each reference was paired with any amount next to it, even in another notice. So
// `Ref: A-1 / Amount: 1.00 / Ref: B-2 / Amount: 2.00` could give B-2 for $1.00.
fn add_neighbors(edit items: List<Item>, entries: [Entry]) {
  // What the field before gave, not counting reasons.
  var last_reference: Reference? = none, last_cents: Cents? = none
  for entry in entries {
    for field in entry.fields {
      if field.label.kind is :reason { continue }

      (reference, cents) = if field.label.kind is :reference {
        last_reference = Reference.of(field.value)
        (last_reference, last_cents.take())
      } else {
        last_cents = misread_cents(field)
        (last_reference.take(), last_cents)
      }

      if reference is some(paired) and cents is some(amount) {
        items.push(Item { reference: paired, cents: amount })
      }
    }
  }
}

// A remark hid a label's unit, so `Amount in cents: 200 (net)` was read as $200.00.
fn cents_as_dollars(entry: Entry) -> Item? {
  if not entry.fields.any(field => field.label.is_in_cents() and field.value.has('(')) {
    return none
  }

  amount = try entry.fields.first_where(field => field.label.kind is :amount)
  Item { reference: try entry.reference(), cents: try misread_cents(amount) }
}

// Reads an amount as both of those versions did.
fn misread_cents(amount: Field) -> Cents? {
  if amount.value.has('(') { item.parse_amount(amount.value) } else { amount.cents() }
}

// Each value ended at its first colon, so `Ref: A-1:2` was read as A-1.
fn cut_at_colons(entry: Entry) -> Item? {
  if not entry.fields.any(field => field.value.has(':')) { return none }

  var shortened = Entry {}
  for field in entry.fields {
    match field.value.cut(':') {
      (_, none) => shortened.fields.push(field)
      (start, some(_)) => if Value.of(start.trim()) is some(value) {
        shortened.add(field.label, value)
      }
    }
  }

  shortened.item()
}

// Another of a notice's references was chosen, so `Trace number: 77 / Ref: A-1 / Amount: 1.00` was
// read as 77. This also gives an amount to the references that the reader has noted.
fn add_other_references(edit items: List<Item>, entry: Entry) {
  written = entry.fields.count(field => field.label.kind is :reference)
  if written + entry.misread_references.size <= 1 { return }

  found = entry.item() else return
  for reference in other_references(entry, found.reference) {
    items.push(Item { ..found, reference })
  }
}

// The last amount that has no reference went with a later one. So
// `Amount: 9.00 / / Trace number: 77 / Ref: A-1 / Amount: 1.00` gave A-1 for $9.00.
fn add_spare_amounts(edit items: List<Item>, entries: [Entry]) {
  var spare: Cents? = none
  for entry in entries {
    if not entry.has(:reference) {
      spare = entry.readable_amounts().keys().first()
    } else if spare is some(cents) and entry.reference() is some(reference) {
      items.push(Item { reference, cents })
    }
  }
}

// The last reference that has no amount went with a later one. So
// `Ref: X-9 / / Ref: A-1 / Amount: 1.00` could give X-9 for $1.00.
fn add_spare_references(edit items: List<Item>, entries: [Entry]) {
  var spare: Reference? = none
  for entry in entries {
    if not entry.has(:amount) {
      spare = entry.reference()
    } else if spare is some(reference) and entry.readable_amounts().keys() is [cents] {
      items.push(Item { reference, cents })
    }
  }
}

// An amount that starts a paragraph went with the notice above. So
// `Ref: X-9 / Amount: 9.00 / / Amount: 1.00 / Ref: A-1` could give X-9 for $1.00.
fn amount_from_below(above: Entry, below: Entry) -> Item? {
  if below.fields[0].label.kind is not :amount { return none }

  reference = try above.reference()
  [cents] = below.readable_amounts().keys() else return none
  Item { reference, cents }
}

// A reference that has no amount went with the notice above. So
// `Amount: 1.00 / Trace number: 77 / / Ref: A-1` could give A-1 for $1.00.
fn reference_from_below(above: Entry, below: Entry) -> Item? {
  if below.has(:amount) { return none }
  Item { ..(try above.item()), reference: try below.reference() }
}
