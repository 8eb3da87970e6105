// The labeled fields of one notice, and which of them count when it has several of a kind.
import ./item { Cents, Item, Reference }

pub type Kind = reference | amount | reason

// A label's name is its words. Of several references or reasons, the lowest rank is the one to use.
pub table Label     | kind: Kind | rank: Int {
  item_reference    | :reference | 0
  item_ref          | :reference | 0
  deposit_reference | :reference | 0
  item_number       | :reference | 1
  item_no           | :reference | 1
  item_id           | :reference | 1
  reference         | :reference | 1
  ref               | :reference | 1
  reference_number  | :reference | 1
  reference_no      | :reference | 1
  ref_no            | :reference | 1
  trace_number      | :reference | 2
  sequence_number   | :reference | 2
  amount            | :amount    | 0
  item_amount       | :amount    | 0
  check_amount      | :amount    | 0
  return_amount     | :amount    | 0
  returned_amount   | :amount    | 0
  amount_returned   | :amount    | 0
  amount_usd        | :amount    | 0
  amount_cents      | :amount    | 0
  amount_in_cents   | :amount    | 0
  reason            | :reason    | 0
  return_reason     | :reason    | 0
  reason_for_return | :reason    | 0
  reason_code       | :reason    | 1
}

pub type Value = Text where not it.is_empty()

// An amount's value is as it was written. Any unit that its label gives stays in the label.
pub data Field { label: Label, value: Value }

pub fn Label.is_in_cents(self) -> Bool { self is :amount_cents | :amount_in_cents }

// Reads an amount, leaving out any remark in parentheses.
pub fn Field.cents(self) -> Cents? {
  if @label.is_in_cents() {
    item.parse_amount("{@value.cut('(').0} cents")
  } else {
    item.parse_amount(@value)
  }
}

// The value as it's shown apart from its label, such as `500 cents` for `Amount in cents: 500`.
pub fn Field.with_unit(self) -> Text {
  if @label.is_in_cents() { "{@value} cents" } else { @value }
}

// The fields are in the order they were written, and a kind may be missing. `quote_depth` is 0 for
// the writer's own words, and more for an earlier message that's quoted or forwarded in the text.
pub data Entry {
  fields: List<Field> = [],
  quote_depth: Int = 0,
  misread_references: List<Reference> = [],  // only for misreadings.stet
}

pub fn Entry.add(edit self, label: Label, written: Value) {
  value: Value = if label.kind is :reference {
    item.parse_reference(written) else return
  } else {
    written
  }

  @fields.push(Field { label, value })
}

pub fn Entry.has(self, kind: Kind) -> Bool { @fields.any(field => field.label.kind == kind) }

// Whether it has no part of an item, whatever reason it has.
pub fn Entry.is_blank(self) -> Bool { not @has(:reference) and not @has(:amount) }

// Chooses between two fields of a kind. Among equals, the first written wins.
pub fn better(first: Field?, second: Field?) -> Field? {
  some(earlier) = first else return second
  if second is some(later) and later.label.rank < earlier.label.rank { second } else { first }
}

fn Entry.best(self, kind: Kind) -> Field? {
  claim if result is some(field) { @fields.has(field) and field.label.kind == kind }
  claim (result is not none) == @has(kind)

  var best: Field? = none
  for field in @fields {
    if field.label.kind == kind { best = better(best, field) }
  }

  best
}

pub fn Entry.reference(self) -> Reference? { @best(:reference)?.value }

pub fn Entry.reason(self) -> Field? { @best(:reason) }

// Whether this would keep its reference if it came after the other's fields.
pub fn Entry.reference_outranks(self, other: Entry) -> Bool {
  rival = other.best(:reference) else return true
  @best(:reference) is some(own) and own.label.rank < rival.label.rank
}

pub fn Entry.amounts(self) -> List<Field> { @fields.filter(field => field.label.kind is :amount) }

// Amounts that agree to the cent count as one.
pub fn Entry.readable_amounts(self) -> Set<Cents> {
  Set.of(@amounts().filter_map(amount => amount.cents()))
}

// The claims' own wording of fields that are about `found`: one is its reference, at least one is
// an amount, and every amount is its amount.
pub spec fn Entry.is_notice_of(self, found: Item) -> Bool {
  (any field in @fields {
    field.label.kind is :reference and field.value == found.reference
  })
    and (any field in @fields { field.label.kind is :amount })
    and (every field in @fields {
      if field.label.kind is :amount { field.cents() == found.cents }
    })
}

pub fn Entry.item(self) -> Item? {
  // A notice has no item, and so can't be matched, unless all of its amounts are the item's.
  claim if result is some(found) { @is_notice_of(found) }

  // One that has a reference, and whose amounts agree, always has an item.
  claim every found: Item {
    if @is_notice_of(found) { result is not none }
  }

  amounts = @amounts().map(amount => amount.cents())
  cents = try (try amounts.first())
  if amounts.any(other => other != cents) { return none }
  Item { reference: try @reference(), cents }
}
