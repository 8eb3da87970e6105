// Decides which of a text's labeled fields belong to one notice.
import ./entry { Entry, Kind, Label, Value }
import ./item { Reference }
import ./misreadings

// A label, where it stood, and its value unless it was left empty.
pub data Labeled {
  label: Label,
  value: Value? = none,
  quote_depth: Int,
  is_after_blank: Bool,                      // nothing comes between it and a blank line
  starts_paragraph: Bool,                    // no other label does
  starts_block: Bool,                        // it's the first in an HTML paragraph
  misread_references: List<Reference> = [],  // only for misreadings.stet
}

// `labels` includes those that were left empty.
type Draft { entry: Entry = Entry {}, labels: List<Label> = [] }

fn Draft.add(edit self, field: Labeled) {
  @entry.quote_depth = field.quote_depth
  @labels.push(field.label)
  value = field.value else return
  @entry.add(field.label, value)
  @entry.misread_references.extend(field.misread_references)
}

// A field begins a new notice if this one has its label already, or is from another message. After
// a blank line, so does any second reference or second amount.
fn Draft.is_ended_by(self, field: Labeled) -> Bool {
  is_second = field.label.kind is not :reason and @entry.has(field.label.kind)
  @labels.has(field.label)
    or @entry.quote_depth != field.quote_depth
    or (field.is_after_blank and is_second)
}

fn Draft.is_complete(self) -> Bool { @entry.has(:reference) and @entry.has(:amount) }

fn Draft.has_label(self, kind: Kind) -> Bool { @labels.any(label => label.kind == kind) }

fn Draft.shares_label(self, other: Draft) -> Bool { @labels.any(label => other.labels.has(label)) }

// Whether a paragraph's first notice needs nothing from above. One that left its reference or its
// amount empty still can't be the rest of a notice that has one of its labels.
fn Draft.stands_alone(self, above: Draft) -> Bool {
  @is_complete() or (@has_label(:reference) and @has_label(:amount) and @shares_label(above))
}

// Takes from the fields above a paragraph what can't change its own: a reason if it has none, and
// references that rank below its own. Fields that have a better one, or are a notice, stay
// together.
fn Draft.take_from(edit self, edit above: Draft) {
  if above.is_complete() or not @entry.reference_outranks(above.entry) {
    if not @shares_label(above) { misreadings.add_reference_above(edit @entry, above.entry) }
    return
  }

  has_reason = @entry.has(:reason)
  @labels.append(above.labels.filter(label => is_taken(label, has_reason)))
  @entry.fields =
    above.entry.fields.filter(field => is_taken(field.label, has_reason)) + @entry.fields
  above.entry.fields.retain(field => not is_taken(field.label, has_reason))
}

fn is_taken(label: Label, has_reason: Bool) -> Bool {
  match label.kind {
    :reference => true
    :amount => false
    :reason => not has_reason
  }
}

pub type Grouping {
  entries: List<Entry> = [],
  current: Draft = Draft {},
  paragraph: List<Labeled> = [],  // these are divided up when the paragraph ends
}

pub fn Grouping.new() -> Grouping { Grouping {} }

pub fn Grouping.add(edit self, take field: Labeled) {
  if field.starts_paragraph { @end_paragraph() }
  @paragraph.push(field)
}

// No later field joins an earlier one.
pub fn Grouping.divide(edit self) {
  @end_paragraph()
  @end_entry()
}

// Adds a notice whose fields are known to belong together.
pub fn Grouping.add_entry(edit self, take entry: Entry) {
  @divide()
  @current.entry = entry
  @end_entry()
}

pub fn Grouping.finish(take self) -> List<Entry> {
  var grouping = self
  grouping.divide()
  grouping.entries
}

fn Grouping.end_entry(edit self) {
  ended = replace(edit @current, Draft {}).entry
  if not ended.is_blank() { @entries.push(ended) }
}

fn Grouping.end_paragraph(edit self) {
  fields = replace(edit @paragraph, [])
  start = start_of_notices(fields)
  @add_paragraph(fields[..start])
  @add_paragraph(fields[start..])
}

// HTML has no blank line below a paragraph of one line. So this returns the start of the one that
// has the first reference, if that has an amount too.
fn start_of_notices(fields: [Labeled]) -> Size {
  first = fields.find_where(field => field.label.kind is :reference) else return 0
  start = fields[..first + 1].find_last_where(field => field.starts_block) else return 0
  end = fields[first + 1..].find_where(field => field.starts_block).map(at => first + 1 + at)
  if fields[start..end else fields.size].any(field => field.label.kind is :amount) {
    start
  } else {
    0
  }
}

// A paragraph is divided into notices as if nothing were above it. Then the first may turn out to
// be the rest of the notice above.
fn Grouping.add_paragraph(edit self, fields: [Labeled]) {
  if fields.is_empty() { return }

  var first = Draft {}
  for at, field in fields {
    if at > 0 and first.is_ended_by(field) { break }
    first.add(field)
  }

  (opening, rest) = (fields[..first.labels.size], fields[first.labels.size..])
  if first.stands_alone(@current) {
    if not @current.is_ended_by(fields[0]) { first.take_from(edit @current) }
    @end_entry()
    @current = first
  } else {
    @add_in_turn(opening)
  }

  if not rest.is_empty() { @end_entry() }
  @add_in_turn(rest)
}

fn Grouping.add_in_turn(edit self, fields: [Labeled]) {
  for field in fields {
    if @current.is_ended_by(field) { @end_entry() }
    @current.add(field)
  }
}
