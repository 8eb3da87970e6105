// Draws notices with any mix of labels, writes them in each layout, and checks what's read back.
import ./mail
import ./samples { with_parts }

type Role = item_reference | other_reference | trace | dollars | cents | reason | code

table Label         | text: Str           | role: Role {
  item_reference    | "Item reference"    | :item_reference
  item_ref          | "Item Ref. #"       | :item_reference
  deposit_reference | "DEPOSIT REFERENCE" | :item_reference
  ref               | "Ref"               | :other_reference
  item_number       | "Item number"       | :other_reference
  trace_number      | "Trace number"      | :trace
  sequence_number   | "Sequence number"   | :trace
  amount            | "Amount"            | :dollars
  check_amount      | "Check amount"      | :dollars
  amount_cents      | "Amount (cents)"    | :cents
  reason            | "Reason"            | :reason
  reason_for_return | "Reason for return" | :reason
  reason_code       | "Reason code"       | :code
}

// What's unusual about one notice. `turn` changes the order of its labels, if it isn't a row.
data Quirks { turn: u8, left_empty: Label?, one_cent_more: Label? }

data Field { label: Label, value: Text }

// Each value names its notice and its label, so that it can't pass for another.
fn make_notice(number: Int, labels: [Label], quirks: Quirks, layout: Layout) -> List<Field> {
  start = if layout.has_rows { 0 } else { Int(quirks.turn) % labels.size }
  (labels[start..] + labels[..start]).map(label => {
    cents = if quirks.one_cent_more == label { "01" } else { "00" }
    value = match label.role {
      :item_reference | :other_reference | :trace => "R{number}-{Int(label)}"
      :dollars => "${number}.{cents}"
      :cents => "{number}{cents}"
      :reason | :code => "Why {number}-{Int(label)}"
    }

    Field { label, value: if quirks.left_empty == label { "" } else { value } }
  })
}

table Layout   | content_type: Str | has_rows: Bool {
  lines        | "text/plain"      | false
  paragraphs   | "text/plain"      | false
  quoted       | "text/plain"      | false
  values_below | "text/plain"      | false
  one_line     | "text/plain"      | false
  commas       | "text/plain"      | false
  bars         | "text/plain"      | false
  html_lines   | "text/html"       | false
  html_cells   | "text/html"       | false
  text_table   | "text/plain"      | true
  html_table   | "text/html"       | true
  csv_table    | "text/csv"        | true
}

fn Layout.row(self, cells: [Text]) -> Text {
  match self {
    :html_cells | :html_table => "<tr><td>{cells.join("<td>")}\n"
    :csv_table => "{cells.join(",")}\n"
    else => "| {cells.join(" | ")} |\n"
  }
}

fn Layout.write(self, fields: [Field]) -> Text {
  pairs = fields.map(field => "{field.label.text}: {field.value}")
  match self {
    :lines => "{pairs.join("\n")}\n"
    :paragraphs => "{pairs.join("\n")}\n\n"
    :quoted => "> {pairs.join("\n> ")}\n>\n"
    :values_below =>
      fields.map(field => "{field.label.text}\n{field.value}\n".replace("\n\n", "\n")).join("")
    :one_line => "{pairs.join(" ")}\n"
    :commas => "{pairs.join(", ")}\n"
    :html_lines => "<p>{pairs.join("<p>")}\n"
    :bars | :html_cells => fields.map(field => @row([field.label.text, field.value])).join("")
    :text_table | :html_table | :csv_table => @row(fields.map(field => field.value))
  }
}

// Lists the notices that are found in a message, and then its problems.
fn read_back(notices: [List<Field>], layout: Layout, above: Str = "") -> List<Text> {
  var body = copy above
  if layout.has_rows {
    body.add(layout.row(notices[0].map(field => "{field.label.text}")))
  }

  for notice in notices { body.add(layout.write(notice)) }
  slip = "Content-Type: {layout.content_type}\nContent-Disposition: attachment\n\n{body}"
  found = mail.read(with_parts([slip]), none)
  found.findings.map(finding => {
    "{finding.notice.item.reference} {finding.notice.item.cents} {finding.reason?.value else "-"}"
  }) + found.problems
}

fn first_value(fields: [Field], roles: [Role]) -> Text? {
  for role in roles {
    for field in fields {
      if field.label.role == role and not field.value.is_empty() { return field.value }
    }
  }

  none
}

// The model is told which fields belong together, so no notice can get another's.
fn model(notices: [List<Field>]) -> List<Text> {
  var found = List<Text>(), problems = List<Text>()
  for fields in notices {
    amounts = fields.filter(field => field.label.role is :dollars | :cents and field.value != "")
    cents = amounts.map(field => field.value.replace("$", "").replace(".", ""))
    reference = first_value(fields, [:item_reference, :other_reference, :trace]) else {
      if amounts.first() is some(first) {
        unit = if first.label.role is :cents { " cents" } else { "" }
        problems.push("the amount {first.value}{unit} has no item reference")
      }

      continue
    }

    if cents.is_empty() {
      problems.push("item {reference} has no amount")
    } else if cents.any(other => other != cents[0]) {
      problems.push("item {reference} has amounts that differ")
    } else {
      found.push("{reference} {cents[0]} {first_value(fields, [:reason, :code]) else "-"}")
    }
  }

  found + problems
}

type Reference = Label where it.role is :item_reference | :other_reference | :trace
type Amount = Label where it.role is :dollars | :cents
type Batch = List<Quirks> where 1 <= it.size <= 4

test "notices with the same labels keep their own fields, and have no amounts that differ" (
  more: List<Label>,
  reference: Reference,
  amount: Amount,
  batch: Batch,
) {
  labels = Set.of(more + [reference, amount]).keys()
  for layout in Layout.all {
    notices = List.filled_by(batch.size, at => make_notice(at + 1, labels, batch[at], layout))
    expect (layout, read_back(notices, layout)) == (layout, model(notices))
  }
}

type Extra = Label where it is :trace_number | :reason_code

test "adding a trace number or a reason code to each notice changes nothing" (
  more: List<Label>,
  extra: Extra,
  place: u8,
  batch: Batch,
) {
  labels = Set.of(more + [:item_reference, :amount, :reason]).keys().filter(label => label != extra)
  for layout in Layout.all {
    var notices = List.filled_by(batch.size, at => {
      make_notice(at + 1, labels, Quirks { ..batch[at], left_empty: none }, layout)
    })

    before = read_back(notices, layout)
    for edit fields in notices {
      fields.insert(Int(place) % (labels.size + 1), Field { label: extra, value: "07" })
    }

    expect (layout, read_back(notices, layout)) == (layout, before)
  }
}

table Joiner | text: Str {
  colon      | ":"
  dash       | "-"
  slash      | "/"
  dot        | "."
  space      | " "
  hash       | "#"
  bracket    | "("
  apostrophe | "'"
  accent     | "É"
}

test "a reference and a reason are read whole, whatever is inside them" (joiners: List<Joiner>) {
  rest = joiners.map(joiner => "{joiner.text}7").join("")
  fields = [
    Field { label: :item_reference, value: "R{rest}" },
    Field { label: :reason, value: "Why{rest}" },
    Field { label: :amount, value: "$5.00" },
  ]
  for layout in Layout.all {
    expect (layout, read_back([fields], layout)) == (layout, ["R{rest} 500 Why{rest}"])
  }
}

// What a bank may write above its notices.
type Remark =
  | prose
  | blank_line
  | empty_table
  | field(Label)
  | empty_field(Label)
  | sentence(Label)
  | lead_in(Label)

fn Remark.text(self) -> Text {
  match self {
    :prose => "Good morning"
    :blank_line => ""
    :empty_table => "Ref | Amount"
    :field(label) => "{label.text}: 999"
    :empty_field(label) => "{label.text}:"
    :sentence(label) => "Items returned: 2, total {label.text}: 999"
    :lead_in(label) => "Note: each has the following {label.text}:"
  }
}

// Ends with a blank line.
fn Layout.above(self, lines: [Text]) -> Text {
  match @content_type {
    "text/html" => "<div>{lines.map(line => "{line}&nbsp;").join("<br>")}<br>&nbsp;</div>"
    "text/csv" => "{lines.map(line => "\"{line}\"\n").join("")}\n"
    else => "{lines.join("\n")}\n\n"
  }
}

test "text above a blank line never changes a notice's own reference, amount or reason" (
  remarks: List<Remark>,
  more: List<Label>,
  reference: Reference,
  amount: Amount,
  batch: Batch,
) {
  labels = Set.of(more + [reference, amount]).keys()
  has_reason = labels.any(label => label.role is :reason | :code)
  for layout in Layout.all {
    notices = List.filled_by(batch.size, at => {
      quirks = Quirks { ..batch[at], left_empty: none, one_cent_more: none }
      make_notice(at + 1, labels, quirks, layout)
    })

    // A notice that has no reason may take one from above.
    found = read_back(notices, layout, layout.above(remarks.map(remark => remark.text())))
      .filter(line => line[0] == 'R' and line[1].is_digit())
      .map(line => if has_reason { line } else { "{line.words().list()[..2].join(" ")} -" })
    expect (layout, found) == (layout, model(notices))
  }
}

table Unknown | text: Str {
  account     | "Account: 1234"
  payer       | "Payer's name: Smith, Jones"
  last_four   | "Acct # (last 4): 1234"
  no_space    | "Branch:12"
  left_empty  | "Memo:"
  time        | "Heure de dépôt: 10:15"
  starred     | "*Line 1:* x"
}

table Comma | text: Str {
  comma     | ", "
  semicolon | "; "
  tight     | ","
  spaced    | " ; "
}

test "fields that we don't know change no reference or amount that they follow" (
  after_reference: List<(Comma, Unknown)>,
  after_amount: List<(Comma, Unknown)>,
) {
  (first, second) = (unknown_fields(after_reference), unknown_fields(after_amount))
  fields = [
    Field { label: :item_reference, value: "R1,2{first}" },
    Field { label: :amount, value: "$1,250.00{second}" },
    Field { label: :reason, value: "Why, see: this" },
  ]

  // A cell with a comma would need quotes in CSV, and a reason with a colon has to follow its
  // label.
  for layout in Layout.all.filter(layout => layout is not :csv_table) {
    count = if layout is :values_below | :bars | :html_cells { 2 } else { 3 }
    reason = if count == 3 { fields[2].value } else { "-" }
    expect (layout, read_back([fields[..count]], layout)) == (layout, ["R1,2 125000 {reason}"])
  }
}

fn unknown_fields(fields: [(Comma, Unknown)]) -> Text {
  fields.map(((mark, field)) => "{mark.text}{field.text}").join("")
}
