// Draws tables as banks lay them out, with columns and lines that aren't part of any notice, and
// checks that every row is read back.
import ./mail
import ./samples { with_parts }

table Column | heading: Str {
  reference  | "Item reference"
  amount     | "Amount"
  reason     | "Reason"
  account    | "Account (last 4)"
  payer      | "Payer"
}

type Style = left_aligned | right_aligned | bars | html | csv
type Above = nothing | blank_line | remark | reference_note | reference_pair
data Row { left_empty: List<Column>, has_address: Bool, has_code: Bool = false, above: Above }
type Rows = List<Row> where 1 <= it.size <= 4

fn Row.cell(self, number: Int, column: Column, style: Style) -> Text {
  match column {
    :reference => "R{number}"
    :amount => "${number}.00"
    _ if @left_empty.has(column) => ""
    :reason => if @has_code { "Reason code: R0{number}" } else { "Why {number}" }
    :account => "123{number}"
    :payer => if @has_address and style is :html { "Zoë Lee<br>1 Elm St" } else { "Zoë Lee" }
  }
}

fn Style.line(self, cells: [Text]) -> Text {
  match self {
    :left_aligned => "{cells.map(cell => cell + " ".repeat(20 - cell.char_count())).join("")}\n"
    :right_aligned => "{cells.map(cell => " ".repeat(20 - cell.char_count()) + cell).join("")}\n"
    :bars => "| {cells.join(" | ")} |\n"
    :html => "<tr><td>{cells.join("<td>")}\n"
    :csv => "{cells.join(",")}\n"
  }
}

fn Style.write(self, above: Above) -> Text {
  match above {
    :nothing => ""
    :blank_line => "\n"
    :remark => @line(["Reason: see above"])
    :reference_note => @line(["Item ref: R1"])
    :reference_pair => @line(["Item ref", "R1"])
  }
}

// Lists the notices that are found, and then the problems.
fn read_back(body: Str, style: Style) -> List<Text> {
  kind = if style is :html | :csv { style.name } else { "plain" }
  slip = "Content-Type: text/{kind}\nContent-Disposition: attachment\n\n{body}"
  found = mail.read(with_parts([slip]), none)
  found.findings.map(finding => {
    "{finding.notice.item.reference} {finding.notice.item.cents} {finding.reason?.value else ""}"
  }) + found.problems
}

test "every row is read with its own fields" (order: List<Column>, rows: Rows) {
  columns = Set.of(order + [:reference, :amount, :reason]).keys()
  for style in Style.all {
    var body = style.line(columns.map(column => "{column.heading}")), expected = List<Text>()
    for at, row in rows {
      body.add(style.write(row.above))
      body.add(style.line(columns.map(column => row.cell(at + 1, column, style))))
      expected.push("R{at + 1} {100 * (at + 1)} {row.cell(at + 1, :reason, style)}")
    }

    expect (style, read_back(body, style)) == (style, expected)
  }
}

type Aboves = List<Above>
  where 1 <= it.size <= 4 and it.all(above => above is :nothing | :blank_line | :remark)

test "a row that's too tight to be read is listed" (order: List<Column>, rows: Aboves) {
  columns = Set.of(order + [:reference, :amount]).keys()
  var body = Style.left_aligned.line(columns.map(column => "{column.heading}"))
  for at, above in rows {
    cells = columns.map(column => if column is :amount { "${at + 1}.00" } else { "R{at}X" })
    body.add("{Style.left_aligned.write(above)}{cells.join(" ")}\n")
  }

  listed = read_back(body, :left_aligned).join("\n")
  for at in 0..rows.size { expect listed.contains("R{at}X") }
}

// The columns of a table that isn't one of notices. Some have our labels.
table Other | heading: Str | cell: Str {
  check     | "Check"      | "P7"
  paid      | "Paid"       | "$7.00"
  amount    | "Amount"     | "$7.00"
  reference | "Reference"  | "P7"
  reason    | "Reason"     | "R01"
  phone     | "Phone"      | "555-0100"
  city      | "City"       | "Boston"
}

type Between = blank_line | caption | new_table

fn Style.between(self, between: Between) -> Text {
  match between {
    :blank_line => if self is :html { "<tr><td>&nbsp;" } else { "\n" }
    :caption => @line(["These were paid"])
    :new_table => if self is :html { "</table>Paid:<table>" } else { "\nPaid:\n" }
  }
}

test "only rows under our headings are notices, and other amounts are listed" (
  order: List<Column>,
  more: List<Other>,
  between: Between,
  is_followed: Bool,
) {
  columns = Set.of(order + [:reference, :amount, :reason]).keys()
  var others = Set.of(more + [:check, :city]).keys()
  if others.has(:reference) { others.retain(other => other is not :amount) }

  row = Row { left_empty: [], has_address: false, above: :nothing }
  for style in Style.all {
    headings = style.line(columns.map(column => "{column.heading}"))
    var body = headings + style.line(columns.map(column => row.cell(1, column, style)))
    body.add(style.between(between) + style.line(others.map(other => "{other.heading}")))
    body.add(style.line(others.map(other => "{other.cell}")).repeat(2))

    var expected: List<Text> = ["R1 100 Why 1"]
    if is_followed {
      body.add(headings + style.line(columns.map(column => row.cell(2, column, style))))
      expected.push("R2 200 Why 2")
    }

    if others.any(other => other is :paid | :amount) { expected.push("a table can't be read") }
    expect (style, read_back(body, style)) == (style, expected)
  }
}

type Flaw = sound | tight | no_amount | bad_amount

// A message that's listed for one row would excuse the loss of another, so this has just one odd
// row.
test "a row is reported, or its message is listed, whatever is wrong with it or above it" (
  order: List<Column>,
  row: Row,
  also_above: Above,
  flaw: Flaw,
) {
  columns = Set.of(order + [:reference, :amount]).keys()
  first = Row { left_empty: [], has_address: false, above: :nothing }
  for style in Style.all {
    cells = columns.map(column => match (column, flaw) {
      (:amount, :no_amount) => ""
      (:amount, :bad_amount) => "unknown"
      else => row.cell(2, column, style)
    })

    if flaw is :no_amount and cells.count(cell => not cell.is_empty()) == 1 { continue }
    var body = style.line(columns.map(column => "{column.heading}"))
    body.add(style.line(columns.map(column => first.cell(1, column, style))))
    body.add(style.write(also_above) + style.write(row.above))
    body.add(style.line(if flaw is :tight { [cells.join(" ").replace("  ", " ")] } else { cells }))
    expect (style, read_back(body, style).size > 1) == (style, true)
  }
}

test "a table on its side gives its first notice, and is listed if it has more" {
  (style, count, unit) = (each(Style.all), each(1..=3), each("$", ""))
  references = List.filled_by(count, at => "R{at + 1}")
  amounts =
    List.filled_by(count, at => if at > 0 and each(false, true) { "" } else { "{unit}{at + 1}" })
  lines: List<Text> = [
    style.line(["Item reference"] + references),
    style.line(["Amount"] + amounts),
  ]
  body =
    each("", "{style.line(["Ref", "Amount", "Reason"])}\n") + each(lines, lines.reversed()).join("")
  problems: List<Text> = if count > 1 { ["a table can't be read"] } else { [] }
  expect read_back(body, style) == ["R1 100 "] + problems
}

test "an HTML table's own headings end the one above, whatever they say" {
  first = "<table><tr><th>Ref<th>Amount<tr><td>R1<td>1.00</table><table><tr>"
  row = "<tr><td>R2<td>2.00</table>"
  headings = each("<th colspan=2>Paid", "<th>Q1<th>2027")
  expect read_back(first + headings + row, :html) == ["R1 100 ", "a table can't be read"]
  expect read_back(first + each("", "<th>Ref<th>Amount") + row, :html) == ["R1 100 ", "R2 200 "]
}
