// Draws tables as banks lay them out, with columns and lines that aren't part of any notice, and
// checks that every row is read back.
import ./mail

table Column | heading: Str {
  reference  | "Item reference"
  amount     | "Amount"
  reason     | "Reason"
  account    | "Account (last 4)"
  payer      | "Payer"
}

type Style = left_aligned | right_aligned | bars | html | csv
type Above = nothing | blank_line | remark
data Row { left_empty: List<Column>, has_address: Bool, above: Above }
type Rows = List<Row> where 1 <= it.size <= 4

fn Row.cell(self, number: Int, column: Column, style: Style) -> Text {
  match column {
    :reference => "R{number}"
    :amount => "${number}.00"
    _ if @left_empty.has(column) => ""
    :reason => "Why {number}"
    :account => "123{number}"
    :payer => if @has_address and style is :html { "Zoë Lee<br>1 Elm St" } else { "Zoë Lee" }
  }
}

fn Style.line(self, cells: [Text]) -> Text {
  match self {
    :left_aligned => "{cells.map(cell => cell + " ".repeat(20 - cell.char_count())).join("")}\n"
    :right_aligned => "{cells.map(cell => " ".repeat(20 - cell.char_count()) + cell).join("")}\n"
    :bars => "| {cells.join(" | ")} |\n"
    :html => "<tr><td>{cells.join("<td>")}\n"
    :csv => "{cells.join(",")}\n"
  }
}

fn Style.write(self, above: Above) -> Text {
  match above {
    :nothing => ""
    :blank_line => "\n"
    :remark => @line(["Reason: see above"])
  }
}

// Lists the notices that are found, and then the problems.
fn read_back(body: Str, style: Style) -> List<Text> {
  kind = if style is :html | :csv { style.name } else { "plain" }
  slip = "Content-Type: text/{kind}\nContent-Disposition: attachment\n\n{body}"
  found = mail.read("Content-Type: multipart/mixed; boundary=b\n\n--b\n{slip}\n--b--\n", none)
  found.findings.map(finding => {
    "{finding.notice.item.reference} {finding.notice.item.cents} {finding.reason?.value else ""}"
  }) + found.problems
}

test "every row is read with its own fields" (order: List<Column>, rows: Rows) {
  columns = Set.of(order + [:reference, :amount, :reason]).keys()
  for style in Style.all {
    var body = style.line(columns.map(column => "{column.heading}")), expected = List<Text>()
    for at, row in rows {
      body.add(style.write(row.above))
      body.add(style.line(columns.map(column => row.cell(at + 1, column, style))))
      expected.push("R{at + 1} {100 * (at + 1)} {row.cell(at + 1, :reason, style)}")
    }

    expect (style, read_back(body, style)) == (style, expected)
  }
}

type Aboves = List<Above> where 1 <= it.size <= 4

test "a row that's too tight to be read is listed" (order: List<Column>, rows: Aboves) {
  columns = Set.of(order + [:reference, :amount]).keys()
  var body = Style.left_aligned.line(columns.map(column => "{column.heading}"))
  for at, above in rows {
    cells = columns.map(column => if column is :amount { "${at + 1}.00" } else { "R{at}X" })
    body.add("{Style.left_aligned.write(above)}{cells.join(" ")}\n")
  }

  listed = read_back(body, :left_aligned).join("\n")
  for at in 0..rows.size { expect listed.contains("R{at}X") }
}
