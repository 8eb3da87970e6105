// The examples in table_text.stet. Here / ends a line, and ~ is a blank line in HTML or CSV.

// Returns the kind of the line that starts with *, or else of the last, and a ? if it's in doubt.
fn judge(text: Str) -> Text {
  lines = text.replace(" / / ", " /  / ").split_text(" / ").list()
  var table = Table.start(lines[0], split_cells(lines[0]), 0) else panic("those aren't headings")
  for at in 1..lines.size {
    line = lines[at].trim_prefix("*")
    if line is "" | "~" {
      table.add_blank_line(is_gap: line == "")
      continue
    }

    is_awaited = lines[at - 1] == "Amount"
    verdict = table.add_line(table.line(line, split_cells(line), 0), is_awaited, lines[at + 1..])
    if lines[at].starts_with("*") or at + 1 == lines.size {
      return "{verdict.kind.name}{if verdict.is_doubtful { "?" } else { "" }}"
    }
  }

  panic("there's no line to judge")
}

const short = "Ref | Amount / A-1 | 1.00"
const wide = "Ref | Amount | Payer | Reason / A-1 | 1.00 | Ann | NSF"
const memo_first = "Memo | Ref | Amount / Rent | A-1 | 1.00"
const reason_first = "Reason | Ref | Amount / NSF | A-1 | 1.00"

test "rows and totals" {
  expect judge("{short} / B-2 | 2.00") == "row"
  expect judge("{short} / Total | $3.00") == "total"
  expect judge("{wide} / | | $2.00 | ") == "row?"
}

test "what looks like other headings" {
  expect judge("{short} / / Check | Paid") == "other_headings"
  expect judge("{short} / / Check: | Paid:") == "other_headings"
  expect judge("{short} / / These were paid") == "prose"
  expect judge("{short} / / Note: | see below") == "fields"
  expect judge("{wide} / / That was all. | Thanks") == "prose"
  expect judge("{wide} / / Thanks | Payer: Bob") == "prose"
  expect judge("{short} / / Bob | Fee $5.00") == "row"
}

test "words that continue the line above aren't other headings" {
  expect judge("{wide} / | | Elm St | funds") == "row"
  expect judge("{wide} / ~ / | | Elm St | funds") == "row"
  expect judge("{wide} / ~ / | | Elm St | funds | more") == "other_headings"
  expect judge("{wide} / / | | Elm St | funds") == "other_headings"
  expect judge("{wide} / Paid / | | Elm St | funds") == "other_headings"
  expect judge("{wide} / ~ / Check | Paid | To | Memo") == "other_headings"
  expect judge("Ref | Amount | Payer / (ours) | (in dollars)") == "prose"
  expect judge("{short} / Reason | NSF") == "fields"
}

test "other headings may be the start of a notice" {
  expect judge("{short} / / *Payer | Bob / Ref | B-2") == "headings_or_fields"
  expect judge("{short} / / Ref | B-2 / Payer | Bob") == "headings_or_fields"
  expect judge("{short} / / Ref | ABC") == "headings_or_fields"
  expect judge("{short} / / *Ref | City / {each("P-7 | Boston", "ABC | $7.00")}")
    == "other_headings"
}

test "other headings may be a row that can't be read" {
  expect judge("{short} / Pending | Unknown") == "other_headings?"
  expect judge("{wide} / Pending | Unknown") == "other_headings"
  expect judge("{short} / / Dep 2 | Unknown") == "other_headings?"
  expect judge("{short} / / Reason | Code 2") == "headings_or_fields"
  expect judge("{short} / / Check | Paid / Dep 2 | Unknown") == "other_headings"
  expect judge("{short} / / Ref: B-2 / Dep 2 | Unknown") == "other_headings"
}

test "a line with a label is fields, unless it has a row's values" {
  expect judge("{short} / Item ref: A-1") == "fields"
  expect judge("{short} / Ref | B-2") == "fields"
  expect judge("{memo_first} / Payer: Bob | B-2") == "row"
  expect judge("{memo_first} / / Payer: Bob | B-2") == "row"
  expect judge("{memo_first} / Ref: 77 | B-2 | 2.00") == "row"
  expect judge("{reason_first} / Reason code: R01 | B-2 | 2.00") == "row"
  expect judge("{short} / / Account: | 1234") == "fields"
  expect judge("{short} / Account: | 1234") == "row"
  expect judge("{short} / / Check | Paid / Account: | 1234") == "fields"
  expect judge("{short} / / On 1/5 | Ref: B-2") == "fields"
}

test "a line with no label may be more of a labeled notice" {
  expect judge("{short} / Amount / 2.00") == "fields"
  expect judge("{short} / Amount / B-2 | 2.00") == "row"
  expect judge("{short} / / Ref | B-2 / Account | 1234") == "fields"
  expect judge("{short} / / Ref | B-2 / C-3 | unknown") == "field_or_row?"
  expect judge("{short} / Reason | NSF / Check | Paid") == "other_headings"
  expect judge("{short} / Item ref: A-1 / Account | 1234") == "field_or_row?"
  expect judge("{short} / Item ref: A-1 / B-2 | unknown") == "row"
  expect judge("{short} / / Ref: B-2 / Ann Lee | 555-0100") == "field_or_row"
  expect judge("{memo_first} / / Ref: B-2 / Bob C-3 $3.00") == "field_or_row?"
}

test "fields may be a row all the same" {
  expect judge("{reason_first} / Reason code: R01 B-2 $2.00") == "fields?"
  expect judge("{short} / Ref: B-2 | 2.00") == "fields?"
}

test "a short line is prose, unless it's where a row would be or has a row's amount" {
  expect judge("{short} / Company") == "prose"
  expect judge("{short} / B-2 unknown") == "row"
  expect judge("{short} / ~ / B-2 unknown") == "row"
  expect judge("{short} / / Boston MA 02110") == "prose"
  expect judge("{short} / / B-2 $2.00") == "row"
  expect judge("{wide} / / B-2 | 2.00") == "row"
}

test "prose may be a piece of a row" {
  expect judge("{short} / / 2.00") == "prose?"
  expect judge("{short} / / Ref: B-2 / 2.00") == "prose"
  expect judge("{memo_first} / Item ref: A-1 / Bob $2.00") == "prose?"
  expect judge("{memo_first} / / Bob $2.00") == "prose"
}

test "a row under other headings is in doubt if it may have an amount" {
  ended = "{short} / / Check | Paid"
  expect judge("{ended} / {each("ABC | $2.00", "77 | 200", "B-2 | 1/5 | 200")}") == "other_row?"
  expect judge("{ended} / B-2 | Boston") == "other_row"
}
