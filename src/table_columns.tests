test "a line with single spaces is a row only if it has what looks like a row's amount" {
  headings = "Payer  Ref  Amount  Reason"
  columns = Columns.of(headings, split_cells(headings), 0) else panic("those are headings")
  expect columns.is_tight_row(
    each(
      "Bob ABC $2.00",
      "Bob Smith B-2 $2.00",
      "Bob Smith B-2 200",
      "Bob B-2 $2.00 Reason code: R01",
      "Total Wine B-2 $2.00",
    )
  )
  expect not columns.is_tight_row(
    each(
      "Note: fee $5.00",
      "Total of 2 items $5.00",
      "Our fee is $5.00",
      "Our 2 fees are $5.00 each.",
      "We sent B-2 200 times.",
      "Boston MA 02110",
    )
  )
}
