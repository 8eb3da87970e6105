test "the ways of knowing an amount differ on bare numbers, on other words and on sentences" {
  (cell, is_figure, is_unmistakable, is_mentioned) = each(
    ("1250", false, false, false),
    ("$5", true, true, true),
    ("5.00", true, true, true),
    ("1,250", false, true, true),
    ("USD 5", false, true, true),
    ("Fee $5.00", false, false, true),
    ("Fee 1,250", false, false, false),
    ("The fee is $5.00.", false, false, false),
  )
  expect (is_dollar_figure(cell), is_unmistakable_amount(cell), mentions_amount(cell))
    == (is_figure, is_unmistakable, is_mentioned)
}
