test "adjacent columns are one patch just if they have a row in common" {
  (first_row, last_row, count) = each((0, 9, 2), (0, 10, 1), (19, 30, 1), (20, 30, 2))
  spans: List<Span?> = [
    Span { first_row: 10, last_row: 19, amount: 1 },
    Span { first_row, last_row, amount: 1 },
  ]
  expect join_columns(spans, proof_only(31)).size == count
}
