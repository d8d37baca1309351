test "a panel is milled, then hot, then open" {
  surfaces = [9, 10, 19, 20].map(minute => surface(Span { from: 10, to: 20 }, minute))
  expect surfaces == [:milled, :hot, :hot, :open]
  expect surface(none, 10) == :untouched
}
