test "the map shows the length of a queue under its stop" {
  (size, shown) = each((0, ""), (1, "•"), (8, "••••••••"), (9, "•••••• 9"), (23, "•••••• 23"))
  var frame = Frame.new((80, height))
  draw(edit frame, shift.with_grudges(List.filled(size, none)))
  expect (frame.text().lines().get(2) else "").trim_end() == shown
}
