test "the map shows the length of a queue under its stop" {
  (size, shown) = each((0, ""), (1, "•"), (8, "••••••••"), (9, "•••••• 9"), (23, "•••••• 23"))
  var frame = Frame.new((80, height))
  draw(edit frame, shift.with_grudges(List.filled(size, none)))
  expect (frame.text().lines().get(2) else "").trim_end() == shown
}

fn loop_drawn(noses: [route.Spot], columns: Int) -> List<Char> {
  var frame = Frame.new((columns, height))
  draw(edit frame, shift.with_noses(noses))
  frame.text().lines()[1].char_list()
}

test "a bus at the back of Kencom's bay isn't drawn in front of the one that it's behind" {
  row = loop_drawn([15 * meter, 0, 64_000, 96_000], 80)
  expect row[0] == '▶' and row[1] == '○' and row[79] == 'S'
}
