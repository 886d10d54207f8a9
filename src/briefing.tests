import ./screens { drawn }

test "the opening screen explains the marshals, and all of it fits the smallest window" {
  screen = drawn(draw).text()
  expect story.all(line => screen.contains(line))
  expect controls.all(((key, action)) => screen.contains(key.pad_end(8) + action))
  for words in [
    "T H E   G A P", "MAMBO POA", "marshal", "160 m", "KSh 20", "grudge", "Press Enter",
  ] {
    expect screen.contains(words)
  }
}
