import ./bots
import ./rivals { Driver }

test "over a shift, the conductor covers each situation, and fits the narrowest screen" {
  var said = Set<Text>()
  for style in bots.Style.all {
    var day = Shift.new(3), driver = Driver.new(:player)
    while not day.is_over() {
      bots.take_turn(edit day, edit driver, style)
      day.tick()
      said.add(remark(day).text)
    }
  }

  expect said.all(text => text.char_count() < 80)
  for words in ["gets on for", "pays 30 bob", "rings for", "taking our riders", "Beba, beba"] {
    expect said.any(text => text.contains(words))
  }
}
