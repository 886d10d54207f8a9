import ./bots
import ./rivals { Driver }

test "over a shift, the conductor covers each situation, and fits the narrowest screen" {
  var said = Set<Text>()
  for style in bots.Style.all {
    var day = Shift.new(3), driver = Driver.new(:player)
    while not day.is_over() {
      bots.take_turn(edit day, edit driver, style)
      day.tick()
      text = remark(day).text
      said.add(text)
      for bus in fleet.rivals {
        expect day.service.has_room(bus) or not text.contains("{bus.title} is taking")
      }
    }
  }

  expect said.all(text => text.char_count() < 80)
  for words in ["gets on for", "pays 30 bob", "rings for", "taking our riders", "Beba, beba"] {
    expect said.any(text => text.contains(words))
  }
}

test "the conductor doesn't give up on a queue that the bus in front can't take" {
  expect remark(shift.behind_simba(14)).text.contains("Simba stopped first, and gets the queue")
  expect not remark(shift.behind_simba(15)).text.contains("gets the queue")
}
