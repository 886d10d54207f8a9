import ./bots
import ./riders
import ./rivals { Driver }

test "over a shift, the conductor covers each situation, and fits the narrowest screen" {
  var said = Set<Text>()
  for style in bots.Style.all {
    var day = Shift.new(3), driver = Driver.new(:player)
    while not day.is_over() {
      bots.take_turn(edit day, edit driver, style)
      day.tick()
      text = remark(day).text
      said.add(text)
      for bus in fleet.rivals {
        expect day.service.has_room(bus) or not text.contains("{bus.title} is taking")
      }
    }
  }

  expect said.all(text => text.char_count() < 80)
  for words in ["gets on for", "pays 30 bob", "rings for", "taking our riders", "Beba, beba"] {
    expect said.any(text => text.contains(words))
  }
}

test "the conductor doesn't give up on a queue that the bus in front can't take" {
  expect remark(shift.behind_simba(14)).text.contains("Simba stopped first, and gets the queue")
  expect not remark(shift.behind_simba(15)).text.contains("gets the queue")
}

// Returns whether staying would get the player a rider, or none if there's nothing to decide.
fn check_advice(day: Shift) -> Bool? {
  if day.service.standing_at(:player) is none or day.doorway(:player) is not none { return none }
  gains = riders.played_out(day.service).load(:player) > day.service.load(:player)
  expect remark(day).text.contains("Keep the door open") == gains
  gains
}

test "the conductor says to keep the door open exactly when that would get us a rider" {
  set_time_limit(120s)
  var seen = Set<Bool?>()
  for seed in 0..20 {
    var day = Shift.new(seed), driver = Driver.new(:player)
    while not day.is_over() {
      seen.add(check_advice(day))
      bots.take_turn(edit day, edit driver, :like_a_rival)
      day.tick()
    }
  }

  expect seen.has(true) and seen.has(false)
}

test "his advice holds all the while that the bus in front is boarding a crowd of any size" {
  var day = shift.behind_simba(each(0..=30))
  for _ in 0..400 {
    _ = check_advice(day)
    day.tick()
  }
}
