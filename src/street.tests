import ./bots
import ./model { Model }

const nose_column = 30
const kerb_row = 8

// The street as it is in the smallest window.
fn drawn(day: Shift) -> Frame {
  var frame = Frame.new((80, 16))
  draw(edit frame, day)
  frame
}

fn row_of(frame: Frame, row: Int) -> Text { frame.text().lines()[row].pad_end(80) }

test "a rider at any bus's door shows what they really pay" {
  set_time_limit(120s)
  var seen = Set<(Bool, shift.Errand)>()
  for seed in 0..3 {
    var day = Shift.new(seed), player = bots.Erratic.new(seed), books = Model.new(day)
    while not day.is_over() {
      player.take_turn(edit day)
      books.tick(edit day)

      // Nobody is in a doorway for less than 8 ticks.
      if day.ticks % 7 != 0 { continue }
      for bus, door in books.doors {
        ahead = route.distance(books.vehicles[0].nose, books.vehicles[Int(bus)].nose)
        if 40 * meter < ahead < loop_length - 16 * meter { continue }
        bubble = match door.errand {
          :boarding => continue
          :paying => " +{model.fare(books.riders[door.ticket])} "
          :scolding => " YOU AGAIN! "
          :storming_off => " #@!% "
        }

        expect row_of(drawn(day), kerb_row - 4).contains(bubble)
        seen.add((bus == :player, door.errand))
      }
    }
  }

  expect seen.has((false, :paying))
  expect [shift.Errand.paying, :scolding, :storming_off].all(errand => seen.has((true, errand)))
}

test "a ! marks the riders whom the player carried too far, and no others" {
  grudges: List<Bus?> = [none, :simba, :player, :moxie, :baraka, :player, none]
  frame = drawn(shift.with_grudges(grudges))
  (marks, heads) =
    (row_of(frame, kerb_row - 3).char_list(), row_of(frame, kerb_row - 2).char_list())

  // The front of the queue is on the right.
  queue = List.filled_by(80, column => 79 - column).filter(column => heads[column] == '●')
  expect queue.map(column => marks[column] == '!') == grudges.map(grudge => grudge == :player)
  expect marks.count(mark => mark == '!') == 2
}

test "the bay is painted where the door opens, and the ◆ is green when braking would end there" {
  var day = shift.with_grudges([]), openings = 0
  day.speed_up()
  if each(false, true) { day.speed_up() }
  day.tick()
  while day.vehicle(:player).nose < Stop.community.bay_end() + meter {
    var braked = copy day
    braked.brake()
    while braked.vehicle(:player).speed > 0 { braked.tick() }
    opens = braked.service.standing_at(:player) is not none
    if opens { openings += 1 }

    mark = drawn(day).runs()[kerb_row + 2].first_where(run => run.text.contains("◆"))
      else panic("a moving bus has a braking mark")

    expect (mark.style.background == :numbered(green)) == opens
    expect (row_of(drawn(braked), kerb_row).char_list()[nose_column] == '▀') == opens
    day.tick()
  }

  expect openings > 30
}
