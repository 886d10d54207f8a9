import ./bots
import ./fixtures
import ./model { Model }
import ./scenes { Scene }
import ./shift { add_rider }

const nose_column = 30
const kerb_row = 7

// The street as it is in the smallest window.
fn drawn(day: Shift) -> Frame {
  var frame = Frame.new((80, 15))
  draw(edit frame, day)
  frame
}

fn row_of(frame: Frame, row: Int) -> Text { frame.text().lines()[row].pad_end(80) }

test "a rider at any bus's door shows what they really pay" {
  set_time_limit(120s)
  var seen = Set<(Bool, shift.Errand)>()
  for seed in 0..3 {
    var day = Shift.new(seed), player = bots.Erratic.new(seed), books = Model.new(day)
    while not day.is_over() {
      player.take_turn(edit day)
      books.tick(edit day)

      // Nobody is in a doorway for less than 8 ticks.
      if day.ticks % 7 != 0 { continue }
      for bus, door in books.doors {
        ahead = route.distance(books.vehicles[0].nose, books.vehicles[Int(bus)].nose)
        if 40 * meter < ahead < loop_length - 16 * meter { continue }
        bubble = match door.errand {
          :boarding => continue
          :paying => " +{model.fare(books.riders[door.ticket])} "
          :scolding => " YOU AGAIN! "
          :storming_off => " #@!% "
        }

        expect row_of(drawn(day), kerb_row - 4).contains(bubble)
        seen.add((bus == :player, door.errand))
      }
    }
  }

  expect seen.has((false, :paying))
  expect [shift.Errand.paying, :scolding, :storming_off].all(errand => seen.has((true, errand)))
}

test "a ! marks the riders whom the player carried too far, and no others" {
  grudges: List<Bus?> = [none, :simba, :player, :moxie, :baraka, :player, none]
  var day = fixtures.empty_road()
  for grudge in grudges { add_rider(edit day, "Juma", :kencom, :adams, grudge: grudge) }
  frame = drawn(day)
  (marks, heads) =
    (row_of(frame, kerb_row - 3).char_list(), row_of(frame, kerb_row - 2).char_list())

  // The front of the queue is on the right.
  queue = List.filled_by(80, column => 79 - column).filter(column => heads[column] == '●')
  expect queue.map(column => marks[column] == '!') == grudges.map(grudge => grudge == :player)
  expect marks.count(mark => mark == '!') == 2
}

test "the bay is painted where the door opens, and the ◆ is green when braking would end there" {
  var day = fixtures.empty_road(), openings = 0
  day.speed_up()
  if each(false, true) { day.speed_up() }
  day.tick()
  while day.vehicle(:player).nose < Stop.community.bay_end() + meter {
    var braked = copy day
    braked.brake()
    while braked.vehicle(:player).speed > 0 { braked.tick() }
    opens = braked.service.standing_at(:player) is not none
    if opens { openings += 1 }

    mark = drawn(day).runs()[kerb_row + 2].first_where(run => run.text.contains("◆"))
      else panic("a moving bus has a braking mark")

    expect (mark.style.background == :numbered(green)) == opens
    expect (row_of(drawn(braked), kerb_row).char_list()[nose_column] == '▀') == opens
    day.tick()
  }

  expect openings > 30
}

// Expects the rival's windows to show its riders, and returns whether its door is drawn open.
fn check_windows(day: Shift, books: Model, bus: Bus) -> Bool {
  (frame, top) = (drawn(day), kerb_row + 4 * Int(books.vehicles[Int(bus)].lane))
  (before_name, some(_)) =
    row_of(frame, top + 2).cut_text(bus.title.upper_ascii()) else panic("{bus} is in view")

  // The windows begin one column before the name, and each shows two seats.
  windows = copy row_of(frame, top + 1).char_list()[before_name.char_count() - 1..]
  pairs = windows[..7].count(char => char == '●')
  expect 2 * pairs + windows[..7].count(char => char == '•') == books.load(bus)
  windows[7] == ' '
}

test "a rival's windows show its own riders, and its door is open just when it's at a stop" {
  set_time_limit(120s)
  var seen = Set<Bool>()
  for seed in 0..4 {
    var day = Shift.new(seed), player = bots.Erratic.new(seed), books = Model.new(day)
    while not day.is_over() {
      player.take_turn(edit day)
      books.tick(edit day)
      if day.ticks % 7 != 0 { continue }
      for bus in fleet.rivals {
        // Any closer, and the braking mark could be drawn over it.
        ahead = route.distance(books.vehicles[0].nose, books.vehicles[Int(bus)].nose)
        if ahead < 30 * meter or ahead > 45 * meter { continue }
        is_at_stop = books.stopped.any(standing => standing.0 == bus)
        expect check_windows(day, books, bus) == is_at_stop
        seen.add(is_at_stop)
      }
    }
  }

  expect seen.size == 2
}

// Whether the ◆ is drawn in a painted bay, and whether braking now would open the door.
fn mark_and_outcome(day: Shift) -> (Bool, Bool) {
  frame = drawn(day)
  column = row_of(frame, kerb_row + 2).char_list().find('◆') else panic("the bus is moving")

  var braked = copy day
  braked.brake()
  while braked.vehicle(:player).speed > 0 { braked.tick() }
  (
    row_of(frame, kerb_row).char_list()[column] == '▀',
    braked.service.standing_at(:player) is not none,
  )
}

test "the ◆ has left Community's bay once braking would overshoot it by half a meter" {
  var day = fixtures.empty_road()
  day.speed_up()
  day.speed_up()
  for _ in 0..151 { day.tick() }
  expect mark_and_outcome(day) == (false, false)
}

test "at any speed, the ◆ is in a painted bay exactly when braking would open the door" {
  set_time_limit(120s)
  speed = each(5, 12, 20, 33, 45, 58, 70, 83, 97, 111)
  var day = fixtures.empty_road(), seen = Set<Bool>()
  for _ in 0..3000 {
    day.brake()
    if day.vehicle(:player).speed < speed {
      for _ in 0..2 { day.speed_up() }
    }

    day.tick()

    // This looks only near the ends of the bays, and not where a bus in front may hide the paint.
    bus = day.vehicle(:player)
    end = (bus.nose + road.stopping_distance(bus.speed)) % route.stop_spacing
    if bus.speed == 0 or [0, 3400, 16_000].all(edge => (end - edge).abs() > 3 * meter) { continue }
    if day.road.leader(0, :kerb) is some(leader) and road.gap(bus, leader) < 18 * meter { continue }

    (is_in_bay, opens) = mark_and_outcome(day)
    expect is_in_bay == opens
    seen.add(opens)
  }

  expect seen.size == 2
}

test "a marshal stands at the far end of each bay, and no queue hides him" {
  crowded = fixtures.with_queue(20, grudge: :player)
  for day in [crowded] + Stop.all.map(stop => Scene.new(stop).day) {
    frame = drawn(day)
    end = row_of(frame, kerb_row).char_list().find_last_where(char => char == '▀')
    expect end is not none and row_of(frame, kerb_row - 2).char_list().find('☻') == end
    expect row_of(frame, kerb_row - 3).contains(" MARSHAL ")
  }
}
