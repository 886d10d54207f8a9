import ./fixtures
import ./model { Model, fare }
import ./scenes { Scene }
import ./screens { drawn, row_of, run_with }
import ./shift { Errand, add_rider }
import ./whole_shifts { doorway_stride }

const nose_column = 30
const kerb_row = 7

// The street as it is in the smallest window.
fn street_in(shift: Shift) -> Frame { drawn((80, 15), (edit frame) => draw(edit frame, shift)) }

test "a rider at any bus's door shows what they really pay" {
  set_time_limit(120s)
  var seen = Set<(Bool, Errand)>()
  for seed in 0..3 {
    _ = whole_shifts.watch_with_model(seed, :erratic, stride: doorway_stride, (shift, model) => {
      for bus, door in model.doors {
        ahead = route.distance(model.vehicles[0].nose, model.vehicles[Int(bus)].nose)
        if 40 * meter < ahead < loop_length - 16 * meter { continue }
        bubble = match door.errand {
          :boarding => continue
          :paying => " +{fare(model.riders[door.ticket])} "
          :scolding => " YOU AGAIN! "
          :storming_off => " #@!% "
        }

        expect row_of(street_in(shift), kerb_row - 4).contains(bubble)
        seen.add((bus == :player, door.errand))
      }
    })
  }

  expect seen.has((false, :paying))
  expect [Errand.paying, :scolding, :storming_off].all(errand => seen.has((true, errand)))
}

test "a ! marks the riders who have a grudge against the player, and no others" {
  grudges: List<Bus?> = [none, :simba, :player, :moxie, :baraka, :player, none]
  var shift = fixtures.empty_road()
  for grudge in grudges {
    add_rider(edit shift, "Juma", :kencom, :adams, grudge: grudge)
  }

  frame = street_in(shift)
  (marks, heads) =
    (row_of(frame, kerb_row - 3).char_list(), row_of(frame, kerb_row - 2).char_list())

  // The front of the queue is on the right.
  queue = List.filled_by(80, column => 79 - column).filter(column => heads[column] == '●')
  expect queue.map(column => marks[column] == '!') == grudges.map(grudge => grudge == :player)
  expect marks.count(mark => mark == '!') == 2
}

test "the bay is painted where the door opens, and the ◆ is green when braking would end there" {
  var shift = fixtures.empty_road(), openings = 0
  shift.speed_up()
  if each(false, true) { shift.speed_up() }
  shift.tick()
  while shift.vehicle(:player).nose < Stop.community.bay_end() + meter {
    var braked = copy shift
    braked.brake()
    while braked.vehicle(:player).speed > 0 { braked.tick() }
    opens = braked.service.standing_at(:player) is not none
    if opens { openings += 1 }

    mark = run_with(street_in(shift), kerb_row + 2, "◆")
    expect (mark.style.background == :numbered(green)) == opens
    expect (row_of(street_in(braked), kerb_row).char_list()[nose_column] == '▀') == opens
    shift.tick()
  }

  expect openings > 30
}

// Expects the rival's windows to show its riders, and returns whether its door is drawn open.
fn check_windows(shift: Shift, model: Model, bus: Bus) -> Bool {
  (frame, top) = (street_in(shift), kerb_row + 4 * Int(model.vehicles[Int(bus)].lane))
  (before_name, some(_)) =
    row_of(frame, top + 2).cut_text(bus.title.upper_ascii()) else panic("{bus} is in view")

  // The windows begin one column before the name, and each shows two seats.
  windows = copy row_of(frame, top + 1).char_list()[before_name.char_count() - 1..]
  pairs = windows[..7].count(char => char == '●')
  expect 2 * pairs + windows[..7].count(char => char == '•') == model.load(bus)
  windows[7] == ' '
}

test "a rival's windows show its own riders, and its door is open just when it's at a stop" {
  set_time_limit(120s)
  var seen = Set<Bool>()
  for seed in 0..4 {
    _ = whole_shifts.watch_with_model(seed, :erratic, stride: doorway_stride, (shift, model) => {
      for bus in fleet.rivals {
        // Any closer, and the braking mark could be drawn over it.
        ahead = route.distance(model.vehicles[0].nose, model.vehicles[Int(bus)].nose)
        if ahead < 30 * meter or ahead > 45 * meter { continue }
        is_at_stop = model.stopped.any(standing => standing.0 == bus)
        expect check_windows(shift, model, bus) == is_at_stop
        seen.add(is_at_stop)
      }
    })
  }

  expect seen.size == 2
}

// Whether the ◆ is drawn in a painted bay, and whether braking now would open the door.
fn mark_and_outcome(shift: Shift) -> (Bool, Bool) {
  frame = street_in(shift)
  column = row_of(frame, kerb_row + 2).char_list().find('◆') else panic("the bus is moving")

  var braked = copy shift
  braked.brake()
  while braked.vehicle(:player).speed > 0 { braked.tick() }
  (
    row_of(frame, kerb_row).char_list()[column] == '▀',
    braked.service.standing_at(:player) is not none,
  )
}

test "the ◆ has left Community's bay once braking would overshoot it by half a meter" {
  var shift = fixtures.empty_road()
  shift.speed_up()
  shift.speed_up()
  for _ in 0..151 { shift.tick() }
  expect mark_and_outcome(shift) == (false, false)
}

test "at any speed, the ◆ is in a painted bay exactly when braking would open the door" {
  set_time_limit(120s)
  speed = each(5, 12, 20, 33, 45, 58, 70, 83, 97, 111)
  var shift = fixtures.empty_road(), seen = Set<Bool>()
  for _ in 0..3000 {
    shift.brake()
    if shift.vehicle(:player).speed < speed {
      for _ in 0..2 { shift.speed_up() }
    }

    shift.tick()

    // This looks only near the ends of the bays, and not where a bus in front may hide the paint.
    bus = shift.vehicle(:player)
    end = (bus.nose + road.stopping_distance(bus.speed)) % route.stop_spacing
    if bus.speed == 0 or [0, 3400, 16_000].all(edge => (end - edge).abs() > 3 * meter) { continue }
    if shift.road.leader(0, :kerb) is some(leader) and road.gap(bus, leader) < 18 * meter {
      continue
    }

    (is_in_bay, opens) = mark_and_outcome(shift)
    expect is_in_bay == opens
    seen.add(opens)
  }

  expect seen.size == 2
}

test "a marshal stands at the far end of each bay, and no queue hides him" {
  crowded = fixtures.with_queue(20, grudge: :player)
  for shift in [crowded] + Stop.all.map(stop => Scene.new(stop).shift) {
    frame = street_in(shift)
    end = row_of(frame, kerb_row).char_list().find_last_where(char => char == '▀')
    expect end is not none and row_of(frame, kerb_row - 2).char_list().find('☻') == end
    expect row_of(frame, kerb_row - 3).contains(" MARSHAL ")
  }
}
