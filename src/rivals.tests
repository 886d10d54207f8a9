// Some of these tests run whole shifts, since much of the rivals' driving only shows against each
// other and the player. The rest ask a driver for one decision at a time.
import ./bots
import ./whole_shifts

test "rivals aren't stuck for long, wherever the player parks" {
  offset = each(-30, -16, -4, 2, 10, 18, 26, 34, 46) * meter
  style: bots.Style = :parks(each(Lane.all), Stop.community.bay_start() + offset)
  var last_busy = fleet.rivals.map(_ => 0)
  ended = whole_shifts.watch(offset, style, shift => {
    for at, bus in fleet.rivals {
      if shift.vehicle(bus).speed > 0 or shift.doorway(bus) is not none {
        last_busy[at] = shift.ticks
      }

      expect shift.ticks - last_busy[at] < 40 * ticks_per_second
    }
  })

  expect fleet.rivals.all(bus => ended.service.takings(bus) > 500)
}

test "on a working route, rivals let everyone off at the right stop" {
  shift = whole_shifts.play(each(0..10), :like_a_rival)
  expect shift.service.riders.all(rider => not rider.was_carried_past)
}

// The two styles drive alike until they catch a bus up, which in some shifts they never do.
test "the bus in front gets the riders, so on average it pays to overtake" {
  set_time_limit(120s)
  var followed = 0, overtook = 0
  for seed in 0..40 {
    followed += whole_shifts.play(seed, :follower).service.takings(:player)
    overtook += whole_shifts.play(seed, :like_a_rival).service.takings(:player)
  }

  expect followed * 100 < overtook * 85
}

test "a rival doesn't stop behind a bus that will take everyone" {
  var service = Service.new()
  service.arrive("Moraa", :yaya, :serena)
  vehicle = Vehicle { kind: :matatu(:simba), lane: :kerb, nose: Stop.yaya.bay_start() - meter }
  expect Driver.new(:simba).should_stop_at(:yaya, vehicle, service)

  service.pull_in(:player, :yaya)
  expect not Driver.new(:simba).should_stop_at(:yaya, vehicle, service)
}

// About one shift in 200 never gets as far as doubling, so a change to the driving can upset this
// for one seed. The average is the steadier sign.
test "buses that start evenly spaced bunch, until a gap has doubled, and on average tripled" {
  set_time_limit(120s)
  var total = 0
  for seed in 0..40 {
    gaps =
      whole_shifts.play(seed, :like_a_rival).history.map(spacing => spacing.widest_gap().length)
    widest = gaps.max() else panic("a shift has a history")
    expect gaps[0] == route.loop_length / 4 and widest >= route.loop_length / 2
    total += widest
  }

  expect total / 40 > 3 * route.loop_length / 4
}

// Fills a bus at Adams with riders for this stop.
fn fill(edit service: Service, bus: Bus, to: Stop) {
  service.pull_in(bus, :adams)
  for _ in 0..fleet.seats {
    service.arrive("Juma", :adams, to)
    expect service.board(bus) is not none
  }

  service.pull_out(bus)
}

test "a rival stops to let someone off, or for a queue that no stopped bus has room for" {
  var service = Service.new()
  riders_for: Stop? = each(none, :yaya, :serena)
  if riders_for is some(to) { fill(edit service, :simba, to) }

  (has_queue, is_player_full, is_player_there) =
    (each(false, true), each(false, true), each(false, true))

  if has_queue { service.arrive("Moraa", :yaya, :serena) }
  if is_player_full { fill(edit service, :player, :serena) }
  if is_player_there { service.pull_in(:player, :yaya) }

  vehicle = Vehicle { kind: :matatu(:simba), lane: :kerb, nose: Stop.yaya.bay_start() - meter }
  expect Driver.new(:simba).should_stop_at(:yaya, vehicle, service) == match riders_for {
    some(to) => to == :yaya
    none => has_queue and (is_player_full or not is_player_there)
  }
}

test "a rival that's kept from the kerb gives up on the stop after 25 s" {
  var road = Road.new(), service = Service.new(), driver = Driver.new(:simba)
  fill(edit service, :simba, :yaya)
  nose = Stop.yaya.bay_start() + 10 * meter
  expect road.add(Vehicle { kind: :matatu(:player), lane: :kerb, nose })
  expect road.add(Vehicle { kind: :matatu(:simba), lane: :outer, nose })
  for lorry in 1..=2 {
    expect road.add(Vehicle { kind: :lorry, lane: :kerb, nose: nose + lorry * 16 * meter })
  }

  var ticks = 0
  while road.vehicles[1].speed == 0 and ticks < 1000 {
    road.drive(1, driver.controls(road, service))
    ticks += 1
  }

  expect ticks == 25 * 20
}

// Simba is standing in Yaya's bay, in this lane.
fn with_simba_in(lane: Lane) -> Road {
  var road = Road.new()
  expect road.add(Vehicle { kind: :matatu(:player), lane: :kerb, nose: 0 })
  expect road.add(Vehicle { kind: :matatu(:simba), lane, nose: Stop.yaya.bay_end() })
  road
}

test "a rival that was kept from the kerb lingers that much less once it has nobody to serve" {
  (ticks_kept, ticks_lingered) = each((0, 4), (3, 1), (100, 0))
  var service = Service.new(), driver = Driver.new(:simba)
  service.arrive("Moraa", :yaya, :serena)
  for _ in 0..ticks_kept { _ = driver.controls(with_simba_in(:outer), service) }

  service.pull_in(:simba, :yaya)
  expect service.board(:simba) == 0
  for _ in 0..ticks_lingered {
    expect driver.controls(with_simba_in(:kerb), service).speed == 0
  }

  expect driver.controls(with_simba_in(:kerb), service).speed > 0
}

test "a rival stops for a queue of eleven, behind a bus that has two free seats" {
  var service = Service.new()
  service.pull_in(:player, :yaya)
  for _ in 0..12 + 11 { service.arrive("Moraa", :yaya, :serena) }
  for _ in 0..12 { expect service.board(:player) is not none }

  vehicle = Vehicle { kind: :matatu(:simba), lane: :kerb, nose: Stop.yaya.bay_start() - meter }
  expect Driver.new(:simba).should_stop_at(:yaya, vehicle, service)
}

type Load = Int where 0 <= it <= 14
type Queue = Int where 0 <= it <= 45
data Visitor { load: Load, getting_off: Load, is_at_yaya: Bool }

test "a rival stops for a queue exactly when stopping would get it a rider" (
  visitors: [Visitor; 3],
  queue: Queue,
) {
  var service = Service.new()
  for at, bus in [Bus.player, Bus.moxie, Bus.baraka] {
    service.pull_in(bus, :adams)
    for seat in 0..visitors[at].load {
      service.arrive("Juma", :adams, if seat < visitors[at].getting_off { :yaya } else { :serena })
      expect service.board(bus) is not none
    }

    service.pull_out(bus)
    service.pull_in(bus, if visitors[at].is_at_yaya { :yaya } else { :kencom })
  }

  for _ in 0..queue { service.arrive("Moraa", :yaya, :serena) }
  vehicle = Vehicle { kind: :matatu(:simba), lane: :kerb, nose: Stop.yaya.bay_start() - meter }
  stops = Driver.new(:simba).should_stop_at(:yaya, vehicle, service)

  service.pull_in(:simba, :yaya)
  expect stops == (riders.played_out(service).load(:simba) > 0)
}

test "a rival that has stopped doesn't leave while staying would get it a rider" {
  set_time_limit(120s)
  var waits = 0
  for seed in 0..20 {
    _ = whole_shifts.watch_each_tick(seed, :erratic, (before, after) => {
      idle = fleet.rivals.filter(bus => before.is_door_open(bus) and before.doorway(bus) is none)
      due = idle.filter(
        bus => riders.played_out(before.service).load(bus) > before.service.load(bus)
      )
      for bus in due { expect after.is_door_open(bus) }
      waits += due.size
    })
  }

  expect waits > 100
}
