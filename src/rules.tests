// Watches whole shifts from the pavement, and checks NOTES.md's rules after every tick. The watcher
// keeps its own books from where the buses are, and uses none of the game's rules.
import ./bots
import ./fleet { Bus }
import ./model { Model }
import ./riders { Rider }
import ./route { Stop }
import ./shift { Shift }
import ./whole_shifts

// `stopped` is in the order that the buses stopped.
type Watcher {
  stopped: List<(Bus, Stop)>,
  fares: Map<Bus, Int> = Map(),
  carried_past: Set<Int> = Set(),
}

fn bay_of(shift: Shift, bus: Bus) -> Stop? {
  nose = shift.vehicle(bus).nose
  if nose % 16_000 < 3400 { Stop.all[nose / 16_000] } else { none }
}

fn stopped_buses(shift: Shift) -> List<(Bus, Stop)> {
  Bus.all.filter_map(bus => {
    if shift.vehicle(bus).speed != 0 or shift.vehicle(bus).lane == :outer { return none }
    (bus, try bay_of(shift, bus))
  })
}

fn aboard(shift: Shift, bus: Bus) -> Int {
  shift.service.riders.count(rider => rider.place == :aboard(bus))
}

fn Watcher.watch(edit self, before: Shift, after: Shift) {
  stopped = stopped_buses(after)
  @stopped.retain(standing => stopped.has(standing))
  for standing in stopped { @stopped.push_unique(standing) }

  for ticket, rider in after.service.riders {
    was = before.service.riders.get(ticket)?.place else :waiting
    if was is :aboard(bus) and bay_of(before, bus) == rider.to and bay_of(after, bus) is none {
      @carried_past.add(ticket)
    }

    expect rider.was_carried_past == @carried_past.has(ticket)
    if rider.place == was { continue }
    match (was, rider.place) {
      (:waiting, :aboard(bus)) => @watch_boarding(before, after, ticket, bus)
      (:aboard(bus), :let_off(same, stop)) if same == bus => @watch_leaving(rider, bus, stop)
      else => panic("{rider.name} went from {was} to {rider.place}")
    }
  }

  for bus in Bus.all {
    expect aboard(after, bus) <= 14
    expect after.service.takings(bus) == (@fares.get(bus) else 0)
    if before.doorway(bus) is some(doorway) and doorway.ticks_left > 1 {
      expect after.vehicle(bus) == before.vehicle(bus)
    }
  }
}

fn Watcher.watch_boarding(self, before: Shift, after: Shift, ticket: Int, bus: Bus) {
  stop = after.service.riders[ticket].from
  turn = @stopped.find((bus, stop)) else panic("{bus} isn't stopped at {stop}")
  for (earlier, at) in @stopped[..turn] {
    // The earlier bus may have filled up, or freed a seat, in this same tick.
    expect at != stop or aboard(before, earlier) == 14 or aboard(after, earlier) == 14
  }

  expect after.service.riders[..ticket].all(rider => rider.from != stop or rider.place != :waiting)
}

fn Watcher.watch_leaving(edit self, rider: Rider, bus: Bus, stop: Stop) {
  expect @stopped.has((bus, stop))
  expect stop == rider.to or rider.was_carried_past
  if stop == rider.to {
    @fares.get_or_insert(bus, 0) += 20 + 10 * ((Int(stop) - Int(rider.from) + 8) % 8)
  }
}

test "the rules hold for a player who drives well, with fits of mashing the keys" {
  set_time_limit(120s)
  seed = each(0..8)
  var watcher = Watcher { stopped: stopped_buses(Shift.new(seed)) }
  shift =
    whole_shifts.watch_each_tick(seed, :erratic, (before, after) => watcher.watch(before, after))

  // The shift had both kinds of ending for the watcher to see.
  expect shift.service.takings(:player) > 0 and not watcher.carried_past.is_empty()
}

test "riders travel one, two or three stops, from every stop" {
  riders = whole_shifts.play(1, :like_a_rival).service.riders
  trips = Set.of(riders.map(rider => (Int(rider.to) - Int(rider.from) + 8) % 8))
  expect trips == Set.of([1, 2, 3]) and Set.of(riders.map(rider => rider.from)).size == 8
}

// The road would stop a vehicle dead sooner than let it crash, which no proof would notice.
test "no vehicle ever has to stop faster than its brakes allow" {
  set_time_limit(120s)
  _ = whole_shifts.watch_each_tick(each(0..20), :erratic, (before, after) => {
    for at, vehicle in after.road.vehicles {
      expect -4 <= vehicle.speed - before.road.vehicles[at].speed <= 3
    }
  })
}

// Follows one press of B, from the keys and from where the vehicles are.
type Backing { is_on: Bool = false, backed: Int = 0, arrivals: Int = 0, waits: Int = 0 }

fn Backing.watch_key(edit self, before: Shift, key: bots.Key) {
  if key is :faster | :slower | :brake { @is_on = false }
  bus = before.vehicle(:player)
  is_placed = bus.lane == :kerb and 3400 <= bus.nose % 16_000 <= 4399
  if key == :back_up and before.pace == :halt and bus.speed <= 0 and is_placed {
    (@is_on, @backed) = (true, 0)
  }
}

fn Backing.watch(edit self, before: Shift, after: Shift) {
  if @is_on and bay_of(before, :player) is some(stop) {
    expect stopped_buses(after).has((:player, stop))
    @is_on = false
    @arrivals += 1
  }

  for at, now in after.road.vehicles {
    if at == 0 and @is_on { continue }
    was = before.road.vehicles[at]
    expect (now.nose - was.nose).floor_mod(128_000) == now.speed
    expect -4 <= now.speed - max(was.speed, 0) <= 3
  }

  if not @is_on { return }
  nose = before.vehicle(:player).nose
  step = nose - after.vehicle(:player).nose
  @backed += step
  expect @backed <= 1000 and after.vehicle(:player).lane == :kerb
  expect step == if is_in_the_way(before, nose - 1400 - 10) { 0 } else { 10 }
  if step == 0 { @waits += 1 }
}

// Whether the player's tail would be in another vehicle at this spot, or leave one that's moving
// unable to stop a meter short of it.
fn is_in_the_way(shift: Shift, tail: Int) -> Bool {
  shift.road.vehicles[1..].any(other => {
    var needs = if other.speed > 0 { 100 } else { 0 }
    for lost in 4..other.speed by 4 { needs += other.speed - lost }
    other.lane == :kerb and (tail - other.nose + 1400).floor_mod(128_000) - 1400 < needs
  })
}

test "the rules and the model hold for a player who keeps backing in, and only B backs anything" {
  set_time_limit(120s)
  var arrivals = 0, waits = 0
  for seed in 0..8 {
    var played = Shift.new(seed), model = Model.new(played), before = copy played
    var watcher = Watcher { stopped: stopped_buses(played) }, backing = Backing {}
    whole_shifts.play_on(edit played, bots.Player.new(:late_braker, seed), (edit shift, keys) => {
      // `before` is from before the keys, since B is judged by the pace that it found.
      for key in keys { backing.watch_key(before, key) }
      model.tick(edit shift)
      watcher.watch(before, shift)
      backing.watch(before, shift)
      before = shift
    })

    arrivals += backing.arrivals
    waits += backing.waits
  }

  expect arrivals > 50 and waits > 100
}

// A seed is a shift's name, so it has to go on giving the same shift. The other tests would allow a
// small change to the driving or to the order of the random draws, and this one notices it. Each
// row has the number of riders, how far each bus drove, and each bus's fares.
//
// The figures were recorded from the game. Record them again only for a change that's meant to
// alter who turns up, how anything drives, the doorways or the fares, or the keys that the erratic
// player presses, and say so in its commit. A change to the screens, the marshals or backing, or
// one that only tidies, must leave them as they are.
test "four recorded shifts replay with the same driving, riders and fares" {
  set_time_limit(120s)
  (seed, riders, travelled, fares) = each(
    (0, 232, [288_004, 354_202, 323_707, 288_000], [940, 1320, 1810, 1940]),
    (1, 200, [392_082, 372_489, 335_456, 300_851], [220, 1450, 1530, 1860]),
    (2, 223, [269_000, 369_164, 336_000, 313_298], [870, 1940, 2030, 1990]),
    (3, 225, [348_420, 320_601, 288_000, 288_000], [570, 1910, 2350, 2160]),
  )

  shift = whole_shifts.play(seed, :erratic)
  expect shift.service.riders.size == riders
  for at, bus in Bus.all {
    expect shift.vehicle(bus).travelled == travelled[at] and shift.service.takings(bus) == fares[at]
  }
}
