import ./bots
import ./fixtures { ahead_of_simba, empty_road, with_noses, with_player_and_simba, with_queue }
import ./model { Model }
import ./scenes { Scene, wide_gap }
import ./whole_shifts

// Only this file may write a shift's fields, so it has the ways for other tests to stage one.

pub fn set_road(edit shift: Shift, take road: Road) { shift.road = road }

pub fn set_service(edit shift: Shift, take service: Service) { shift.service = service }

pub fn set_marshals(edit shift: Shift, take marshals: Marshals) { shift.marshals = marshals }

pub fn edit_service(edit shift: Shift, change: fn(edit Service)) { change(edit shift.service) }

pub fn add_rider(edit shift: Shift, name: Str, from: Stop, to: Stop, grudge: Bus? = none) {
  shift.service.arrive(name, from, to, grudge: grudge)
}

// Moves the clock on to this tick, as if nothing had moved meanwhile.
pub fn skip_to(edit shift: Shift, tick: Size) {
  shift.ticks = tick
  shift.history.grow_to(tick.ceil_div(ticks_per_second), shift.spacing())
}

// Nobody turns up in the next tick, since nobody does in the first tick from this seed.
pub fn hold_off_riders(edit shift: Shift) { shift.arrivals = Demand.new(random.new(1)) }

test "each rider takes a while to board, and the bus can't leave until they have" {
  var scene = Scene.of(with_queue(2, :community))
  scene.tick()
  expect scene.shift.service.load(:player) == 1

  scene.go()
  scene.run(Errand.boarding.ticks - 1)
  expect scene.shift.vehicle(:player).travelled == 0

  scene.tick()
  expect scene.shift.vehicle(:player).travelled > 0
    and scene.shift.service.standing_at(:player) is none
  expect scene.shift.service.riders[1].place == :waiting
}

test "a rider rings for their stop, and pays when the bus brakes into it" {
  var scene = Scene.of(with_queue(1, :community))
  scene.tick()
  expect scene.shift.ringing(:player).is_empty()

  scene.go()
  scene.run(80)
  expect scene.shift.ringing(:player).size == 1 and scene.shift.service.takings(:player) == 0

  scene.brake_into(:community)
  expect scene.shift.service.takings(:player) == 30
    and scene.shift.doorway(:player)?.errand == :paying
}

test "the door stays shut short of the bay, and in the outer lane" {
  var scene = Scene.of(with_queue(1, :community))
  scene.tick()
  scene.go()
  scene.run(80)
  scene.shift.brake()
  scene.run(80)
  expect scene.shift.vehicle(:player).speed == 0
    and scene.shift.service.standing_at(:player) is none

  scene.shift.steer(:outer)
  scene.brake_into(:community)
  expect scene.shift.service.standing_at(:player) is none

  scene.shift.steer(:kerb)
  scene.tick()
  expect scene.shift.service.standing_at(:player) == :community
}

test "signaling to pull out leaves the door open until the bus goes" {
  var scene = Scene.of(with_queue(2, :community))
  scene.shift.steer(:outer)
  scene.run(2 * Errand.boarding.ticks)
  expect scene.shift.service.load(:player) == 2 and scene.shift.vehicle(:player).lane == :kerb

  scene.go()
  scene.tick()
  expect scene.shift.vehicle(:player).lane == :outer
}

test "a rider who is driven past their stop keeps ringing, and storms off at the next" {
  var scene = Scene.of(with_queue(1, :community))
  scene.tick()
  scene.shift.steer(:outer)
  scene.go()
  while route.coming_stop(scene.shift.vehicle(:player).nose) != :prestige { scene.tick() }
  expect scene.shift.ringing(:player).map(rider => rider.was_carried_past) == [true]

  scene.shift.steer(:kerb)
  scene.brake_into(:prestige)
  expect scene.shift.doorway(:player)?.errand == :storming_off
    and scene.shift.service.takings(:player) == 0
}

test "each rider aboard takes 1.44 km/h off the top speed" {
  riders = each(0..=14)
  var scene = Scene.of(with_queue(riders))
  scene.run(riders * Errand.boarding.ticks)
  scene.go()
  scene.run(50)

  // One centimeter a tick is 0.72 km/h.
  expect scene.shift.vehicle(:player).speed == 111 - 2 * riders
}

test "a bus that creeps forward within the bay goes behind the one that stopped after it" {
  var shift = with_player_and_simba(20 * meter, 5 * meter)
  shift.speed_up()
  shift.tick()
  shift.brake()
  shift.service.arrive("Juma", :kencom, :adams)
  shift.tick()
  expect shift.service.standing_at(:player) == :kencom and shift.vehicle(:player).travelled == 3
  expect shift.service.load(:simba) == 1 and shift.service.load(:player) == 0
}

test "a rider who is driven all the way round pays at their own stop, and doesn't walk back" {
  var shift = with_queue(1, :community), model = Model.new(shift)
  model.tick(edit shift)
  for _ in 0..2 { shift.speed_up() }
  shift.steer(:outer)
  while shift.vehicle(:player).travelled < route.loop_length + route.stop_spacing - 30 * meter {
    model.tick(edit shift)
  }

  shift.brake()
  shift.steer(:kerb)
  for _ in 0..45 * ticks_per_second { model.tick(edit shift) }
  expect shift.service.riders[0].was_carried_past
  expect shift.service.riders[0].place == :let_off(:player, :community)
  expect shift.service.takings(:player) == 30
}

test "a rider who was carried too far walks back, and remembers the bus" {
  var scene = Scene.of(with_queue(1, :community))
  scene.tick()
  scene.brake_into(:kenyatta)
  while scene.shift.doorway(:player)?.errand != :storming_off { scene.tick() }
  scene.run(demand.walk_back_ticks + 100)
  [rider] = scene.shift.service.riders.filter(rider => rider.grudge is not none)
    else panic("they come back once")

  expect rider.name == "Juma" and rider.from == :community and rider.grudge == :player
}

test "a rider with a grudge holds up the bus that earned it, and no other" {
  grudge = each(Bus.player, Bus.simba)
  var shift = with_queue(1, grudge: grudge)
  shift.tick()
  expect shift.doorway(:player)?.errand == if grudge == :player { :scolding } else { :boarding }
}

test "riders get on and off, and marshals pay, just when the model says, over whole shifts" {
  set_time_limit(120s)
  model = whole_shifts.watch_with_model(each(0..8), :erratic, (_, _) => {})
  expect [Errand.boarding, :paying, :storming_off].all(errand => {
    model.errands.has((:player, errand))
  })

  expect model.judgments.any(judgment => judgment.verdict == :paid)
  expect model.judgments.any(judgment => judgment.verdict is :too_close(_))
}

test "the model agrees for a player who doesn't brake for the bell, and is held up in bays" {
  set_time_limit(120s)
  var halts = Set<Pace>()
  for seed in 0..8 {
    var played = Shift.new(seed), model = Model.new(played)
    whole_shifts.play_on(edit played, bots.Player.new(:heedless, seed), (edit shift, _) => {
      pace = shift.pace
      model.tick(edit shift)
      if shift.pace != pace { halts.add(pace) }
    })
  }

  expect halts == Set.of([Pace.slow, :fast])
}

// An ordinary shift seldom fills a bus.
test "the model agrees in a rush hour, when every bus fills up" {
  set_time_limit(120s)
  seed = each(0..4)
  var crowded = Shift.new(seed), filled = Set<Bus>()
  for stop in Stop.all {
    for place in 0..24 {
      add_rider(edit crowded, "Juma", stop, stop.after(1 + place % 3))
    }
  }

  var model = Model.new(crowded)
  player = bots.Player.new(:like_a_rival, seed)
  whole_shifts.play_on(edit crowded, player, until: 120 * ticks_per_second, (edit shift, _) => {
    model.tick(edit shift)
    if shift.ticks > 30 * ticks_per_second {
      filled.extend(Bus.all.filter(bus => model.load(bus) == 14))
    }
  })

  expect filled.size == 4
}

// The rivals hardly ever miss a stop by themselves.
test "the model agrees when a rider storms off any bus, and later scolds it" {
  bus = each(Bus.all)
  var shift = empty_road()
  stop = route.coming_stop(shift.vehicle(bus).nose)
  shift.service.arrive("Juma", stop, stop.after(3))
  expect shift.service.board(bus) == 0
  shift.service.carry_past(bus, stop.after(3))
  shift.service.arrive("Amina", stop, stop.after(1), grudge: bus)

  var model = Model.new(shift)
  for _ in 0..41 * ticks_per_second { model.tick(edit shift) }
  expect model.errands.filter(errand => errand.0 == bus)[..2]
    == [(bus, :storming_off), (bus, :scolding)]
  expect model.riders.any(rider => rider.from == stop.after(3) and rider.grudge == bus)
  expect (model.judgments.first_where(judgment => judgment.bus == bus)
      else model.judged_now(bus))?.verdict
    == marshals.Verdict.complaint(1)
}

type Crowd = Int where 0 <= it <= 45
type Presses = List<(bots.Key, u8)> where it.size <= 12

test "the model agrees for any keys, with three buses in one crowded bay" (
  crowd: Crowd,
  presses: Presses,
) {
  set_time_limit(120s)
  var shift = with_noses([0, 15 * meter, 30 * meter, Stop.adams.bay_start()])
  expect shift.service.stopped.size == 4
  for place in 0..crowd {
    shift.service.arrive("Juma", :kencom, Stop.kencom.after(1 + place % 3))
  }

  var model = Model.new(shift)
  for (key, ticks) in presses {
    bots.press(edit shift, key)
    for _ in 0..ticks { model.tick(edit shift) }
  }
}

test "the model agrees for any keys after B, with two rivals in the crowded bay behind" (
  crowd: Crowd,
  overshoot: u8,
  presses: Presses,
) {
  set_time_limit(120s)
  nose = Stop.kencom.bay_end() + 1 + 4 * Int(overshoot)
  var shift = with_noses([nose, 18 * meter, 3 * meter, Stop.adams.bay_start()])
  for place in 0..crowd {
    shift.service.arrive("Juma", :kencom, Stop.kencom.after(1 + place % 3))
  }

  var model = Model.new(shift)
  shift.back_up()
  for (key, ticks) in presses {
    for _ in 0..ticks { model.tick(edit shift) }
    bots.press(edit shift, key)
  }
}

test "the chart's history has where each bus was at the start of each second" {
  var scene = Scene.of(Shift.new(1)), expected = List<List<Int>>()
  scene.go()
  for _ in 0..30 {
    expected.push(scene.shift.road.vehicles[..4].map(vehicle => Int(vehicle.nose)))
    scene.run(20)
  }

  expect scene.shift.history.map(spacing => spacing.noses.map(nose => Int(nose))) == expected
}

// A bus's fares, bonus and total.
fn Scene.money(self) -> (Int, Int, Int) {
  (@shift.service.takings(@bus), @shift.marshals.bonus(@bus), @shift.total(@bus))
}

test "a bus that leaves with 160 m behind it gets KSh 20 a boarder, and with 159.99 m nothing" {
  (behind, bonus) = each((16_000, 60), (15_999, 0))
  var scene = Scene.new(:kenyatta, 20_000, behind)
  stops: List<Stop> = [:prestige, :adams, :yaya]
  for to in stops { scene.take_on("Amina", to) }
  expect scene.money() == (0, 0, 0)

  scene.leave_bay()
  expect scene.money() == (0, bonus, bonus)

  for stop in stops { scene.stop_at(stop) }
  scene.leave_bay()
  expect scene.money() == (120, bonus, 120 + bonus)
}

test "two stops in one bay are one pass, which is judged only as the nose leaves, in either lane" {
  var scene = Scene.new(:adams, 10_000, 40_000)
  for _ in 0..2 { scene.take_on("Amina", :yaya) }
  start = scene.shift.vehicle(:player).nose
  scene.shift.speed_up()
  while scene.shift.vehicle(:player).nose < start + 3 * meter { scene.tick() }
  scene.shift.brake()
  while scene.shift.service.standing_at(:player) is none { scene.tick() }
  scene.take_on("Kibet", :yaya)

  lane = each(Lane.all)
  scene.shift.steer(lane)
  scene.go()
  while scene.shift.vehicle(:player).nose < Stop.adams.bay_end() - 2 * meter { scene.tick() }
  expect scene.shift.open_pass(:player)?.bonus() == 0 and scene.shift.marshals.passes.is_empty()

  scene.hold_gaps(17_000, 33_000)
  scene.leave_bay()
  expect scene.money() == (0, 60, 60) and scene.shift.vehicle(:player).lane == lane

  // The same three are still aboard a lap later.
  scene.reach(:adams)
  expect scene.shift.open_pass(:player) is none
  scene.leave_bay()
  expect scene.money() == (0, 60, 60) and scene.shift.marshals.passes.size == 1
}

test "a grudge costs the whole pass, but only for the bus that it's against" {
  (bus, gap, verdict, bonus) = each(
    (Bus.player, wide_gap, marshals.Verdict.complaint(1), 0),
    (Bus.player, 5000, marshals.Verdict.complaint(1), 0),
    (Bus.simba, wide_gap, marshals.Verdict.paid, 60),
  )

  var scene = Scene.new(:yaya, gap, gap, bus)
  scene.take_on("Amina", :serena)
  scene.take_on("Juma", :serena, grudge: :player)
  scene.take_on("Kibet", :serena)
  scene.leave_bay()
  expect scene.shift.marshals.passes.map(pass => pass.verdict) == [verdict]
  expect Bus.all.map(one => scene.shift.total(one))
    == Bus.all.map(one => if one == bus { bonus } else { 0 })
}

test "a bonus is kept when its rider is carried too far" {
  var scene = Scene.new(:kencom)
  scene.take_on("Amina", :community)
  scene.stop_at(:kenyatta)
  expect scene.shift.service.riders[0].place == :let_off(:player, :kenyatta)
  expect scene.money() == (0, 20, 20)
}

test "a pass is judged in the shift's last tick, but not if it needs one more" {
  var scene = Scene.new(:kencom)
  scene.take_on("Amina", :community)
  var trial = copy scene
  trial.leave_bay()

  (late, bonus) = each((0, 20), (1, 0))
  skip_to(edit scene.shift, scene.shift.ticks + shift_ticks - trial.shift.ticks + late)
  scene.go()
  while not scene.shift.is_over() { scene.tick() }
  expect scene.money() == (0, bonus, bonus)
}

test "a rider whose stop was just missed pays once the bus has backed in, and has no grudge" {
  var scene = Scene.new(:kencom)
  scene.take_on("Amina", :kenyatta)
  scene.overshoot(:kenyatta, 3 * meter)
  expect scene.back_in() == 30

  // From here riders turn up as usual, so one with a grudge could.
  scene = Scene.of(scene.shift)
  scene.tick()
  expect scene.shift.pace == :halt and scene.shift.vehicle(:player).nose == Stop.kenyatta.bay_end()
  expect scene.shift.doorway(:player)?.errand == :paying
    and scene.shift.service.takings(:player) == 40
  expect scene.shift.service.carried_too_far(:player).size == 1

  scene.run(demand.walk_back_ticks + 100)
  expect scene.shift.service.riders.all(rider => rider.grudge is none)
}

test "the bus backs at 2 m a second into any bay, from up to 10 m past it" {
  (stop, (distance, ticks)) =
    (each(Stop.all), each((1, 1), (10, 1), (11, 2), (991, 100), (1000, 100)))
  var scene = Scene.new(stop)
  scene.overshoot(stop, distance)
  expect scene.back_in() == ticks and scene.shift.service.standing_at(:player) is none

  scene.tick()
  expect scene.shift.service.standing_at(:player) == stop
  expect scene.shift.vehicle(:player).nose == stop.bay_end() + distance - 10 * ticks
}

test "B does nothing from 10.01 m past, in the outer lane, in a bay or short of one" {
  (distance, lane) = each(
    (1001, Lane.kerb),
    (300, Lane.outer),
    (0, Lane.kerb),
    (-1500, Lane.kerb),
    (-3599, Lane.kerb),
  )

  var scene = Scene.past_bay(distance, lane)
  parked = scene.shift.vehicle(:player)
  scene.shift.back_up()
  expect scene.shift.pace == :halt and scene.shift.wanted_lane == lane
  scene.run(20)
  expect scene.shift.vehicle(:player) == parked
}

test "B does nothing, then or later, while the bus is rolling forward or about to" {
  var scene = Scene.past_bay(meter)
  scene.shift.speed_up()
  scene.shift.back_up()
  scene.run(10)
  scene.shift.brake()
  scene.shift.back_up()
  for _ in 0..40 {
    scene.tick()
    expect scene.shift.vehicle(:player).speed >= 0
  }

  expect scene.shift.can_back_up() and scene.shift.vehicle(:player).travelled > 0
}

// The bus has been backing for 1 s, from this far past Kenyatta's bay.
fn backing_from(distance: Int) -> Scene {
  var scene = Scene.past_bay(distance)
  scene.shift.back_up()
  scene.run(20)
  scene
}

test "braking or slowing halts a backing bus at once, and another B takes it the rest of the way" {
  var scene = backing_from(6 * meter)
  if each(true, false) { scene.shift.brake() } else { scene.shift.slow_down() }
  scene.run(each(0, 1, 40))
  expect scene.shift.vehicle(:player).nose == Stop.kenyatta.bay_end() + 4 * meter
  expect scene.shift.service.standing_at(:player) is none
  expect scene.back_in() == 40
}

test "speeding up sends a backing bus forward from rest, at slow" {
  var scene = backing_from(6 * meter)
  scene.shift.speed_up()
  for tick in 1..=20 {
    scene.tick()
    expect scene.shift.pace == :slow and scene.shift.vehicle(:player).speed == min(3 * tick, 45)
  }
}

test "backing cancels a lane change, and no other can be asked for until the door has opened" {
  var scene = Scene.past_bay(2 * meter)
  scene.shift.steer(:outer)
  scene.shift.back_up()
  for _ in 0..21 {
    scene.shift.steer(:outer)
    scene.tick()
  }

  expect scene.shift.service.standing_at(:player) == :kenyatta
  scene.leave_bay()
  expect scene.shift.vehicle(:player).lane == :kerb
}

test "a rider for an earlier stop still storms off a bus that has backed in" {
  var scene = Scene.new(:kencom)
  scene.take_on("Juma", :community)
  scene.take_on("Amina", :kenyatta)
  scene.overshoot(:kenyatta, 2 * meter)
  expect scene.back_in() == 20

  scene.tick()
  expect scene.shift.doorway(:player)
    == Doorway { ticket: 0, errand: :storming_off, ticks_left: 40 }
  expect scene.shift.service.takings(:player) == 0
  scene.run(40)
  expect scene.shift.doorway(:player) == Doorway { ticket: 1, errand: :paying, ticks_left: 8 }
  expect scene.shift.service.takings(:player) == 40
}

test "a bus that drove past a queue can back in for it, and be paid for one pass" {
  var scene = Scene.new(:prestige)
  for _ in 0..2 { scene.shift.service.arrive("Amina", :adams, :yaya) }
  scene.overshoot(:adams, 5 * meter)
  expect scene.back_in() == 50

  scene.tick()
  scene.wait_for_door()
  expect scene.shift.service.load(:player) == 2 and scene.shift.marshals.passes.is_empty()
  scene.leave_bay()
  expect scene.money() == (0, 40, 40) and scene.shift.marshals.passes.size == 1
}

test "backing in and leaving again earns nothing more for the same boarder" {
  (ahead, bonus) = each((wide_gap, 20), (10_000, 0))
  var scene = Scene.new(:yaya, ahead, wide_gap)
  scene.take_on("Amina", :serena)
  scene.overshoot(:yaya, meter)
  scene.hold_gaps(wide_gap, wide_gap)
  expect scene.back_in() == 10

  scene.tick()
  scene.leave_bay()
  expect scene.money() == (0, bonus, bonus) and scene.shift.marshals.passes.size == 1
}

test "the bus waits for a rival that's in its way, and backs in once that has gone" {
  end = Stop.kencom.bay_end()
  var scene = Scene.of(ahead_of_simba(5 * meter, 2 * meter))
  scene.shift.back_up()
  scene.run(60)
  expect scene.shift.pace == :back and scene.shift.vehicle(:player).speed == 0
  expect scene.shift.vehicle(:player).nose == end + 3 * meter

  while scene.shift.service.standing_at(:simba) is not none { scene.tick() }
  scene.run(31)
  expect scene.shift.service.standing_at(:player) == :kencom
}

// The player has driven at fast from Kencom with one rider, until Simba, which is boarding a crowd
// this far into Community's bay, has held the bus up. In the outer lane it's Moxie that does, as it
// waits beside Simba.
fn held_up(to: Stop, into_bay: Int, lane: Lane = :kerb) -> Scene {
  simba = Stop.community.bay_start() + into_bay
  moxie = if lane == :outer { simba } else { Stop.adams.bay_start() }
  var scene = Scene.of(with_noses([30 * meter, simba, moxie, Stop.yaya.bay_start()]))
  scene.shift.service.arrive("Amina", :kencom, to)
  for _ in 0..15 { scene.shift.service.arrive("Juma", :community, :adams) }
  scene.tick()
  scene.shift.steer(lane)
  scene.go()
  scene.run(Errand.boarding.ticks)
  while scene.shift.vehicle(:player).speed > 0 { scene.tick() }
  expect scene.shift.service.standing_at(:simba) == :community
  scene
}

test "a bus that's held up in a bay with nobody ringing follows the one in front out" {
  var scene = held_up(:prestige, 30 * meter)
  expect scene.shift.service.standing_at(:player) == :community
  scene.run(15 * ticks_per_second)
  expect scene.shift.pace == :fast and scene.shift.vehicle(:player).nose > Stop.community.bay_end()
}

test "a lone rider who gets off at once still halts a bus that's held up in their bay" {
  var scene = held_up(:community, 30 * meter)
  expect scene.shift.service.takings(:player) == 30 and scene.shift.pace == :halt

  stopped = scene.shift.vehicle(:player)
  scene.run(20 * ticks_per_second)
  expect scene.shift.vehicle(:simba).nose > Stop.community.bay_end()
    and scene.shift.vehicle(:player) == stopped
}

test "a bus that's held up in the outer lane, or short of the bay, keeps its pace" {
  (into_bay, lane) = each((30 * meter, Lane.outer), (5 * meter, Lane.kerb))
  var scene = held_up(:community, into_bay, lane)
  scene.run(ticks_per_second)
  expect (route.bay_at(scene.shift.vehicle(:player).nose) == :community) == (lane == :outer)
  expect scene.shift.vehicle(:player).speed == 0
    and scene.shift.ringing(:player).size == 1
    and scene.shift.pace == :fast
}
