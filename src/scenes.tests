// Drives a bus through a staged shift, a step at a time.
import ./fixtures { with_noses }
import ./fleet { Bus }
import ./road { Lane, Road, Vehicle }
import ./route { Spot, Stop, loop_length, meter }
import ./shift { Shift, add_rider, edit_service, hold_off_riders, set_road }

// A gap that's well over the 160 m that a marshal asks for.
pub const wide_gap = 300 * meter

pub data Gaps { ahead: Int, behind: Int }

// Follows one bus. If there are `gaps`, the road is empty and nobody turns up unasked. Two of the
// other buses are then held at just those distances, and the third is across the loop. For the
// player, Simba is ahead and Baraka is behind.
pub data Scene { shift: Shift, bus: Bus = :player, gaps: Gaps? = none }

// Follows the player, and leaves everything else to go as it will.
pub fn Scene.of(take shift: Shift) -> Scene { Scene { shift } }

// The bus is standing empty in the middle of this stop's bay, and its gaps are held.
pub fn Scene.new(
  stop: Stop,
  ahead: Int = wide_gap,
  behind: Int = wide_gap,
  bus: Bus = :player,
) -> Scene {
  nose = stop.bay_start() + 15 * meter
  noses = Bus.all.map(other => route.spot_at(nose + loop_length / 4 * (Int(other) - Int(bus))))
  var scene = Scene { shift: with_noses(noses), bus }
  scene.hold_gaps(ahead, behind)
  scene
}

pub fn Scene.hold_gaps(edit self, ahead: Int, behind: Int) {
  @gaps = Gaps { ahead, behind }
  @place_others(Gaps { ahead, behind })
}

// `slips` is how far each bus is about to gain on the one that's followed.
fn Scene.place_others(edit self, gaps: Gaps, slips: [Int] = [0, 0, 0, 0]) {
  own = @shift.vehicle(@bus)
  var road = Road.new()
  for at, bus in Bus.all {
    lead = [0, gaps.ahead, loop_length / 2, -gaps.behind][(at - Int(@bus)).floor_mod(4)]
    nose = route.spot_at(own.nose + lead - slips[at])
    other = Vehicle { kind: :matatu(bus), lane: :outer, nose }
    expect road.add(if bus == @bus { own } else { other })
    if bus != @bus {
      edit_service(edit @shift, (edit service) => service.pull_out(bus))
    }
  }

  set_road(edit @shift, road)
}

pub fn Scene.tick(edit self) {
  gaps = @gaps else return @shift.tick()
  hold_off_riders(edit @shift)

  // A marshal judges the gaps after every bus has moved, so they have to be exact at the tick's
  // end. A trial tick shows how far each bus will go, and the others are set back to allow for it.
  @place_others(gaps)
  var trial = copy @shift
  trial.tick()
  @place_others(gaps, Bus.all.map(bus => trial.vehicle(bus).speed - trial.vehicle(@bus).speed))
  @shift.tick()
}

pub fn Scene.run(edit self, ticks: Int) {
  for _ in 0..ticks { @tick() }
}

// Sets the player's pace to fast.
pub fn Scene.go(edit self) {
  @shift.speed_up()
  @shift.speed_up()
}

// A rider turns up where the bus is standing.
pub fn Scene.add_to_queue(edit self, name: Str, to: Stop, grudge: Bus? = none) {
  stop = @shift.service.standing_at(@bus) else panic("the bus is at a stop")
  add_rider(edit @shift, name, stop, to, grudge: grudge)
}

// The same, and they step into its doorway once that's free.
pub fn Scene.take_on(edit self, name: Str, to: Stop, grudge: Bus? = none) {
  @add_to_queue(name, to, grudge)
  while @shift.service.riders.any(rider => rider.place == :waiting) { @tick() }
}

pub fn Scene.wait_for_door(edit self) {
  while @shift.doorway(@bus) is not none { @tick() }
}

// Drives on until the tick when the nose leaves the bay that it's in. The gaps have to be held.
pub fn Scene.leave_bay(edit self) {
  if @bus == :player { @go() }
  while route.bay_at(@shift.vehicle(@bus).nose) is not none { @tick() }
  spacing = @shift.spacing()
  expect @gaps
    == Gaps { ahead: spacing.ahead_of(@bus).distance, behind: spacing.behind(@bus).distance }
}

// Drives the player on until the nose is in this stop's bay.
pub fn Scene.reach(edit self, stop: Stop) {
  @go()
  while route.bay_at(@shift.vehicle(:player).nose) != stop { @tick() }
}

// Drives the player on to this stop's bay, in either lane, and brakes until the bus is still.
pub fn Scene.brake_into(edit self, stop: Stop) {
  @reach(stop)
  @shift.brake()
  while @shift.vehicle(:player).speed > 0 { @tick() }
}

// The same at the kerb, and lets off whoever wants to leave.
pub fn Scene.stop_at(edit self, stop: Stop) {
  @brake_into(stop)
  expect @shift.service.standing_at(:player) == stop
  @wait_for_door()
}

// Puts the player's bus at this spot, at halt and standing still. The gaps have to be held, since
// that's what puts the other buses back on the road.
pub fn Scene.park(edit self, nose: Spot, lane: Lane = :kerb) {
  @shift.brake()
  @shift.steer(lane)
  var road = Road.new()
  expect road.add(Vehicle { kind: :matatu(:player), lane, nose })
  set_road(edit @shift, road)
  edit_service(edit @shift, (edit service) => service.pull_out(:player))
  @tick()
}

// Drives the player on through this stop's bay, and halts just this far past its last spot.
pub fn Scene.overshoot(edit self, stop: Stop, distance: Int) {
  @reach(stop)
  @leave_bay()
  @park(stop.bay_end() + distance)
}

// The player's empty bus has halted this far past Kenyatta's bay.
pub fn Scene.past_bay(distance: Int, lane: Lane = :kerb) -> Scene {
  var scene = Scene.new(:kenyatta)
  scene.park(Stop.kenyatta.bay_end() + distance, lane)
  scene
}

// Presses B, and returns how many ticks it takes for the nose to be in a bay.
pub fn Scene.back_in(edit self) -> Int {
  start = @shift.ticks
  @shift.back_up()
  while route.bay_at(@shift.vehicle(:player).nose) is none { @tick() }
  @shift.ticks - start
}

// The bus's fares, bonus and total.
pub fn Scene.money(self) -> (Int, Int, Int) {
  (@shift.service.takings(@bus), @shift.marshals.bonus(@bus), @shift.total(@bus))
}
