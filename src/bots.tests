// Players for tests, who use only the controls that a person has.
import random { Rng }
import ./fleet
import ./rivals { Driver }
import ./road
import ./route { Stop, meter }
import ./shift { Shift }

// A follower never overtakes another matatu.
pub type Style = like_a_rival | follower

pub fn take_turn(edit shift: Shift, edit driver: Driver, style: Style) {
  shift.brake()
  if shift.doorway(:player) is some(doorway) and doorway.ticks_left > 1 { return }

  bus = shift.vehicle(:player)
  controls = driver.controls(shift.road, shift.service)
  is_close_behind = fleet.rivals.any(rival => {
    route.distance(bus.nose, shift.vehicle(rival).nose) < 50 * meter
  })

  shift.steer(controls.lane)
  if controls.speed > bus.speed and not (style == :follower and is_close_behind) {
    shift.speed_up()
    shift.speed_up()
  }
}

pub fn play(seed: Int, style: Style) -> Shift {
  var shift = Shift.new(seed), driver = Driver.new(:player)
  while not shift.is_over() {
    take_turn(edit shift, edit driver, style)
    shift.tick()
  }

  shift
}

// A player who drives well, with fits of mashing the keys.
pub type Erratic { driver: Driver, rng: Rng, is_mashing: Bool = false }

pub fn Erratic.new(seed: Int) -> Erratic {
  Erratic { driver: Driver.new(:player), rng: random.new(seed) }
}

pub fn Erratic.take_turn(edit self, edit shift: Shift) {
  if @rng.below(200) == 0 { @is_mashing = not @is_mashing }
  if not @is_mashing { return take_turn(edit shift, edit @driver, :like_a_rival) }
  match @rng.below(60) {
    0..=3 => shift.speed_up()
    4 => shift.slow_down()
    5 => shift.brake()
    6 => shift.steer(:kerb)
    7 => shift.steer(:outer)
    else => {}
  }
}

pub type Key = faster | slower | brake | to_kerb | to_outer | back_up

pub fn press(edit shift: Shift, key: Key) {
  match key {
    :faster => shift.speed_up()
    :slower => shift.slow_down()
    :brake => shift.brake()
    :to_kerb => shift.steer(:kerb)
    :to_outer => shift.steer(:outer)
    :back_up => shift.back_up()
  }
}

// A player who brakes too late for every bay, and backs in. Now and then they hit any key at all.
pub type LateBraker { rng: Rng, last_stop: Stop? = none }

pub fn LateBraker.new(seed: Int) -> LateBraker { LateBraker { rng: random.new(seed) } }

// Returns the key that was pressed.
pub fn LateBraker.take_turn(edit self, edit shift: Shift) -> Key? {
  key = try @choose(shift)
  press(edit shift, key)
  key
}

fn LateBraker.choose(edit self, shift: Shift) -> Key? {
  if @rng.below(60) == 0 { return Key.all[@rng.below(Key.all.size)] }
  if shift.service.standing_at(:player) is some(stop) {
    @last_stop = stop
    return if shift.doorway(:player) is none { :faster } else { none }
  }

  if shift.is_halted() {
    return if shift.can_back_up() { :back_up } else { :faster }
  }

  if shift.pace is :back | :halt { return none }

  // They sometimes go back to a stop that they've just left.
  bus = shift.vehicle(:player)
  end = route.spot_at(bus.nose + road.stopping_distance(bus.speed))
  odds = if Stop.all[end / route.stop_spacing] == @last_stop { 50 } else { 4 }
  if route.overshoot(end) is some(past) and past < 12 * meter and @rng.below(odds) == 0 {
    return :brake
  }

  if shift.pace == :slow { :faster } else { :to_kerb }
}
