// Players for tests, who use only the controls that a person has.
import random { Rng }
import ./fleet
import ./rivals { Driver }
import ./route { meter }
import ./shift { Shift }

// A follower never overtakes another matatu.
pub type Style = like_a_rival | follower

pub fn take_turn(edit day: Shift, edit driver: Driver, style: Style) {
  day.brake()
  if day.doorway(:player) is some(doorway) and doorway.ticks_left > 1 { return }

  bus = day.vehicle(:player)
  controls = driver.controls(day.road, day.service)
  is_close_behind = fleet.rivals.any(rival => {
    route.distance(bus.nose, day.vehicle(rival).nose) < 50 * meter
  })

  day.steer(controls.lane)
  if controls.speed > bus.speed and not (style == :follower and is_close_behind) {
    day.speed_up()
    day.speed_up()
  }
}

pub fn play(seed: Int, style: Style) -> Shift {
  var day = Shift.new(seed), driver = Driver.new(:player)
  while not day.is_over() {
    take_turn(edit day, edit driver, style)
    day.tick()
  }

  day
}

// A player who drives well, with fits of mashing the keys.
pub type Erratic { driver: Driver, rng: Rng, is_mashing: Bool = false }

pub fn Erratic.new(seed: Int) -> Erratic {
  Erratic { driver: Driver.new(:player), rng: random.new(seed) }
}

pub fn Erratic.take_turn(edit self, edit day: Shift) {
  if @rng.below(200) == 0 { @is_mashing = not @is_mashing }
  if not @is_mashing { return take_turn(edit day, edit @driver, :like_a_rival) }
  match @rng.below(60) {
    0..=3 => day.speed_up()
    4 => day.slow_down()
    5 => day.brake()
    6 => day.steer(:kerb)
    7 => day.steer(:outer)
    else => {}
  }
}
