// Players for tests, who use only the controls that a person has.
import ./fleet
import ./rivals { Driver }
import ./route { meter }
import ./shift { Shift }

// A follower never overtakes another matatu.
pub type Style = like_a_rival | follower

pub fn take_turn(edit day: Shift, edit driver: Driver, style: Style) {
  day.brake()
  if day.doorway(:player) is some(doorway) and doorway.ticks_left > 1 { return }

  bus = day.vehicle(:player)
  controls = driver.controls(day.road, day.service)
  is_close_behind = fleet.rivals.any(rival => {
    route.distance(bus.nose, day.vehicle(rival).nose) < 50 * meter
  })

  day.steer(controls.lane)
  if controls.speed > bus.speed and not (style == :follower and is_close_behind) {
    day.speed_up()
    day.speed_up()
  }
}

pub fn play(seed: Int, style: Style) -> Shift {
  var day = Shift.new(seed), driver = Driver.new(:player)
  while not day.is_over() {
    take_turn(edit day, edit driver, style)
    day.tick()
  }

  day
}
