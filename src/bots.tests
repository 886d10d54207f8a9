// Players for tests, who use only the keys that a person has.
import random { Rng }
import ./fleet
import ./rivals { Driver }
import ./road { Lane }
import ./route { Spot, Stop, meter }
import ./shift { Shift }

pub type Key = faster | slower | brake | to_kerb | to_outer | back_up

pub fn press(edit shift: Shift, key: Key) {
  match key {
    :faster => shift.speed_up()
    :slower => shift.slow_down()
    :brake => shift.brake()
    :to_kerb => shift.steer(:kerb)
    :to_outer => shift.steer(:outer)
    :back_up => shift.back_up()
  }
}

table key_for(lane: Lane) -> Key {
  :kerb  => :to_kerb
  :outer => :to_outer
}

pub type Style =
  | like_a_rival
  // Drives like a rival, but never overtakes another matatu.
  | follower
  // Drives like a rival, with fits of mashing every key but B.
  | erratic
  // Brakes too late for every bay, and backs in. Now and then they hit any key at all.
  | late_braker
  // Keeps to the kerb at slow or fast, and never brakes, even for the bell.
  | heedless
  // Drives slowly in this lane, and halts for good once past this spot.
  | parks(Lane, Spot)

pub type Player {
  style: Style,
  rng: Rng,
  driver: Driver = Driver.new(:player),
  is_mashing: Bool = false,
  last_stop: Stop? = none,
}

pub fn Player.new(style: Style, seed: Int) -> Player { Player { style, rng: random.new(seed) } }

// Presses the keys for one tick, and returns them.
pub fn Player.take_turn(edit self, edit shift: Shift) -> List<Key> {
  keys = match @style {
    :like_a_rival | :follower => @rival_keys(shift)
    :erratic => @erratic_keys(shift)
    :late_braker => @late_keys(shift)
    :heedless => @heedless_keys(shift)
    :parks(lane, spot) => parking_keys(shift, lane, spot)
  }

  for key in keys { press(edit shift, key) }
  keys
}

fn Player.rival_keys(edit self, shift: Shift) -> List<Key> {
  if shift.doorway(:player) is some(doorway) and doorway.ticks_left > 1 { return [:brake] }

  bus = shift.vehicle(:player)
  controls = @driver.controls(shift.road, shift.service)
  hangs_back = @style == :follower
    and fleet.rivals.any(rival => route.distance(bus.nose, shift.vehicle(rival).nose) < 50 * meter)

  if controls.speed > bus.speed and not hangs_back {
    [key_for(controls.lane), :faster, :faster]
  } else {
    [key_for(controls.lane), :brake]
  }
}

fn Player.erratic_keys(edit self, shift: Shift) -> List<Key> {
  if @rng.below(200) == 0 { @is_mashing = not @is_mashing }
  if not @is_mashing { return @rival_keys(shift) }
  match @rng.below(60) {
    0..=3 => [:faster]
    4 => [:slower]
    5 => [:brake]
    6 => [:to_kerb]
    7 => [:to_outer]
    else => []
  }
}

fn Player.late_keys(edit self, shift: Shift) -> List<Key> {
  if @rng.below(60) == 0 { return [Key.all[@rng.below(Key.all.size)]] }
  if shift.service.standing_at(:player) is some(stop) {
    @last_stop = stop
    return if shift.doorway(:player) is none { [:faster] } else { [] }
  }

  if shift.is_halted() {
    return if shift.can_back_up() { [:back_up] } else { [:faster] }
  }

  if shift.pace is :back | :halt { return [] }

  // They sometimes go back to a stop that they've just left.
  bus = shift.vehicle(:player)
  end = route.spot_at(bus.nose + road.stopping_distance(bus.speed))
  odds = if Stop.all[end / route.stop_spacing] == @last_stop { 50 } else { 4 }
  if route.overshoot(end) is some(past) and past < 12 * meter and @rng.below(odds) == 0 {
    return [:brake]
  }

  if shift.pace == :slow { [:faster] } else { [:to_kerb] }
}

fn Player.heedless_keys(edit self, shift: Shift) -> List<Key> {
  speeds_up = @rng.below(60) == 0
  will_be_fast = shift.pace == :fast or (speeds_up and shift.pace == :slow)
  if @rng.below(200) == 0 and will_be_fast {
    return if speeds_up { [:faster, :slower] } else { [:slower] }
  }

  if speeds_up { [:faster] } else { [] }
}

fn parking_keys(shift: Shift, lane: Lane, spot: Spot) -> List<Key> {
  if shift.ticks == 0 { return [key_for(lane), :faster] }
  if shift.vehicle(:player).nose >= spot { [:brake] } else { [] }
}
