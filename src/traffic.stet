// The vehicles that aren't matatus, and the habit that all drivers share: keep to the kerb, except
// to overtake.
import random { Rng }
import ./road { Controls, Kind, Lane, Road, Speed, Vehicle, gap, top_speed }
import ./route { meter }

const kinds: List<Kind> = [:lorry, :car, :handcart, :tuk_tuk, :lorry, :car, :handcart, :tuk_tuk]

// Drivers pull out when something slower is this close.
const overtaking_gap = 24 * meter

pub table cruising_speed(kind: Kind) -> Speed {
  :matatu(_) => top_speed
  :car       => 88
  :tuk_tuk   => 62
  :lorry     => 50
  :handcart  => 24
}

// Puts one vehicle somewhere on each stretch of road between two stops.
pub fn scatter(edit road: Road, edit rng: Rng) {
  claim (old road.vehicles).is_prefix_of(road.vehicles)

  var order = copy kinds
  rng.shuffle(edit order)
  for at, stop in route.Stop.all {
    nose = stop.bay_end() + rng.between(50, 110) * meter
    vehicle = Vehicle { kind: order[at], lane: :kerb, nose }
    if not road.add(vehicle) { panic("the road between the bays is empty") }
  }
}

// The lane for a driver who would like to go at this speed.
pub fn lane_for(road: Road, index: Size, speed: Speed) -> Lane {
  leader = road.leader(index, :kerb) else return :kerb
  is_close = gap(road.vehicles[index], leader) < overtaking_gap
  if is_close and leader.speed + 10 < speed { :outer } else { :kerb }
}

pub fn controls(road: Road, index: Size) -> Controls {
  speed = cruising_speed(road.vehicles[index].kind)
  Controls { lane: lane_for(road, index, speed), speed }
}
