// The loop that every matatu works: its stops, where they are, and what a trip costs. Distances are
// in centimeters.

// In the order that they're driven. `busyness` is a stop's share of the riders.
pub table Stop | title: Str  | busyness: Int {
  kencom       | "Kencom"    | 5
  community    | "Community" | 3
  kenyatta     | "Kenyatta"  | 4
  prestige     | "Prestige"  | 3
  adams        | "Adams"     | 4
  yaya         | "Yaya"      | 4
  valley_road  | "Valley Rd" | 2
  serena       | "Serena"    | 2
}

pub const meter = 100
pub const kilometer = 1000 * meter
pub const stop_count = 8
pub const stop_spacing = 160 * meter
pub const loop_length = stop_count * stop_spacing

// Each stop has a bay painted along the kerb, which is long enough for the noses of three buses.
pub const bay_length = 34 * meter

const base_fare = 20
const fare_per_stop = 10

// A point on the loop, measured from the start of Kencom's bay.
pub type Spot = Int where 0 <= it < loop_length

pub fn spot_at(distance: Int) -> Spot { distance.floor_mod(loop_length) }

// How far it is to drive from one spot to another.
pub fn distance(from: Spot, to: Spot) -> Spot {
  if to >= from { to - from } else { to + loop_length - from }
}

pub fn Stop.bay_start(self) -> Spot { Int(self) * stop_spacing }

// The last spot that's in the bay.
pub fn Stop.bay_end(self) -> Spot { @bay_start() + bay_length - 1 }

pub fn Stop.after(self, stops: Size) -> Stop { Stop.all[(Int(self) + stops) % stop_count] }

pub spec fn is_in_bay(spot: Spot, stop: Stop) -> Bool {
  Int(stop) * stop_spacing <= spot < Int(stop) * stop_spacing + bay_length
}

pub fn bay_at(spot: Spot) -> Stop? {
  claim every stop: Stop { (result == stop) == is_in_bay(spot, stop) }

  if spot % stop_spacing < bay_length { Stop.all[spot / stop_spacing] } else { none }
}

// The stop whose bay a nose has left, in moving from one spot to the other.
pub fn bay_left(from: Spot, to: Spot) -> Stop? {
  claim every stop: Stop {
    (result == stop) == (is_in_bay(from, stop) and not is_in_bay(to, stop))
  }

  if bay_at(to) == bay_at(from) { none } else { bay_at(from) }
}

// The stop whose bay this spot is in, or else the next one along the road.
pub fn coming_stop(spot: Spot) -> Stop { bay_at(spot) else Stop.all[spot / stop_spacing].after(1) }

// How far a spot is beyond the last spot of the bay before it, or none if it's in a bay.
pub fn overshoot(spot: Spot) -> Int? {
  if bay_at(spot) is none { spot - Stop.all[spot / stop_spacing].bay_end() } else { none }
}

// In shillings.
pub fn fare(from: Stop, to: Stop) -> Int {
  claim result > 0

  base_fare + fare_per_stop * (Int(to) - Int(from)).floor_mod(stop_count)
}
