// The gaps between the buses.
import ./fleet { Bus }
import ./route { Spot }

// `noses` is where each bus is, in the order of `Bus.all`. `progress` is how far the rivals have
// driven, on average.
pub data Spacing { noses: List<Spot>, progress: Int = 0 }

pub data Neighbor { bus: Bus, distance: Int }

pub fn Spacing.ahead_of(self, bus: Bus) -> Neighbor {
  claim result.bus != bus and result.distance == lead(@noses, result.bus, bus)
  claim every other: Bus { other == bus or result.distance <= lead(@noses, other, bus) }

  @nearest(bus, other => route.distance(@noses[Int(bus)], other))
}

pub fn Spacing.behind(self, bus: Bus) -> Neighbor {
  claim result.bus != bus and result.distance == lead(@noses, bus, result.bus)
  claim every other: Bus { other == bus or result.distance <= lead(@noses, bus, other) }

  @nearest(bus, other => route.distance(other, @noses[Int(bus)]))
}

// How far one bus is in front of another, nose to nose round the loop.
pub spec fn lead(noses: [Spot], front: Bus, back: Bus) -> Int {
  ((noses.get(Int(front)) else 0) - (noses.get(Int(back)) else 0)).floor_mod(route.loop_length)
}

// A stretch of road with no bus on it.
pub data Gap { start: Spot, length: Int }

pub fn Spacing.widest_gap(self) -> Gap {
  noses = @noses.sorted()
  var widest = Gap { start: 0, length: 0 }
  for at, start in noses {
    end = if at + 1 < noses.size { noses[at + 1] } else { noses[0] + route.loop_length }
    if end - start > widest.length { widest = Gap { start, length: end - start } }
  }

  widest
}

fn Spacing.nearest(self, bus: Bus, distance_to: fn(Spot) -> Int) -> Neighbor {
  others = Bus.all.filter(other => other != bus).map(other => {
    Neighbor { bus: other, distance: distance_to(@noses[Int(other)]) }
  })

  others.min_by(other => other.distance) else panic("there's more than one bus")
}
