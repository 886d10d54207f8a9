// The gaps between the buses.
import ./fleet { Bus }
import ./route { Spot }

// Where each bus's nose is, in the order of `Bus.all`.
pub data Spacing { noses: List<Spot> }

pub data Neighbor { bus: Bus, distance: Int }

pub fn Spacing.ahead_of(self, bus: Bus) -> Neighbor {
  @nearest(bus, other => route.distance(@noses[Int(bus)], other))
}

pub fn Spacing.behind(self, bus: Bus) -> Neighbor {
  @nearest(bus, other => route.distance(other, @noses[Int(bus)]))
}

fn Spacing.nearest(self, bus: Bus, distance_to: fn(Spot) -> Int) -> Neighbor {
  others = Bus.all.filter(other => other != bus).map(other => {
    Neighbor { bus: other, distance: distance_to(@noses[Int(other)]) }
  })

  others.min_by(other => other.distance) else panic("there's more than one bus")
}
