// Who turns up at the stops, and where they're going.
import random { Rng }
import ./fleet { Bus }
import ./riders { Rider, Service }
import ./road { ticks_per_second }
import ./route { Stop }

// In each tick, a rider arrives at a stop with a chance of its busyness in this many.
const arrival_odds = 850

const longest_trip = 3

// How long it takes a rider who stormed off to walk back, and need a matatu again.
pub const walk_back_ticks = 40 * ticks_per_second

const names = [
  "Achieng", "Akinyi", "Amina", "Atieno", "Barasa", "Chebet", "Cherono", "Fatuma", "Halima", "Juma",
  "Kamau", "Kariuki", "Kemunto", "Kibet", "Kipchoge", "Maina", "Makena", "Moraa", "Mumbi",
  "Musyoka", "Mutua", "Mwangi", "Mwende", "Nafula", "Naserian", "Nekesa", "Njeri", "Njoroge",
  "Nyambura", "Ochieng", "Odhiambo", "Omondi", "Onyango", "Otieno", "Wafula", "Wairimu", "Wambui",
  "Wanjiku",
]

data Walker { rider: Rider, bus: Bus, ticks_left: Int }

pub type Demand { rng: Rng, walkers: List<Walker> = [] }

pub fn Demand.new(rng: Rng) -> Demand { Demand { rng } }

// Notes that this bus has put a rider off at the wrong stop.
pub fn Demand.walk_back(edit self, rider: Rider, bus: Bus) {
  @walkers.push(Walker { rider, bus, ticks_left: walk_back_ticks })
}

// Adds one tick's riders. Those who walked back use no random numbers, so how a shift is driven
// doesn't change who else turns up.
pub fn Demand.add_arrivals(edit self, edit service: Service) {
  claim only_adds_riders(old service, service)

  for stop in Stop.all {
    if @rng.below(arrival_odds) >= stop.busyness { continue }
    name = names[@rng.below(names.size)]
    service.arrive(name, stop, stop.after(@rng.between(1, longest_trip)))
  }

  for edit walker in @walkers {
    walker.ticks_left -= 1
    if walker.ticks_left > 0 { continue }
    stop = walker.rider.to
    service.arrive(walker.rider.name, stop, stop.after(2), grudge: walker.bus)
  }

  @walkers.retain(walker => walker.ticks_left > 0)
}

pub spec fn only_adds_riders(before: Service, after: Service) -> Bool {
  after.stopped == before.stopped
    and riders.keeps_totals(before, after)
    and after.riders.size >= before.riders.size
    and every ticket, rider in after.riders {
      if ticket < before.riders.size {
        rider == before.riders[ticket]
      } else {
        rider.place == :waiting and not rider.was_carried_past
      }
    }
}
