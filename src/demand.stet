// Who turns up at the stops, and where they're going.
import random { Rng }
import ./riders { Service }
import ./route { Stop }

// In each tick, a rider arrives at a stop with a chance of its busyness in this many.
const arrival_odds = 850

const longest_trip = 3

const names = [
  "Achieng", "Akinyi", "Amina", "Atieno", "Barasa", "Chebet", "Cherono", "Fatuma", "Halima", "Juma",
  "Kamau", "Kariuki", "Kemunto", "Kibet", "Kipchoge", "Maina", "Makena", "Moraa", "Mumbi",
  "Musyoka", "Mutua", "Mwangi", "Mwende", "Nafula", "Naserian", "Nekesa", "Njeri", "Njoroge",
  "Nyambura", "Ochieng", "Odhiambo", "Omondi", "Onyango", "Otieno", "Wafula", "Wairimu", "Wambui",
  "Wanjiku",
]

// Adds one tick's riders.
pub fn add_arrivals(edit service: Service, edit rng: Rng) {
  for stop in Stop.all {
    if rng.below(arrival_odds) >= stop.busyness { continue }
    name = names[rng.below(names.size)]
    service.arrive(name, stop, stop.after(rng.between(1, longest_trip)))
  }
}
