// The matatus that work the route.

// In the order that they start, each behind the next.
pub table Bus | title: Str {
  player      | "Mambo Poa"
  simba       | "Simba"
  moxie       | "Moxie"
  baraka      | "Baraka"
}

pub const rivals: List<Bus> = [:simba, :moxie, :baraka]

pub const seats = 14
