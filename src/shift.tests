// No other test file may write a shift's fields, so this one has the ways to stage a shift, which
// fixtures.tests and scenes.tests build on. The shift's tests are in the shift_*.tests files.

pub fn set_road(edit shift: Shift, take road: Road) { shift.road = road }

pub fn set_service(edit shift: Shift, take service: Service) { shift.service = service }

pub fn set_marshals(edit shift: Shift, take marshals: Marshals) { shift.marshals = marshals }

pub fn edit_service(edit shift: Shift, change: fn(edit Service)) { change(edit shift.service) }

pub fn add_rider(edit shift: Shift, name: Str, from: Stop, to: Stop, grudge: Bus? = none) {
  shift.service.arrive(name, from, to, grudge: grudge)
}

// Moves the clock on to this tick, as if nothing had moved meanwhile.
pub fn skip_to(edit shift: Shift, tick: Size) {
  shift.ticks = tick
  shift.history.grow_to(tick.ceil_div(ticks_per_second), shift.spacing())
}

// Nobody turns up in the next tick, since nobody does in the first tick from this seed.
pub fn hold_off_riders(edit shift: Shift) { shift.arrivals = Demand.new(random.new(1)) }
