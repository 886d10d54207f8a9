// The terms that a shift's claims are written in. None of this is built into the game.
part of shift

// The claims have their own numbers for backing, on purpose. If they used `longest_overshoot` or
// the road's `backing_speed`, a slip in one of those would change the claims too, and still prove.
const claimed_overshoot = 10 * meter

// In centimeters. One step in each tick makes 2 m a second.
const claimed_step_back = 10

spec fn is_stopped_at(vehicle: Vehicle, stop: Stop) -> Bool {
  vehicle.speed == 0 and vehicle.lane == :kerb and route.is_in_bay(vehicle.nose, stop)
}

// The errand is the right one for this rider, and the bus is stopped where they got on or off.
spec fn is_doing(rider: Rider, errand: Errand, bus: Bus, vehicle: Vehicle) -> Bool {
  match rider.place {
    :waiting => false
    :aboard(own) => own == bus
      and is_stopped_at(vehicle, rider.from)
      and errand == if rider.grudge == bus { :scolding } else { :boarding }
    :let_off(own, stop) => own == bus
      and is_stopped_at(vehicle, stop)
      and errand == if stop == rider.to { :paying } else { :storming_off }
  }
}

spec fn moves_by_speed(before: Vehicle, after: Vehicle) -> Bool {
  after.nose == (before.nose + after.speed).floor_mod(route.loop_length)
}

// How far a vehicle's nose is beyond the last spot of the bay that it's in, or has left.
spec fn past_bay(vehicle: Vehicle) -> Int {
  vehicle.nose % route.stop_spacing - (route.bay_length - 1)
}

// How much further the last press of B can take the player's bus, rounded up to whole steps.
spec fn left_to_back(shift: Shift) -> Int {
  steps = (past_bay(shift.vehicle(:player)) + claimed_step_back - 1) / claimed_step_back
  if shift.pace == :back { steps * claimed_step_back } else { 0 }
}

// Each step back comes off what's left. Once nothing is left, the bus stands still.
spec fn backs_only_as_asked(before: Shift, after: Shift) -> Bool {
  speed = after.vehicle(:player).speed
  if left_to_back(before) > 0 {
    (speed == -claimed_step_back or speed == 0)
      and after.pace == :back
      and left_to_back(after) == left_to_back(before) + speed
  } else if before.pace == :back {
    speed == 0 and after.vehicle(:player).lane == :kerb and after.pace == :halt
  } else {
    speed >= 0 and after.pace != :back
  }
}

// The pace drops to halt as the player's bus becomes stopped where someone aboard wants to get off.
// Otherwise it's left alone, unless the bus was backing.
spec fn halts_for_bell(before: Shift, after: Shift) -> Bool {
  opens_for_bell = any stop in Stop.all {
    not is_stopped_at(before.vehicle(:player), stop)
      and is_stopped_at(after.vehicle(:player), stop)
      and has_rider_for(before.service.riders, StoppedBus { bus: :player, stop })
  }

  if opens_for_bell {
    after.pace == :halt
  } else {
    before.pace == :back or after.pace == before.pace
  }
}

spec fn stays_halted(before: Shift, after: Shift) -> Bool {
  every stop: Stop {
    if before.pace == :halt and is_stopped_at(before.vehicle(:player), stop) {
      after.pace == :halt and after.vehicle(:player) == before.vehicle(:player)
    }
  }
}

// Buses that were already standing keep their order, and the rest come after them, in the order of
// `Bus.all`.
spec fn keeps_turns(before: [StoppedBus], after: [StoppedBus]) -> Bool {
  every late in 0..after.size {
    every early in 0..late {
      turn_of(after[early].bus, before) < turn_of(after[late].bus, before)
    }
  }
}

spec fn turn_of(bus: Bus, stopped: [StoppedBus]) -> Int {
  stopped.find_where(standing => standing.bus == bus) else (stopped.size + Int(bus))
}

// `bus` is the next to move, and takes the list of stopped buses from `middle` to `last`.
proof fn one_more_keeps_turns(
  first: [StoppedBus],
  middle: [StoppedBus],
  last: [StoppedBus],
  bus: Bus,
) {
  require keeps_turns(first, middle) and keeps_turns(middle, last)
  require every standing in middle { Int(standing.bus) < Int(bus) or first.has(standing) }
  require every standing in last { standing.bus == bus or middle.has(standing) }
  require every standing in first { standing.bus != bus or middle.has(standing) }

  claim keeps_turns(first, last)
}

spec fn is_carried_past(rider: Rider, before: Shift, after: Shift) -> Bool {
  rider.was_carried_past
    or (rider.place is :aboard(bus)
      and route.is_in_bay(before.vehicle(bus).nose, rider.to)
      and not route.is_in_bay(after.vehicle(bus).nose, rider.to))
}

spec fn marks_carried_past(before: Shift, after: Shift) -> Bool {
  after.service.riders.size == before.service.riders.size
    and every ticket, rider in before.service.riders {
      after.service.riders[ticket]
        == Rider { ..rider, was_carried_past: is_carried_past(rider, before, after) }
    }
}

// This bus has had its move, and no other vehicle has.
spec fn has_driven(before: Shift, after: Shift, bus: Bus) -> Bool {
  after.doorways == before.doorways
    and moves_by_speed(before.vehicle(bus), after.vehicle(bus))
    and every other: Bus {
      other == bus or after.vehicle(other) == before.vehicle(other)
    }
    and has_traffic_moved(before.road, after.road, 0)
    and marks_carried_past(before, after)
    and keeps_totals(before.service, after.service)
    and keeps_turns(before.service.stopped, after.service.stopped)
    and every standing in after.service.stopped {
      standing.bus == bus or before.service.stopped.has(standing)
    }
}

// The first `done` buses have had their move in this tick, and the others haven't.
spec fn have_moved(before: Shift, after: Shift, done: Int) -> Bool {
  every bus: Bus {
    if Int(bus) >= done {
      after.vehicle(bus) == before.vehicle(bus) and after.doorway(bus) == before.doorway(bus)
    } else if before.doorway(bus) is some(doorway) and doorway.ticks_left > 1 {
      after.vehicle(bus) == before.vehicle(bus)
        and after.doorway(bus) == Doorway { ..doorway, ticks_left: doorway.ticks_left - 1 }
    } else {
      moves_by_speed(before.vehicle(bus), after.vehicle(bus)) and after.doorway(bus) is none
    }
  }
}

// The traffic that's listed before `done` has had its move in this tick, and the rest hasn't.
spec fn has_traffic_moved(before: Road, after: Road, done: Int) -> Bool {
  after.vehicles.size == before.vehicles.size and every at in Bus.all.size..before.vehicles.size {
    if at < done {
      moves_by_speed(before.vehicles[at], after.vehicles[at])
    } else {
      after.vehicles[at] == before.vehicles[at]
    }
  }
}

// Working the doors moves no vehicle, hurries nobody out of a doorway, and changes nothing about a
// rider but their place.
spec fn have_worked_doors(before: Shift, after: Shift) -> Bool {
  after.road == before.road
    and after.service.stopped == before.service.stopped
    and every bus: Bus {
      after.doorway(bus) == before.doorway(bus)
        or (before.doorway(bus) is none and has_just_stepped_in(after, bus))
    }
    and after.service.riders.size == before.service.riders.size
    and every ticket, rider in before.service.riders {
      now = after.service.riders[ticket]
      now == Rider { ..rider, place: now.place }
        and (rider.place is not :let_off(_, _) or now.place == rider.place)
    }
}

spec fn has_just_stepped_in(shift: Shift, bus: Bus) -> Bool {
  shift.doorway(bus) is some(doorway) and doorway.ticks_left == doorway.errand.ticks
}

// A rider has moved on exactly when they've just stepped into a doorway, and then by one step: from
// the queue onto that bus, or off it.
spec fn use_doorways(before: [Rider], after: Shift) -> Bool {
  every ticket, rider in after.service.riders {
    was = before.get(ticket)?.place else :waiting
    match rider.place {
      :waiting => was == :waiting
      :aboard(bus) => was == if steps_in(after, bus, ticket) { :waiting } else { rider.place }
      :let_off(bus, _) => was
        == if steps_in(after, bus, ticket) { :aboard(bus) } else { rider.place }
    }
  }
}

spec fn steps_in(shift: Shift, bus: Bus, ticket: Int) -> Bool {
  has_just_stepped_in(shift, bus)
    and shift.doorway(bus) is some(doorway)
    and doorway.ticket == ticket
}

spec fn fare_at_door(shift: Shift, bus: Bus) -> Int {
  doorway = shift.doorway(bus) else return 0
  rider = shift.service.riders[doorway.ticket]
  if has_just_stepped_in(shift, bus) and doorway.errand == :paying {
    route.fare(rider.from, rider.to)
  } else {
    0
  }
}

spec fn has_queue(everyone: [Rider], stop: Stop) -> Bool {
  any rider in everyone { rider.place == :waiting and rider.from == stop }
}

// Someone aboard wants to get off where this bus is standing.
spec fn has_rider_for(everyone: [Rider], standing: StoppedBus) -> Bool {
  any rider in everyone {
    rider.place == :aboard(standing.bus) and (rider.to == standing.stop or rider.was_carried_past)
  }
}

// If someone has just got on the bus that has this turn, then nobody has still to get off it, and
// each bus that stopped there earlier was full. One of those may have filled up, or freed a seat,
// in the same tick.
spec fn boards_fairly(before: [Rider], after: Shift, turn: Int) -> Bool {
  standing = after.service.stopped.get(turn) else return false
  if has_just_stepped_in(after, standing.bus)
      and after.doorway(standing.bus)?.errand is :boarding | :scolding {
    not has_rider_for(after.service.riders, standing)
      and every earlier in after.service.stopped[..turn] {
        earlier.stop != standing.stop
          or is_full(before, earlier.bus)
          or is_full(after.service.riders, earlier.bus)
      }
  } else {
    true
  }
}

// If the bus that has this turn has a free doorway, then nobody aboard wants to get off. And either
// it's full, or nobody is waiting, or a bus that stopped there earlier had room in this tick.
spec fn keeps_nobody_waiting(before: [Rider], after: Shift, turn: Int) -> Bool {
  standing = after.service.stopped.get(turn) else return false
  if after.doorway(standing.bus) is not none { return true }
  not has_rider_for(after.service.riders, standing)
    and (is_full(after.service.riders, standing.bus)
      or not has_queue(after.service.riders, standing.stop)
      or any earlier in after.service.stopped[..turn] {
        earlier.stop == standing.stop
          and not (is_full(before, earlier.bus) and is_full(after.service.riders, earlier.bus))
      })
}

spec fn has_left_bay(before: Spot, after: Spot) -> Bool {
  any stop in Stop.all {
    route.is_in_bay(before, stop) and not route.is_in_bay(after, stop)
  }
}

// The earlier passes stand. Each new one is for a bus whose nose has just left a bay, and is judged
// by where all the buses are now. `noses` is where they were.
spec fn adds_fair_passes(earlier: [Pass], after: Shift, noses: [Spot]) -> Bool {
  passes = after.marshals.passes
  earlier.size <= passes.size and every at, pass in passes {
    if at < earlier.size {
      pass == earlier[at]
    } else {
      pass.tick == after.ticks
        and has_left_bay(noses.get(Int(pass.bus)) else 0, after.vehicle(pass.bus).nose)
        and marshals.is_fair(
          pass,
          earlier,
          after.service.riders,
          Bus.all.map(bus => after.vehicle(bus).nose),
        )
    }
  }
}

// No marshal has counted anyone who is yet to board. Everyone who has boarded has been counted,
// unless their bus is still in the bay where they got on.
spec fn counts_at_bay_ends(shift: Shift) -> Bool {
  (passes, everyone) = (shift.marshals.passes, shift.service.riders)
  every pass in passes {
    every ticket in pass.boarders {
      ticket < everyone.size and everyone[ticket].place != :waiting
    }
  }
    and every ticket, rider in everyone {
      rider.place == :waiting
        or is_counted(passes, ticket)
        or (rider.place is :aboard(bus)
          and not rider.was_carried_past
          and route.is_in_bay(shift.vehicle(bus).nose, rider.from))
    }
}
