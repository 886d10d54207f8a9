// How the other matatus are driven. They stop wherever there's someone to let off or pick up, and
// never think about the gap, which is why they bunch.
import ./fleet { Bus }
import ./riders { Service }
import ./road {
  Controls, Lane, Road, Vehicle, clearance, gap, length, speed_to_stop_in, stopping_distance,
  ticks_per_second, top_speed,
}
import ./route { Stop, meter }
import ./traffic

// How far before a bay a driver starts to line up for it.
const approach = 45 * meter

// A vehicle that's slower than this is in the way.
const crawl = 30

// A driver who can't get to the kerb gives up on the stop after this long. Otherwise the bus could
// box in the very one that it's waiting for.
const longest_double_parking = 25 * ticks_per_second

// How many ticks a driver lingers at a stop once there's nobody to let off or pick up. Being kept
// from the kerb on the way in uses up the same patience. Only tests give the player's bus a driver.
table patience(bus: Bus) -> Int {
  :simba  => 4
  :moxie  => 16
  :baraka => 36
  :player => 16
}

pub type Driver {
  bus: Bus,
  // Since the bus last moved, how long it has stood with its door open and nobody to serve.
  lingering_ticks: Size = 0,
  // Since the bus last moved, how long it has been kept from the kerb.
  double_parked_ticks: Size = 0,
  // This keeps a driver from stopping twice in one bay.
  last_served: Stop? = none,
}

pub fn Driver.new(bus: Bus) -> Driver { Driver { bus } }

// Decides what to do in a tick when the doorway is clear.
pub fn Driver.controls(edit self, road: Road, service: Service) -> Controls {
  index = Int(@bus)
  vehicle = road.vehicles[index]
  stop = route.coming_stop(vehicle.nose)
  if @last_served != stop { @last_served = none }

  if vehicle.speed > 0 { (@lingering_ticks, @double_parked_ticks) = (0, 0) }

  if service.standing_at(@bus) is not none {
    is_busy = service.next_off(@bus) is not none or @can_pick_up(stop, service)
    if not is_busy { @lingering_ticks += 1 }
    has_patience = @lingering_ticks + @double_parked_ticks <= patience(@bus)
    if is_busy or has_patience { return Controls { lane: :kerb, speed: 0 } }
    @last_served = stop
  } else if @last_served is none and @should_stop_at(stop, vehicle, service) {
    if vehicle.lane == :outer { @double_parked_ticks += 1 } else { @double_parked_ticks = 0 }
    if @double_parked_ticks < longest_double_parking { return pull_in(road, index, stop) }
    @last_served = stop
  }

  Controls { lane: traffic.lane_for(road, index, top_speed), speed: top_speed }
}

fn Driver.should_stop_at(self, stop: Stop, vehicle: Vehicle, service: Service) -> Bool {
  if service.riders.any(rider => rider.place == :aboard(@bus) and rider.wants_off_at(stop)) {
    return true
  }

  @can_pick_up(stop, service)
    and stopping_distance(vehicle.speed) <= route.distance(vehicle.nose, stop.bay_end())
}

// There's no point in stopping, or staying, behind a bus that will take everyone.
fn Driver.can_pick_up(self, stop: Stop, service: Service) -> Bool {
  service.has_room(@bus) and service.has_riders_left_for(@bus, stop)
}

// Heads for the far end of the bay, or for as far along it as there's room.
fn pull_in(road: Road, index: Size, stop: Stop) -> Controls {
  vehicle = road.vehicles[index]
  to_end = route.distance(vehicle.nose, stop.bay_end())
  if to_end > route.bay_length + approach {
    return Controls { lane: traffic.lane_for(road, index, top_speed), speed: top_speed }
  }

  // The bus could stop at the kerb anywhere short of this.
  kerb_room = match road.leader(index, :kerb) {
    some(leader) if leader.speed < crawl => gap(vehicle, leader) - clearance
    else => route.loop_length
  }

  can_reach_bay = kerb_room >= 0 and to_end - kerb_room < route.bay_length
  if can_reach_bay and vehicle.lane == :kerb {
    is_held_up = to_end < route.bay_length and kerb_room < 2 * meter
    return Controls {
      lane: :kerb,
      speed: if is_held_up { 0 } else { speed_to_stop_in(to_end - 2 * meter) },
    }
  }

  if free_berth(road, index, stop) is some(to_berth) {
    return Controls {
      lane: if can_reach_bay { :kerb } else { :outer },
      speed: speed_to_stop_in(to_berth),
    }
  }

  // It waits far enough back to let the buses in the bay pull out.
  to_wait = to_end - route.bay_length - length(vehicle.kind) - 2 * meter
  Controls { lane: :kerb, speed: speed_to_stop_in(to_wait) }
}

// How far it is to the furthest place in the bay where this bus could still stop, and would fit.
fn free_berth(road: Road, index: Size, stop: Stop) -> Int? {
  vehicle = road.vehicles[index]
  obstacles = road.vehicles.filter(other => {
    other.kind != vehicle.kind and other.lane == :kerb and other.speed < crawl
  })

  for short_of_end in 2 * meter..route.bay_length by meter {
    to_berth = route.distance(vehicle.nose, stop.bay_end()) - short_of_end
    if to_berth < stopping_distance(vehicle.speed) { break }
    parked = Vehicle { ..vehicle, nose: stop.bay_end() - short_of_end }
    is_free = obstacles.all(other => { min(gap(parked, other), gap(other, parked)) >= clearance })

    if is_free { return to_berth }
  }

  none
}
