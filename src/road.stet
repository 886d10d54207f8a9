// Two lanes of traffic round the loop. Drivers say which lane and speed they want, and the road
// gives them as much of that as is safe, so there are no crashes. Speeds are in centimeters a tick.
import ./fleet { Bus }
import ./route { Spot, distance, loop_length, meter }

pub const ticks_per_second = 20

// 80 km/h, which is where a matatu's speed governor cuts in.
pub const top_speed = 111

// 2 m a second.
const backing_speed = 10

const acceleration = 3
const braking = 4

// What drivers leave between themselves and the vehicle in front.
pub const clearance = 1 * meter

pub type Speed = Int where 0 <= it <= top_speed

// A speed that's negative for a vehicle that's backing.
pub type Velocity = Int where -backing_speed <= it <= top_speed

pub type Lane = kerb | outer

pub type Kind = matatu(Bus) | lorry | car | tuk_tuk | handcart

pub table length(kind: Kind) -> Int {
  :matatu(_) => 14 * meter
  :lorry     => 15 * meter
  :car       => 9 * meter
  :tuk_tuk   => 6 * meter
  :handcart  => 8 * meter
}

// `travelled` is the whole distance that it has driven, less any that it has backed.
pub data Vehicle { kind: Kind, lane: Lane, nose: Spot, speed: Velocity = 0, travelled: Int = 0 }

// One that was backing goes forward from rest.
fn Vehicle.forward_speed(self) -> Speed { max(@speed, 0) }

// The vehicle after a tick at this speed.
fn Vehicle.moved(self, speed: Velocity) -> Vehicle {
  Vehicle { ..self, speed, nose: route.spot_at(@nose + speed), travelled: @travelled + speed }
}

pub data Controls { lane: Lane, speed: Speed }

pub type Road { pub readonly vehicles: List<Vehicle> = [] }
  // No two vehicles are ever on the same piece of road.
  claim every i, one in @vehicles {
    every j, other in @vehicles {
      i == j or one.lane != other.lane or not covers(one, other.nose)
    }
  }

spec fn covers(vehicle: Vehicle, spot: Spot) -> Bool {
  tail = vehicle.nose - length(vehicle.kind)
  tail < spot <= vehicle.nose or tail < spot - loop_length
}

pub fn Road.new() -> Road { Road {} }

// The open road from one vehicle's nose to another's tail. It's negative if they're side by side.
pub fn gap(follower: Vehicle, leader: Vehicle) -> Int {
  distance(follower.nose, leader.nose) - length(leader.kind)
}

// How far a vehicle goes if it brakes from now on. One that's backing halts at once.
pub fn stopping_distance(speed: Velocity) -> Int {
  if speed < 0 { return 0 }
  steps = speed / braking
  steps * speed - braking * steps * (steps + 1) / 2
}

// The fastest that a vehicle can go for this tick, and still stop within `room`.
pub fn speed_to_stop_in(room: Int) -> Speed {
  var speed: Speed = top_speed
  while speed > 0 and speed + stopping_distance(speed) > room { speed -= 1 }
  speed
}

// How far the follower could go, if the leader were to brake now.
fn room_behind(follower: Vehicle, leader: Vehicle) -> Int {
  gap(follower, leader) - clearance + stopping_distance(leader.speed)
}

// However fast the leader is going, the follower may have to move first, so its next tick's travel
// has to fit in the gap too.
fn can_follow(follower: Vehicle, leader: Vehicle) -> Bool {
  gap(follower, leader) >= follower.forward_speed()
    and stopping_distance(follower.speed) <= room_behind(follower, leader)
}

// Whether the vehicle could be in this lane without hitting anything, or making it brake harder
// than it can.
pub fn Road.fits(self, vehicle: Vehicle, lane: Lane) -> Bool {
  @vehicles.all(other => {
    other.lane != lane or (can_follow(vehicle, other) and can_follow(other, vehicle))
  })
}

// The next vehicle along in a lane, which may be alongside this one.
pub fn Road.leader(self, index: Size, lane: Lane) -> Vehicle? {
  follower = @vehicles[index]
  var nearest: Vehicle? = none
  for at, other in @vehicles {
    if at == index or other.lane != lane { continue }
    if nearest is some(best) and gap(follower, best) <= gap(follower, other) { continue }
    nearest = other
  }

  nearest
}

// Puts a vehicle on the road, and returns false if there's no room for it.
pub fn Road.add(edit self, vehicle: Vehicle) -> Bool {
  if not @fits(vehicle, vehicle.lane) { return false }
  @vehicles.push(vehicle)
  true
}

// Slows `wanted` to suit everything else in the vehicle's lane.
fn Road.safe_speed(self, index: Size, vehicle: Vehicle, wanted: Speed) -> Speed {
  claim result <= wanted
  claim every at, other in @vehicles {
    at == index or other.lane != vehicle.lane or result <= gap(vehicle, other)
  }

  var speed = wanted
  for at, other in @vehicles {
    if at == index or other.lane != vehicle.lane { continue }
    speed = min(speed, min(gap(vehicle, other), speed_to_stop_in(room_behind(vehicle, other))))
  }

  speed
}

// Moves one vehicle forward for one tick.
pub fn Road.drive(edit self, index: Size, controls: Controls) {
  require index < @vehicles.size

  // No other vehicle moves, and none leaves the road.
  claim @vehicles.size == (old @vehicles).size
    and @vehicles[index].kind == (old @vehicles)[index].kind
  claim every at, was in old @vehicles { at == index or @vehicles[at] == was }

  // It moves by its speed, which is less than any vehicle's length, so it can't jump over one.
  claim distance((old @vehicles)[index].nose, @vehicles[index].nose) == @vehicles[index].speed

  // One that has stopped stays put until its driver asks for something else.
  claim if (old @vehicles)[index].speed == 0
      and controls == Controls { lane: (old @vehicles)[index].lane, speed: 0 } {
    @vehicles == old @vehicles
  }

  var vehicle = copy @vehicles[index]
  if controls.lane != vehicle.lane and @fits(vehicle, controls.lane) {
    vehicle.lane = controls.lane
  }

  rolling = vehicle.forward_speed()
  wanted: Speed = controls.speed.clamp(rolling - braking, rolling + acceleration)
  @vehicles[index] = vehicle.moved(@safe_speed(index, vehicle, wanted))
}

// Moves one vehicle straight back for one tick. It stands still if that would hit a follower, or
// make one brake harder than it can.
pub fn Road.back(edit self, index: Size) {
  require index < @vehicles.size

  // No other vehicle moves, and none leaves the road.
  claim @vehicles.size == (old @vehicles).size
  claim every at, was in old @vehicles {
    if at == index {
      @vehicles[at] == was.moved(-backing_speed) or @vehicles[at] == was.moved(0)
    } else {
      @vehicles[at] == was
    }
  }

  speed: Velocity = if @is_clear_behind(index) { -backing_speed } else { 0 }
  @vehicles[index] = @vehicles[index].moved(speed)
}

// Whether this vehicle has room for one step back. Only a follower that's still rolling needs its
// clearance. One that has stopped can be backed right up to.
pub fn Road.is_clear_behind(self, index: Size) -> Bool {
  vehicle = @vehicles[index].moved(-backing_speed)
  for at, other in @vehicles {
    if at == index or other.lane != vehicle.lane { continue }
    has_room = if other.speed > 0 { can_follow(other, vehicle) } else { gap(other, vehicle) >= 0 }
    if not has_room { return false }
  }

  true
}
