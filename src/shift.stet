// One shift, a tick at a time: riders arrive, vehicles move, and stopped buses work their doors.
// The same seed and the same driving always give the same shift.
import random
import ./bunching { Spacing }
import ./demand { Demand }
import ./fleet { Bus }
import ./riders { Call, Rider, Service }
import ./rivals { Driver }
import ./road { Controls, Lane, Road, Speed, Vehicle, ticks_per_second }
import ./route { Stop, meter }
import ./traffic

pub const shift_ticks = 5 * 60 * ticks_per_second

// Riders have been gathering for this long when the shift begins.
const gathering_ticks = 20 * ticks_per_second

const speed_lost_per_rider = 2
const slow_speed = 45

// What the player is asking of the engine.
pub type Pace = halt | slow | fast

// What a rider is doing in a doorway, and how long that holds the bus up.
pub table Errand | ticks: Int {
  boarding       | 24
  scolding       | 50
  paying         | 8
  storming_off   | 40
}

pub data Doorway { ticket: Size, errand: Errand, ticks_left: Int }

// A bus's position in `Bus.all` is also its position in `road.vehicles` and in `doorways`. The
// other traffic comes after the buses.
pub type Shift {
  pub readonly ticks: Size = 0,
  pub readonly road: Road,
  pub readonly service: Service,
  pub readonly pace: Pace = :halt,
  pub readonly wanted_lane: Lane = :kerb,
  // The spacing at the start of each second.
  pub readonly history: List<Spacing> = [],
  doorways: List<Doorway?>,
  drivers: List<Driver>,
  arrivals: Demand,
}
  claim @doorways.size == Bus.all.size and @road.vehicles.size >= Bus.all.size
  claim every bus: Bus { @road.vehicles[Int(bus)].kind == :matatu(bus) }

  // The riders' books list a bus at a stop exactly when it's still, at the kerb and in that bay.
  claim every bus: Bus {
    every stop: Stop {
      @service.calls.has(Call { bus, stop }) == is_stopped_at(@road.vehicles[Int(bus)], stop)
    }
  }

  // Whoever is in a doorway is getting on or off that bus, at the stop where it's standing.
  claim every bus: Bus {
    if @doorways[Int(bus)] is some(doorway) {
      1 <= doorway.ticks_left <= doorway.errand.ticks
        and doorway.ticket < @service.riders.size
        and is_doing(@service.riders[doorway.ticket], doorway.errand, bus, @road.vehicles[Int(bus)])
    }
  }

spec fn is_stopped_at(vehicle: Vehicle, stop: Stop) -> Bool {
  vehicle.speed == 0 and vehicle.lane == :kerb and route.is_in_bay(vehicle.nose, stop)
}

spec fn is_doing(rider: Rider, errand: Errand, bus: Bus, vehicle: Vehicle) -> Bool {
  match rider.place {
    :waiting => false
    :aboard(own) => own == bus
      and is_stopped_at(vehicle, rider.from)
      and errand == if rider.grudge == bus { :scolding } else { :boarding }
    :let_off(own, stop) => own == bus
      and is_stopped_at(vehicle, stop)
      and errand == if stop == rider.to { :paying } else { :storming_off }
  }
}

// The buses begin empty and evenly spaced, each standing at a stop.
pub fn Shift.new(seed: Int) -> Shift {
  var rng = random.new(seed), service = Service.new(), street = Road.new()
  for at, bus in Bus.all {
    invariant street.vehicles.size == at and service.calls.size == at
    invariant every done in 0..at {
      street.vehicles[done].kind == :matatu(Bus.all[done])
        and service.calls[done].bus == Bus.all[done]
        and is_stopped_at(street.vehicles[done], service.calls[done].stop)
    }

    stop = Stop.kencom.after(at * route.stop_count / Bus.all.size)
    vehicle = Vehicle { kind: :matatu(bus), lane: :kerb, nose: stop.bay_end() - 2 * meter }
    if not street.add(vehicle) { panic("each bus starts at a stop of its own") }
    service.pull_in(bus, stop)
  }

  traffic.scatter(edit street, edit rng)
  var arrivals = Demand.new(rng)
  for _ in 0..gathering_ticks { arrivals.add_arrivals(edit service) }
  drivers = fleet.rivals.map(bus => Driver.new(bus))
  Shift { road: street, service, doorways: Bus.all.map(_ => none), drivers, arrivals }
}

pub fn Shift.is_over(self) -> Bool { @ticks >= shift_ticks }

pub fn Shift.vehicle(self, bus: Bus) -> Vehicle { @road.vehicles[Int(bus)] }

pub fn Shift.doorway(self, bus: Bus) -> Doorway? { @doorways[Int(bus)] }

pub fn Shift.spacing(self) -> Spacing {
  progress = fleet.rivals.sum(bus => @vehicle(bus).travelled) / fleet.rivals.size
  Spacing { noses: Bus.all.map(bus => @vehicle(bus).nose), progress }
}

pub fn Shift.speed_up(edit self) {
  @pace = if @pace == :halt { :slow } else { :fast }
}

pub fn Shift.slow_down(edit self) {
  @pace = if @pace == :fast { :slow } else { :halt }
}

pub fn Shift.brake(edit self) { @pace = :halt }

// The bus changes lanes as soon as there's room.
pub fn Shift.steer(edit self, lane: Lane) { @wanted_lane = lane }

pub fn Shift.tick(edit self) {
  require not @is_over()

  if @ticks % ticks_per_second == 0 { @history.push(@spacing()) }
  @ticks += 1
  @arrivals.add_arrivals(edit @service)
  if @clear_doorway(:player) { @drive_bus(:player, @player_controls()) }
  for at, bus in fleet.rivals {
    if @clear_doorway(bus) { @drive_bus(bus, @drivers[at].controls(@road, @service)) }
  }

  for index in Bus.all.size..@road.vehicles.size {
    @road.drive(index, traffic.controls(@road, index))
  }

  for bus in Bus.all { @work_door(bus) }
}

fn Shift.player_controls(self) -> Controls {
  match @pace {
    // Signaling to pull out doesn't shut the door.
    :halt if @service.standing_at(:player) is not none => Controls { lane: :kerb, speed: 0 }
    :halt => Controls { lane: @wanted_lane, speed: 0 }
    :slow => Controls { lane: @wanted_lane, speed: slow_speed }
    :fast => Controls { lane: @wanted_lane, speed: road.top_speed }
  }
}

fn loaded_top_speed(load: Int) -> Speed { road.top_speed - speed_lost_per_rider * load }

// Gives a tick to whoever is in the doorway, and returns whether it's now clear.
fn Shift.clear_doorway(edit self, bus: Bus) -> Bool {
  edit doorway = @doorways[Int(bus)] else return true
  doorway.ticks_left -= 1
  if doorway.ticks_left > 0 { return false }
  @doorways[Int(bus)] = none
  true
}

// Moves a bus, and tells the riders what it did.
fn Shift.drive_bus(edit self, bus: Bus, controls: Controls) {
  proved require @doorways[Int(bus)] is none

  old_bay = route.bay_at(@vehicle(bus).nose)
  speed = min(controls.speed, loaded_top_speed(@service.load(bus)))
  @road.drive(Int(bus), Controls { ..controls, speed })

  vehicle = @road.vehicles[Int(bus)]
  bay = route.bay_at(vehicle.nose)
  if old_bay is some(stop) and bay is none { @service.pass(bus, stop) }
  if vehicle.speed == 0 and vehicle.lane == :kerb and bay is some(stop) {
    @service.pull_in(bus, stop)
  } else {
    @service.pull_out(bus)
  }
}

// Starts the next rider through a free doorway. Everyone gets off before anyone gets on.
fn Shift.work_door(edit self, bus: Bus) {
  if @doorway(bus) is not none { return }
  if @service.let_off(bus) is some(ticket) {
    rider = @service.riders[ticket]
    if rider.has_paid(bus) { return @occupy_doorway(bus, ticket, :paying) }
    @arrivals.walk_back(rider, bus)
    @occupy_doorway(bus, ticket, :storming_off)
  } else if @service.board(bus) is some(ticket) {
    @occupy_doorway(
      bus,
      ticket,
      if @service.riders[ticket].grudge == bus { :scolding } else { :boarding },
    )
  }
}

fn Shift.occupy_doorway(edit self, bus: Bus, ticket: Size, errand: Errand) {
  proved require ticket < @service.riders.size
    and is_doing(@service.riders[ticket], errand, bus, @road.vehicles[Int(bus)])

  @doorways[Int(bus)] = Doorway { ticket, errand, ticks_left: errand.ticks }
}

// Riders ring from when the bus leaves the stop before theirs, until they're let off.
pub fn Shift.ringing(self, bus: Bus) -> List<Rider> {
  stop = route.coming_stop(@vehicle(bus).nose)
  @service.riders.filter(rider => rider.place == :aboard(bus) and rider.wants_off_at(stop))
}
