// One shift, a tick at a time: riders arrive, vehicles move, stopped buses work their doors, and
// the marshals judge those that have left a bay. The same seed and the same driving always give the
// same shift.
part shift_terms

import random
import ./bunching { Spacing }
import ./demand { Demand }
import ./fleet { Bus }
import ./marshals { Marshals, Pass, awarded, is_counted }
import ./pace { Pace, forward_speed, next_pace }
import ./riders { Rider, Service, StoppedBus, earned, is_full, keeps_totals }
import ./rivals { Driver }
import ./road { Controls, Lane, Road, Speed, Vehicle, ticks_per_second }
import ./route { Spot, Stop, meter }
import ./traffic

pub const shift_ticks = 5 * 60 * ticks_per_second

// Riders have been gathering for this long when the shift begins.
const gathering_ticks = 20 * ticks_per_second

const speed_lost_per_rider = 2

// The player can back into a bay from this far past it.
const longest_overshoot = 10 * meter

// What a rider is doing in a doorway, and how long that holds the bus up.
pub table Errand | ticks: Int {
  boarding       | 24
  scolding       | 50
  paying         | 8
  storming_off   | 40
}

pub data Doorway { ticket: Size, errand: Errand, ticks_left: Int }

// A bus's position in `Bus.all` is also its position in `road.vehicles` and in `doorways`. The
// other traffic comes after the buses.
pub type Shift {
  pub readonly ticks: Size = 0,
  pub readonly road: Road,
  pub readonly service: Service,
  pub readonly marshals: Marshals = Marshals.new(),
  // This changes only by `next_pace`.
  pub readonly pace: Pace = :halt,
  pub readonly wanted_lane: Lane = :kerb,
  // The spacing at the start of each second.
  pub readonly history: List<Spacing> = [],
  doorways: List<Doorway?>,
  drivers: List<Driver>,
  arrivals: Demand,
}
  claim @doorways.size == Bus.all.size and @road.vehicles.size >= Bus.all.size
  claim every bus: Bus { @road.vehicles[Int(bus)].kind == :matatu(bus) }

  // The service lists a bus at a stop exactly when it's still, at the kerb and in that bay.
  claim every bus: Bus {
    every stop: Stop {
      @service.stopped.has(StoppedBus { bus, stop })
        == is_stopped_at(@road.vehicles[Int(bus)], stop)
    }
  }

  // Whoever is in a doorway is getting on or off that bus, at the stop where it's standing.
  claim every bus: Bus {
    if @doorways[Int(bus)] is some(doorway) {
      1 <= doorway.ticks_left <= doorway.errand.ticks
        and doorway.ticket < @service.riders.size
        and is_doing(@service.riders[doorway.ticket], doorway.errand, bus, @road.vehicles[Int(bus)])
    }
  }

  // Nothing but the player's bus ever backs.
  claim every at, vehicle in @road.vehicles { at == Int(Bus.player) or vehicle.speed >= 0 }

  // It backs along the kerb, from no more than 10 m past a bay to no more than one step into it.
  // It's never at a stop while it does.
  claim if @pace == :back {
    bus = @road.vehicles[Int(Bus.player)]
    bus.lane == :kerb
      and @wanted_lane == :kerb
      and (bus.speed < 0 or (bus.speed == 0 and past_bay(bus) > 0))
      and -claimed_step_back < past_bay(bus) <= claimed_overshoot
  }

  // Only B sets it backing.
  claim every pub method except [back_up] { @pace != :back or old @pace == :back }

  // A bus that's halted at a stop stays just where it is until the player speeds up.
  claim every pub method except [speed_up] { stays_halted(old self, self) }

  // The keys only say what the player wants. Nothing happens but in a tick.
  claim every pub method except [tick] {
    @ticks == old @ticks
      and @road == old @road
      and @service == old @service
      and @doorways == old @doorways
      and @marshals == old @marshals
  }

  // This is true of a new shift, and so always. It's broken only partway through a tick.
  claim every pub method {
    if counts_at_bay_ends(old self) { counts_at_bay_ends(self) }
  }

// The buses begin empty and evenly spaced, each standing at a stop.
pub fn Shift.new(seed: Int) -> Shift {
  claim every rider in result.service.riders {
    rider.place == :waiting and not rider.was_carried_past
  }

  claim result.marshals.passes.is_empty() and counts_at_bay_ends(result)

  var rng = random.new(seed), service = Service.new(), road = Road.new()
  for at, bus in Bus.all {
    invariant road.vehicles.size == at and service.stopped.size == at and service.riders.is_empty()
    invariant every done in 0..at {
      road.vehicles[done].kind == :matatu(Bus.all[done])
        and service.stopped[done].bus == Bus.all[done]
        and is_stopped_at(road.vehicles[done], service.stopped[done].stop)
    }

    stop = Stop.kencom.after(at * route.stop_count / Bus.all.size)
    vehicle = Vehicle { kind: :matatu(bus), lane: :kerb, nose: stop.bay_end() - 2 * meter }
    if not road.add(vehicle) { panic("each bus starts at a stop of its own") }
    service.pull_in(bus, stop)
  }

  traffic.scatter(edit road, edit rng)
  var arrivals = Demand.new(rng)
  for _ in 0..gathering_ticks { arrivals.add_arrivals(edit service) }

  drivers = fleet.rivals.map(bus => Driver.new(bus))
  Shift { road, service, doorways: Bus.all.map(_ => none), drivers, arrivals }
}

pub fn Shift.is_over(self) -> Bool { @ticks >= shift_ticks }

pub fn Shift.vehicle(self, bus: Bus) -> Vehicle { @road.vehicles[Int(bus)] }

pub fn Shift.doorway(self, bus: Bus) -> Doorway? { @doorways[Int(bus)] }

pub fn Shift.is_door_open(self, bus: Bus) -> Bool { @service.standing_at(bus) is not none }

pub fn Shift.spacing(self) -> Spacing {
  progress = fleet.rivals.sum(bus => @vehicle(bus).travelled) / fleet.rivals.size
  Spacing { noses: Bus.all.map(bus => @vehicle(bus).nose), progress }
}

// A bus's fares and bonuses together.
pub fn Shift.total(self, bus: Bus) -> Int {
  claim result == earned(@service.riders, bus) + awarded(@marshals.passes, bus)

  @service.takings(bus) + @marshals.bonus(bus)
}

// The bus's unfinished pass as it would be judged now, or none if nobody has boarded on it.
pub fn Shift.open_pass(self, bus: Bus) -> Pass? {
  @marshals.preview(bus, @service.riders, @spacing(), @ticks)
}

pub fn Shift.speed_up(edit self) { @pace = next_pace(@pace, :speed_up) }

pub fn Shift.slow_down(edit self) { @pace = next_pace(@pace, :slow_down) }

pub fn Shift.brake(edit self) { @pace = next_pace(@pace, :brake) }

// The bus changes lanes as soon as there's room. It backs only in a straight line.
pub fn Shift.steer(edit self, lane: Lane) {
  if @pace != :back { @wanted_lane = lane }
}

// A bus that was backing halts at once, so it counts as still without waiting for a tick.
pub fn Shift.is_halted(self) -> Bool { @pace == :halt and @vehicle(:player).speed <= 0 }

pub fn Shift.can_back_up(self) -> Bool {
  bus = @vehicle(:player)
  overshoot = route.overshoot(bus.nose) else return false
  @is_halted() and bus.lane == :kerb and overshoot <= longest_overshoot
}

// The bus backs until its nose is in the bay that it has just missed.
pub fn Shift.back_up(edit self) {
  // B works just at halt, still, at the kerb and up to 10 m past a bay. Otherwise it does nothing.
  spec bus = (old self).vehicle(:player)
  claim if old @pace == :halt
      and bus.speed <= 0
      and bus.lane == :kerb
      and 0 < past_bay(bus) <= claimed_overshoot {
    @pace == :back and left_to_back(self) <= claimed_overshoot
  } else {
    identical(self, old self)
  }

  if @can_back_up() { (@pace, @wanted_lane) = (next_pace(@pace, :back_up), :kerb) }
}

fn Shift.has_backed_in(self) -> Bool {
  @pace == :back and route.bay_at(@vehicle(:player).nose) is not none
}

// The speed can't tell, since that's also 0 between a press of B and the next tick. A bus whose
// nose has reached the bay needs no more room.
pub fn Shift.is_kept_from_backing(self) -> Bool {
  @pace == :back and not @has_backed_in() and not @road.is_clear_behind(Int(Bus.player))
}

pub fn Shift.tick(edit self) {
  require not @is_over()

  // No bus moves while someone is in its doorway, and they stay there for just their time.
  claim every bus: Bus {
    if (old self).doorway(bus) is some(doorway) and doorway.ticks_left > 1 {
      @vehicle(bus) == (old self).vehicle(bus)
        and @doorway(bus) == Doorway { ..doorway, ticks_left: doorway.ticks_left - 1 }
    } else {
      @doorway(bus) is none or has_just_stepped_in(self, bus)
    }
  }

  // A bus has moved by its speed, so one that's listed at a stop hasn't moved at all.
  claim every bus: Bus { moves_by_speed((old self).vehicle(bus), @vehicle(bus)) }

  // So has the other traffic.
  claim has_traffic_moved(old @road, @road, @road.vehicles.size)

  // The player's bus goes backward only by using up what's left from a press of B.
  claim backs_only_as_asked(old self, self)

  // It doesn't drive off by itself from a stop where someone was ringing as its door opened.
  claim halts_for_bell(old self, self)

  // Buses are listed in the order that they stopped.
  claim keeps_turns((old @service).stopped, @service.stopped)

  // No rider vanishes or changes their trip, and one who has been let off stays as they are.
  claim riders.only_moves_on((old @service).riders, @service.riders)

  // A rider is carried too far exactly when their bus's nose leaves their stop's bay.
  claim every ticket, rider in @service.riders {
    rider.was_carried_past
      == ((old @service).riders.get(ticket) is some(was) and is_carried_past(was, old self, self))
  }

  // Riders get on and off only through a doorway, and a bus earns just the fare of one who has
  // stepped into it to pay.
  claim use_doorways((old @service).riders, self)
  claim every bus: Bus {
    earned(@service.riders, bus) == earned((old @service).riders, bus) + fare_at_door(self, bus)
  }

  // Nobody gets on out of turn, and nobody is left standing at a free doorway.
  claim every turn in 0..@service.stopped.size {
    boards_fairly((old @service).riders, self, turn)
      and keeps_nobody_waiting((old @service).riders, self, turn)
  }

  // No bonus is taken back, and a pass is judged only as its bus leaves the bay where they boarded.
  claim every bus: Bus {
    awarded(@marshals.passes, bus) >= awarded((old @marshals).passes, bus)
  }

  claim adds_fair_passes((old @marshals).passes, self, (old self).spacing().noses)
  claim if counts_at_bay_ends(old self) {
    every pass in @marshals.passes[(old @marshals).passes.size..] {
      every ticket in pass.boarders {
        route.is_in_bay((old self).vehicle(pass.bus).nose, @service.riders[ticket].from)
      }
    }
  }

  before = @spacing()
  if @ticks % ticks_per_second == 0 { @history.push(before) }
  @ticks += 1
  @arrivals.add_arrivals(edit @service)
  @drive_vehicles()
  @work_doors()
  @judge_passes(before.noses)
}

// Gives each vehicle its move, except for a bus that has someone in its doorway.
fn Shift.drive_vehicles(edit self) {
  claim have_moved(old self, self, Bus.all.size) and backs_only_as_asked(old self, self)
  claim has_traffic_moved(old @road, @road, @road.vehicles.size)
  claim marks_carried_past(old self, self) and keeps_totals(old @service, @service)
  claim keeps_turns((old @service).stopped, @service.stopped)
  claim halts_for_bell(old self, self) and stays_halted(old self, self)

  if @clear_doorway(:player) { @drive_player() }
  for at, bus in fleet.rivals {
    invariant have_moved(old self, self, at + 1) and backs_only_as_asked(old self, self)
    invariant has_traffic_moved(old @road, @road, 0)
    invariant keeps_turns((old @service).stopped, @service.stopped)
    invariant every standing in @service.stopped {
      Int(standing.bus) <= at or (old @service).stopped.has(standing)
    }

    if not @clear_doorway(bus) { continue }
    spec middle = @service.stopped
    @drive_bus(bus, @drivers[at].controls(@road, @service))
    proof one_more_keeps_turns((old @service).stopped, middle, @service.stopped, bus)
  }

  for index in Bus.all.size..@road.vehicles.size {
    invariant has_traffic_moved(old @road, @road, index)

    @road.drive(index, traffic.controls(@road, index))
  }
}

fn Shift.work_doors(edit self) {
  proved require every bus: Bus { not has_just_stepped_in(self, bus) }

  claim have_worked_doors(old self, self)
  claim use_doorways((old @service).riders, self)
  claim every bus: Bus {
    earned(@service.riders, bus) == earned((old @service).riders, bus) + fare_at_door(self, bus)
  }

  claim every turn in 0..@service.stopped.size {
    boards_fairly((old @service).riders, self, turn)
      and keeps_nobody_waiting((old @service).riders, self, turn)
  }

  for at, bus in Bus.all {
    invariant have_worked_doors(old self, self)

    // The buses that are still to come are as they were.
    invariant every later: Bus {
      if Int(later) >= at {
        @doorway(later) == (old self).doorway(later)
          and is_full(@service.riders, later) == is_full((old @service).riders, later)
      }
    }

    invariant every earner: Bus {
      earned(@service.riders, earner)
        == earned((old @service).riders, earner) + fare_at_door(self, earner)
    }

    invariant every turn, standing in @service.stopped {
      Int(standing.bus) >= at or boards_fairly((old @service).riders, self, turn)
    }

    invariant every turn, standing in @service.stopped {
      Int(standing.bus) >= at or keeps_nobody_waiting((old @service).riders, self, turn)
    }

    @work_door(bus)
  }
}

// `noses` is where the buses were before they moved in this tick.
fn Shift.judge_passes(edit self, noses: [Spot]) {
  proved require noses.size == Bus.all.size

  // Judging changes no fare, no rider and no vehicle.
  claim identical(self, Shift { ..old self, marshals: @marshals })
  claim every bus: Bus {
    awarded(@marshals.passes, bus) >= awarded((old @marshals).passes, bus)
  }

  claim adds_fair_passes((old @marshals).passes, self, noses)
  claim every bus: Bus {
    if has_left_bay(noses[Int(bus)], @vehicle(bus).nose) {
      marshals.is_settled(@marshals.passes, @service.riders, bus)
    }
  }

  for at, bus in Bus.all {
    invariant identical(self, Shift { ..old self, marshals: @marshals })
    invariant every one: Bus {
      awarded(@marshals.passes, one) >= awarded((old @marshals).passes, one)
    }

    invariant adds_fair_passes((old @marshals).passes, self, noses)
    invariant every done: Bus {
      if Int(done) < at and has_left_bay(noses[Int(done)], @vehicle(done).nose) {
        marshals.is_settled(@marshals.passes, @service.riders, done)
      }
    }

    if route.bay_left(noses[at], @vehicle(bus).nose) is not none {
      @marshals.judge(bus, @service.riders, @spacing(), @ticks)
    }
  }
}

fn Shift.drive_player(edit self) {
  proved require @doorways[Int(Bus.player)] is none

  claim backs_only_as_asked(old self, self) and has_driven(old self, self, :player)
  claim halts_for_bell(old self, self) and stays_halted(old self, self)

  if @has_backed_in() { @pace = next_pace(@pace, :backed_in) }

  // Backing neither leaves a bay nor stands in one, so there's nothing to tell the riders.
  if @pace == :back { return @road.back(Int(Bus.player)) }

  was_door_open = @is_door_open(:player)
  @drive_bus(:player, @player_controls())

  // The bus is halted only as the door opens, so that the player can still leave early.
  if not was_door_open and @service.next_off(:player) is not none {
    @pace = next_pace(@pace, :opened_for_bell)
  }
}

// Signaling to pull out doesn't shut the door, so a bus that's halted at a stop keeps to the kerb.
fn Shift.player_controls(self) -> Controls {
  is_staying = @pace == :halt and @is_door_open(:player)
  Controls { lane: if is_staying { :kerb } else { @wanted_lane }, speed: forward_speed(@pace) }
}

fn loaded_top_speed(load: Int) -> Speed { road.top_speed - speed_lost_per_rider * load }

// Gives a tick to whoever is in the doorway, and returns whether it's now clear.
fn Shift.clear_doorway(edit self, bus: Bus) -> Bool {
  edit doorway = @doorways[Int(bus)] else return true
  doorway.ticks_left -= 1
  if doorway.ticks_left > 0 { return false }
  @doorways[Int(bus)] = none
  true
}

// Moves a bus, and tells the riders what it did.
fn Shift.drive_bus(edit self, bus: Bus, controls: Controls) {
  proved require @doorways[Int(bus)] is none and not (bus == :player and @pace == :back)

  claim has_driven(old self, self, bus)

  old_nose = @vehicle(bus).nose
  speed = min(controls.speed, loaded_top_speed(@service.load(bus)))
  @road.drive(Int(bus), Controls { ..controls, speed })

  vehicle = @road.vehicles[Int(bus)]
  if route.bay_left(old_nose, vehicle.nose) is some(stop) { @service.carry_past(bus, stop) }
  if vehicle.speed == 0 and vehicle.lane == :kerb and route.bay_at(vehicle.nose) is some(stop) {
    @service.pull_in(bus, stop)
  } else {
    @service.pull_out(bus)
  }
}

// Starts the next rider through a free doorway. Everyone gets off before anyone gets on.
fn Shift.work_door(edit self, bus: Bus) {
  claim have_worked_doors(old self, self)
  claim every other: Bus {
    other == bus
      or (@doorway(other) == (old self).doorway(other)
        and is_full(@service.riders, other) == is_full((old @service).riders, other))
  }

  claim every standing in @service.stopped {
    standing.bus == bus
      or has_rider_for(@service.riders, standing) == has_rider_for((old @service).riders, standing)
  }

  claim every stop: Stop {
    has_queue((old @service).riders, stop) or not has_queue(@service.riders, stop)
  }

  claim every turn, standing in @service.stopped {
    if standing.bus == bus and (old self).doorway(bus) is none {
      boards_fairly(@service.riders, self, turn)
    }
  }

  claim every turn, standing in @service.stopped {
    if standing.bus == bus { keeps_nobody_waiting(@service.riders, self, turn) }
  }

  if @doorway(bus) is not none { return }
  if @service.let_off(bus) is some(ticket) {
    rider = @service.riders[ticket]
    if rider.has_paid(bus) { return @occupy_doorway(bus, ticket, :paying) }
    @arrivals.walk_back(rider, bus)
    @occupy_doorway(bus, ticket, :storming_off)
  } else if @service.board(bus) is some(ticket) {
    @occupy_doorway(
      bus,
      ticket,
      if @service.riders[ticket].grudge == bus { :scolding } else { :boarding },
    )
  }
}

fn Shift.occupy_doorway(edit self, bus: Bus, ticket: Size, errand: Errand) {
  proved require ticket < @service.riders.size
    and is_doing(@service.riders[ticket], errand, bus, @road.vehicles[Int(bus)])

  @doorways[Int(bus)] = Doorway { ticket, errand, ticks_left: errand.ticks }
}

// Riders ring while theirs is the coming stop, and from when they've been carried too far.
pub fn Shift.ringing(self, bus: Bus) -> List<Rider> {
  stop = route.coming_stop(@vehicle(bus).nose)
  @service.riders.filter(rider => rider.place == :aboard(bus) and rider.wants_off_at(stop))
}
