// A plain model of the riders and the marshals, written from SPEC.md, README.md and NOTES.md. It's
// told only where the vehicles are, which new riders turn up and what pace the keys have set. It
// works out everything else that must happen, and when, with none of the game's rules or numbers.
import ./fleet { Bus }
import ./marshals { Verdict }
import ./riders { Rider }
import ./road { Vehicle }
import ./route { Stop }
import ./shift { Errand, Shift }

const tick_ms = 50
const walk_back_ms = 40_000
const seats = 14

table duration_ms(errand: Errand) -> Int {
  :boarding     => 1200
  :scolding     => 2500
  :paying       => 400
  :storming_off => 2000
}

pub data Door { ticket: Int, errand: Errand, until_ms: Int }

data Walker { name: Text, stop: Stop, grudge: Bus, due_ms: Int }

// What a marshal made of a pass with boarders.
pub data Judgment { bus: Bus, at_ms: Int, verdict: Verdict, amount: Int }

// `stopped` is in the order that the buses stopped. `errands` lists all that there have been.
// `boarders` has the tickets of those who got on each bus in the bay that it's in.
pub data Model {
  now_ms: Int = 0,
  riders: List<Rider>,
  stopped: List<(Bus, Stop)>,
  vehicles: List<Vehicle>,
  doors: Map<Bus, Door> = Map(),
  walkers: List<Walker> = [],
  fares: Map<Bus, Int> = Map(),
  errands: List<(Bus, Errand)> = [],
  boarders: Map<Bus, List<Size>> = Map(),
  judgments: List<Judgment> = [],
}

pub fn fare(rider: Rider) -> Int { 20 + 10 * stops_between(rider.from, rider.to) }

fn stops_between(from: Stop, to: Stop) -> Int { (Int(to) - Int(from) + 8) % 8 }

fn bay_of(vehicle: Vehicle) -> Stop? {
  if vehicle.nose % 16_000 < 3400 { Stop.all[vehicle.nose / 16_000] } else { none }
}

// Starts from a shift that hasn't had a tick yet.
pub fn Model.new(shift: Shift) -> Model {
  stopped = Bus.all.filter_map(bus => (bus, try bay_of(shift.vehicle(bus))))
  Model { riders: shift.service.riders, stopped, vehicles: shift.road.vehicles }
}

pub fn Model.load(self, bus: Bus) -> Int { @riders.count(rider => rider.place == :aboard(bus)) }

pub fn Model.takings(self, bus: Bus) -> Int { @fares.get(bus) else 0 }

pub fn Model.bonus(self, bus: Bus) -> Int {
  @judgments.filter(judgment => judgment.bus == bus).sum(judgment => judgment.amount)
}

pub fn Model.total(self, bus: Bus) -> Int { @takings(bus) + @bonus(bus) }

// How far it is to each of the other matatus, going forward if `way` is 1 and back if it's -1.
pub fn Model.gaps(self, bus: Bus, way: Int) -> List<(Bus, Int)> {
  Bus.all.filter(other => other != bus).map(other => {
    (other, (way * (@vehicles[Int(other)].nose - @vehicles[Int(bus)].nose)).floor_mod(128_000))
  })
}

pub fn Model.judged_now(self, bus: Bus) -> Judgment? {
  tickets = try @boarders.get(bus)
  unpaid = Judgment { bus, at_ms: @now_ms, verdict: :paid, amount: 0 }
  for ticket in tickets {
    if @riders[ticket].grudge == bus { return Judgment { ..unpaid, verdict: :complaint(ticket) } }
  }

  // The sort is stable, so on a tie a bus that's ahead comes first.
  (nearest, gap) = (@gaps(bus, 1) + @gaps(bus, -1)).sorted_by(other => other.1)[0]
  if gap < 16_000 { return Judgment { ..unpaid, verdict: :too_close(nearest) } }
  Judgment { ..unpaid, amount: 20 * tickets.size }
}

pub fn Model.queue(self, stop: Stop) -> List<Rider> {
  @riders.filter(rider => rider.from == stop and rider.place == :waiting)
}

// A stop is the next one from the end of the bay before it to the end of its own.
pub fn Model.next_stop(self, bus: Bus) -> Stop {
  Stop.all[(@vehicles[Int(bus)].nose + 16_000 - 3400) / 16_000 % 8]
}

pub fn Model.ringing(self, bus: Bus) -> List<Rider> {
  @riders.filter(rider => {
    rider.place == :aboard(bus) and (rider.was_carried_past or rider.to == @next_stop(bus))
  })
}

fn Model.is_stopped(self, bus: Bus) -> Bool { @stopped.any(standing => standing.0 == bus) }

// Gives the shift and the model a tick each, and expects them to agree.
pub fn Model.tick(edit self, edit shift: Shift) {
  (pace, was_stopped) = (shift.pace, @is_stopped(:player))
  shift.tick()
  @now_ms += tick_ms
  @add_riders(shift.service.riders[@riders.size..])
  for bus in Bus.all { @move_bus(bus, shift.vehicle(bus)) }
  were = replace(edit @vehicles, shift.road.vehicles)
  for at, bus in Bus.all {
    if bay_of(were[at]) is some(stop) and bay_of(@vehicles[at]) != stop { @end_pass(bus) }
  }

  has_opened = @is_stopped(:player) and not was_stopped
  must_halt = has_opened and (pace == :back or not @ringing(:player).is_empty())
  expect shift.pace == if must_halt { :halt } else { pace }

  // The order matters only in a tick when the first bus at a stop fills up or frees a seat.
  for bus in Bus.all { @work_door(bus) }
  @expect_same(shift)
}

fn Model.add_riders(edit self, newcomers: [Rider]) {
  for rider in newcomers {
    expect 1 <= stops_between(rider.from, rider.to) <= 3
    @riders.push(Rider { ..rider, place: :waiting, was_carried_past: false })
  }

  returned = newcomers.filter_map(rider => {
    Walker { name: rider.name, stop: rider.from, grudge: try rider.grudge, due_ms: @now_ms }
  })

  expect returned == @walkers.filter(walker => walker.due_ms == @now_ms)
}

fn Model.move_bus(edit self, bus: Bus, now: Vehicle) {
  was = @vehicles[Int(bus)]
  expect now.speed <= 111 - 2 * @load(bus)
  if @doors.get(bus)?.until_ms == @now_ms { _ = @doors.swap_remove(bus) }
  if @doors.has(bus) { expect now == was }

  if now.nose != was.nose or now.lane != was.lane { @stopped.retain(standing => standing.0 != bus) }
  if now.nose == was.nose and now.lane == :kerb and bay_of(now) is some(stop) {
    @stopped.push_unique((bus, stop))
  }

  if bay_of(was) is some(stop) and bay_of(now) != stop {
    for edit rider in @riders {
      if rider.place == :aboard(bus) and rider.to == stop { rider.was_carried_past = true }
    }
  }
}

fn Model.end_pass(edit self, bus: Bus) {
  if @judged_now(bus) is some(judgment) { @judgments.push(judgment) }
  _ = @boarders.swap_remove(bus)
}

fn Model.work_door(edit self, bus: Bus) {
  if @doors.has(bus) { return }
  stop = @stopped.first_where(standing => standing.0 == bus)?.1 else return
  leaving = @riders.find_where(rider => {
    rider.place == :aboard(bus) and (rider.to == stop or rider.was_carried_past)
  })

  if leaving is some(ticket) { return @let_off(ticket, bus, stop) }

  if @stopped.first_where(standing => standing.1 == stop and @load(standing.0) < seats)?.0 != bus {
    return
  }

  ticket = @riders.find_where(rider => rider.from == stop and rider.place == :waiting) else return
  @riders[ticket].place = :aboard(bus)
  @boarders.get_or_insert(bus, []).push(ticket)
  @start(bus, ticket, if @riders[ticket].grudge == bus { :scolding } else { :boarding })
}

fn Model.let_off(edit self, ticket: Int, bus: Bus, stop: Stop) {
  @riders[ticket].place = :let_off(bus, stop)
  rider = @riders[ticket]
  if rider.to == stop {
    @fares.get_or_insert(bus, 0) += fare(rider)
    return @start(bus, ticket, :paying)
  }

  due_ms = @now_ms + walk_back_ms
  @walkers.push(Walker { name: rider.name, stop: rider.to, grudge: bus, due_ms })
  @start(bus, ticket, :storming_off)
}

fn Model.start(edit self, bus: Bus, ticket: Int, errand: Errand) {
  @doors[bus] = Door { ticket, errand, until_ms: @now_ms + duration_ms(errand) }
  @errands.push((bus, errand))
}

fn as_judgment(pass: marshals.Pass) -> Judgment {
  Judgment {
    bus: pass.bus,
    at_ms: pass.tick * tick_ms,
    verdict: pass.verdict,
    amount: pass.bonus(),
  }
}

fn Model.expect_same(self, shift: Shift) {
  expect shift.service.stopped.map(standing => (standing.bus, standing.stop)) == @stopped
  for bus in Bus.all {
    door = shift.doorway(bus).map(doorway => {
      until_ms = @now_ms + doorway.ticks_left * tick_ms
      Door { ticket: doorway.ticket, errand: doorway.errand, until_ms }
    })

    expect door == @doors.get(bus)
    expect shift.service.takings(bus) == @takings(bus)
    expect shift.total(bus) == @total(bus)
    expect shift.open_pass(bus).map(pass => as_judgment(pass)) == @judged_now(bus)
  }

  expect shift.marshals.passes.map(pass => as_judgment(pass)) == @judgments
  expect shift.service.riders == @riders
  expect shift.ringing(:player) == @ringing(:player)
  expect shift.is_over() == (@now_ms == 300_000)
}
