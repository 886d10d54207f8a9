// Every rider of a shift, and the rules for who gets on and off. This module knows nothing about
// driving or time. It's told which buses are standing at which stops.
import ./fleet { Bus, seats }
import ./route { Stop }

pub type Place = waiting | aboard(Bus) | let_off(Bus, Stop)

pub data Rider {
  name: Text,
  from: Stop,
  to: Stop,
  place: Place = :waiting,
  was_carried_past: Bool = false,
  // The bus that they stormed off on their last trip.
  grudge: Bus? = none,
}

// A bus that's standing at a stop, with its door open.
pub data StoppedBus { bus: Bus, stop: Stop }

// `riders` is in the order that they arrived, and a rider's ticket is their position in it.
// `stopped` is in the order that the buses stopped.
pub type Service {
  pub readonly riders: List<Rider> = [],
  pub readonly stopped: List<StoppedBus> = [],
}
  // No bus carries more riders than it has seats.
  claim every bus: Bus { @riders.count(rider => rider.place == :aboard(bus)) <= seats }

  // Nobody is left waiting at a stop while someone who came later has boarded there.
  claim every early in 0..@riders.size {
    every late in early..@riders.size {
      if @riders[early].from == @riders[late].from and @riders[early].place == :waiting {
        @riders[late].place == :waiting
      }
    }
  }

  // Nobody is put off at the wrong stop unless they were carried past their own.
  claim every rider in @riders {
    if rider.place is :let_off(_, stop) { stop == rider.to or rider.was_carried_past }
  }

  // Nobody boards a bus only to get straight off it.
  claim every rider in @riders {
    rider.from != rider.to and not (rider.place == :waiting and rider.was_carried_past)
  }

  // No rider vanishes or changes their trip, and one who has been let off stays as they are. So a
  // fare can't be earned twice, or taken back.
  claim every method { only_moves_on((old self).riders, @riders) }

  // Only letting a rider off earns anything.
  claim every method except [let_off] {
    every bus: Bus { earned(@riders, bus) == earned((old self).riders, bus) }
  }

  // A bus fills up or frees a seat only at its door.
  claim every method except [board, let_off] { keeps_totals(old self, self) }

  // Riders get on only through `board`, and buses take their turns only by pulling in and out.
  claim every method except [board] {
    every ticket, was in (old self).riders { was.place != :waiting or @riders[ticket] == was }
  }

  claim every method except [pull_in, pull_out] { @stopped == (old self).stopped }

  // Only driving past a stop carries anyone too far.
  claim every method except [carry_past] {
    every ticket, was in (old self).riders {
      @riders[ticket].was_carried_past == was.was_carried_past
    }
  }

  // A bus stands at one stop at most.
  claim every i in 0..@stopped.size {
    every j in 0..i { @stopped[i].bus != @stopped[j].bus }
  }

pub fn Service.new() -> Service { Service {} }

pub fn Service.load(self, bus: Bus) -> Int { @riders.count(rider => rider.place == :aboard(bus)) }

pub fn Service.has_room(self, bus: Bus) -> Bool { @load(bus) < seats }

pub fn Rider.is_waiting_at(self, stop: Stop) -> Bool { @place == :waiting and @from == stop }

// A rider who has been carried too far gets off wherever they can.
pub fn Rider.wants_off_at(self, stop: Stop) -> Bool { @to == stop or @was_carried_past }

pub fn Rider.fare(self) -> Int { route.fare(@from, @to) }

pub fn Rider.has_paid(self, bus: Bus) -> Bool { @place == :let_off(bus, @to) }

// The takings aren't stored, so they can't disagree with what happened to the riders.
pub fn Service.takings(self, bus: Bus) -> Int {
  claim result == earned(@riders, bus)

  @riders.sum(rider => if rider.has_paid(bus) { rider.fare() } else { 0 })
}

pub fn Service.carried_too_far(self, bus: Bus) -> List<Rider> {
  @riders.filter(rider => {
    rider.was_carried_past and rider.place is :aboard(own) | :let_off(own, _) and own == bus
  })
}

pub fn Service.queue_size(self, stop: Stop) -> Int {
  @riders.count(rider => rider.is_waiting_at(stop))
}

pub fn Service.standing_at(self, bus: Bus) -> Stop? {
  @stopped.first_where(standing => standing.bus == bus)?.stop
}

// The bus that riders at this stop are boarding.
pub fn Service.first_with_room(self, stop: Stop) -> Bus? {
  @stopped.first_where(standing => standing.stop == stop and @has_room(standing.bus))?.bus
}

// Whether anyone who is waiting at this stop will be left for this bus, once the buses that stopped
// there before it have let their riders off and filled their seats.
pub fn Service.has_riders_left_for(self, bus: Bus, stop: Stop) -> Bool {
  var left = @queue_size(stop)
  for standing in @stopped {
    if standing.stop != stop { continue }
    if standing.bus == bus { break }
    staying =
      @riders.count(rider => rider.place == :aboard(standing.bus) and not rider.wants_off_at(stop))
    left -= seats - staying
  }

  left > 0
}

pub fn Service.arrive(edit self, name: Str, from: Stop, to: Stop, grudge: Bus? = none) {
  require from != to

  claim @riders == old @riders + [Rider { name, from, to, grudge }]

  @riders.push(Rider { name, from, to, grudge })
}

// The bus takes its turn behind any that have stopped there already. One that's still standing
// keeps its turn.
pub fn Service.pull_in(edit self, bus: Bus, stop: Stop) {
  claim @stopped
    == if (old @stopped).any(standing => standing.bus == bus) {
      old @stopped
    } else {
      old @stopped + [StoppedBus { bus, stop }]
    }

  if @standing_at(bus) is none { @stopped.push(StoppedBus { bus, stop }) }
}

pub fn Service.pull_out(edit self, bus: Bus) {
  claim @stopped == (old @stopped).filter(standing => standing.bus != bus)

  @stopped.retain(standing => standing.bus != bus)
}

// The ticket of the rider who would board this bus next.
fn Service.next_on(self, bus: Bus) -> Size? {
  stop = try @standing_at(bus)
  if @first_with_room(stop) != bus { return none }
  @riders.find_where(rider => rider.is_waiting_at(stop))
}

// Boards one rider, if it's this bus's turn, and returns their ticket.
pub fn Service.board(edit self, bus: Bus) -> Size? {
  // Someone boards exactly when this is the first stopped bus with room where they're waiting.
  claim (result is not none) == any rider in old @riders {
    rider.place == :waiting and is_first_with_room(old self, bus, rider.from)
  }

  claim if result is some(ticket) {
    (old @riders)[ticket].place == :waiting
      and is_first_with_room(old self, bus, (old @riders)[ticket].from)
      and @riders[ticket] == Rider { ..(old @riders)[ticket], place: :aboard(bus) }
  }

  claim changes_only(old self, self, result)

  ticket = try @next_on(bus)
  @riders[ticket].place = :aboard(bus)
  ticket
}

// The ticket of the rider who would get off this bus next.
pub fn Service.next_off(self, bus: Bus) -> Size? {
  stop = try @standing_at(bus)
  @riders.find_where(rider => rider.place == :aboard(bus) and rider.wants_off_at(stop))
}

// Lets one rider off, if the bus is standing where one wants to leave, and returns their ticket.
pub fn Service.let_off(edit self, bus: Bus) -> Size? {
  claim (result is not none) == any standing in @stopped {
    standing.bus == bus and any rider in old @riders {
      rider.place == :aboard(bus) and (rider.to == standing.stop or rider.was_carried_past)
    }
  }

  claim if result is some(ticket) {
    (old @riders)[ticket].place == :aboard(bus) and any standing in @stopped {
      standing.bus == bus
        and @riders[ticket]
          == Rider { ..(old @riders)[ticket], place: :let_off(bus, standing.stop) }
    }
  }

  // This bus earns the rider's fare if it's standing at the stop they asked for. Nothing else is
  // earned.
  claim every earner: Bus {
    earned(@riders, earner)
      == earned(old @riders, earner) + match result {
        some(ticket) if earner == bus => fare_due(@riders[ticket], bus, @stopped)
        else => 0
      }
  }

  claim changes_only(old self, self, result)

  stop = try @standing_at(bus)
  ticket = try @next_off(bus)
  @riders[ticket].place = :let_off(bus, stop)
  ticket
}

// Records that the bus has driven out of the far end of a stop's bay.
pub fn Service.carry_past(edit self, bus: Bus, stop: Stop) {
  claim every ticket, was in old @riders {
    @riders[ticket].place == was.place
      and @riders[ticket].was_carried_past
        == (was.was_carried_past or (was.place == :aboard(bus) and was.to == stop))
  }

  for edit rider in @riders {
    if rider.place == :aboard(bus) and rider.to == stop { rider.was_carried_past = true }
  }
}

// One fare for each rider whom this bus let off at the stop they asked for.
pub spec fn earned(riders: [Rider], bus: Bus) -> Int {
  riders.sum(rider => {
    if rider.place == :let_off(bus, rider.to) { route.fare(rider.from, rider.to) } else { 0 }
  })
}

spec fn fare_due(rider: Rider, bus: Bus, stopped: [StoppedBus]) -> Int {
  if stopped.has(StoppedBus { bus, stop: rider.to }) { route.fare(rider.from, rider.to) } else { 0 }
}

pub spec fn only_moves_on(before: [Rider], after: [Rider]) -> Bool {
  before.size <= after.size and every ticket, was in before {
    after[ticket].from == was.from and after[ticket].to == was.to and match was.place {
      :waiting => after[ticket].place is :waiting | :aboard(_)
      :aboard(bus) => match after[ticket].place {
        :waiting => false
        :aboard(same) | :let_off(same, _) => same == bus
      }
      :let_off(_, _) => after[ticket] == was
    }
  }
}

// The bus is standing at the stop with a free seat, and every bus that stopped there before it is
// full.
spec fn is_first_with_room(service: Service, bus: Bus, stop: Stop) -> Bool {
  any turn in 0..service.stopped.size {
    service.stopped[turn] == StoppedBus { bus, stop }
      and not is_full(service.riders, bus)
      and every earlier in service.stopped[..turn] {
        earlier.stop != stop or is_full(service.riders, earlier.bus)
      }
  }
}

pub spec fn is_full(riders: [Rider], bus: Bus) -> Bool {
  riders.count(rider => rider.place == :aboard(bus)) >= seats
}

// No bus has earned anything, filled up or stopped being full.
pub spec fn keeps_totals(before: Service, after: Service) -> Bool {
  every bus: Bus {
    earned(after.riders, bus) == earned(before.riders, bus)
      and is_full(after.riders, bus) == is_full(before.riders, bus)
  }
}

// Nothing has changed but the rider with this ticket.
spec fn changes_only(was: Service, now: Service, ticket: Size?) -> Bool {
  now.stopped == was.stopped
    and now.riders.size == was.riders.size
    and every other in 0..was.riders.size {
      ticket == some(other) or now.riders[other] == was.riders[other]
    }
}
