// The marshals, who pay matatus for staying apart. This module only reads the riders, so a bonus
// can't change a fare or who boards. It's told when a bus leaves a bay.
import ./bunching { Neighbor, Spacing, lead }
import ./fleet { Bus }
import ./riders { Rider }
import ./route { Spot, meter }

pub const least_gap = 160 * meter

// In shillings.
pub const bonus_per_rider = 20

// A complaint has the ticket of the rider who made it.
pub type Verdict = paid | complaint(Size) | too_close(Bus)

// One trip through a bay. `boarders` has the tickets of those who got on, in that order, and `tick`
// is when it was judged.
pub data Pass { bus: Bus, tick: Size, boarders: List<Size>, verdict: Verdict }

pub fn Pass.bonus(self) -> Int {
  if @verdict == :paid { bonus_per_rider * @boarders.size } else { 0 }
}

// `passes` is in the order that they were judged, and leaves out those with no boarders.
pub type Marshals { pub readonly passes: List<Pass> = [] }
  // No boarding is counted twice, in one pass or in two.
  claim every pass in @passes { not pass.boarders.is_empty() and is_rising(pass.boarders) }
  claim every late in 0..@passes.size {
    every ticket in @passes[late].boarders {
      every early in 0..late { not @passes[early].boarders.has(ticket) }
    }
  }

pub fn Marshals.new() -> Marshals { Marshals {} }

pub fn Marshals.bonus(self, bus: Bus) -> Int {
  claim result == awarded(@passes, bus)

  @passes.sum(pass => if pass.bus == bus { pass.bonus() } else { 0 })
}

pub fn is_too_close(neighbor: Neighbor) -> Bool { neighbor.distance < least_gap }

// The bus's unfinished pass as it would be judged now, or none if nobody has boarded on it.
pub fn Marshals.preview(self, bus: Bus, riders: [Rider], spacing: Spacing, tick: Size) -> Pass? {
  claim match result {
    some(pass) =>
      pass.bus == bus and pass.tick == tick and is_fair(pass, @passes, riders, spacing.noses)
    none => is_settled(@passes, riders, bus)
  }

  boarders = @boarders(bus, riders)
  if boarders.is_empty() { return none }
  verdict: Verdict = match boarders.first_where(ticket => riders[ticket].grudge == bus) {
    some(ticket) => :complaint(ticket)
    none => judge_gaps(bus, spacing)
  }

  Pass { bus, tick, boarders, verdict }
}

// Finishes the pass of a bus that has just left a bay.
pub fn Marshals.judge(edit self, bus: Bus, riders: [Rider], spacing: Spacing, tick: Size) {
  claim is_settled(@passes, riders, bus)
  claim @passes == old @passes
    or (@passes.last() is some(pass)
      and @passes == old @passes + [pass]
      and pass.bus == bus
      and pass.tick == tick
      and is_fair(pass, old @passes, riders, spacing.noses))

  if @preview(bus, riders, spacing, tick) is some(pass) { @passes.push(pass) }
}

// Nobody gets off during the pass when they got on, so its boarders are just the riders aboard
// whom no marshal has counted yet.
fn Marshals.boarders(self, bus: Bus, riders: [Rider]) -> List<Size> {
  claim lists_boarders(result, @passes, riders, bus)

  var tickets = List<Size>()
  for ticket, rider in riders {
    if rider.place == :aboard(bus) and not @has_counted(ticket) { tickets.push(ticket) }
  }

  tickets
}

fn Marshals.has_counted(self, ticket: Size) -> Bool {
  @passes.any(pass => pass.boarders.has(ticket))
}

fn judge_gaps(bus: Bus, spacing: Spacing) -> Verdict {
  claim (result == :paid) == is_well_spaced(spacing.noses, bus)

  (ahead, behind) = (spacing.ahead_of(bus), spacing.behind(bus))
  nearer = if behind.distance < ahead.distance { behind } else { ahead }
  if is_too_close(nearer) { :too_close(nearer.bus) } else { :paid }
}

// The terms that the claims are written in. They have their own numbers, to check the constants
// above.

// KSh 20 for each boarder on each of this bus's paid passes.
pub spec fn awarded(passes: [Pass], bus: Bus) -> Int {
  passes.sum(pass => if pass.bus == bus and pass.verdict == :paid {
    20 * pass.boarders.size
  } else {
    0
  })
}

pub spec fn is_counted(passes: [Pass], ticket: Int) -> Bool {
  any pass in passes {
    any boarder in pass.boarders { boarder == ticket }
  }
}

// Everyone aboard this bus has been counted.
pub spec fn is_settled(passes: [Pass], riders: [Rider], bus: Bus) -> Bool {
  every ticket, rider in riders { rider.place != :aboard(bus) or is_counted(passes, ticket) }
}

// The pass has just the riders aboard its bus who weren't counted earlier. It's paid exactly when
// the bus is well spaced, and none of them has a grudge against it.
pub spec fn is_fair(pass: Pass, earlier: [Pass], riders: [Rider], noses: [Spot]) -> Bool {
  not pass.boarders.is_empty()
    and lists_boarders(pass.boarders, earlier, riders, pass.bus)
    and (pass.verdict == :paid)
      == (is_well_spaced(noses, pass.bus)
        and every ticket in pass.boarders { riders[ticket].grudge != pass.bus })
}

spec fn lists_boarders(tickets: [Size], earlier: [Pass], riders: [Rider], bus: Bus) -> Bool {
  is_rising(tickets)
    and every ticket in tickets {
      ticket < riders.size
        and riders[ticket].place == :aboard(bus)
        and not is_counted(earlier, ticket)
    }
    and every ticket, rider in riders {
      rider.place != :aboard(bus) or is_counted(earlier, ticket) or tickets.has(ticket)
    }
}

spec fn is_rising(tickets: [Size]) -> Bool {
  every late in 0..tickets.size {
    every early in 0..late { tickets[early] < tickets[late] }
  }
}

spec fn is_well_spaced(noses: [Spot], bus: Bus) -> Bool {
  every other: Bus {
    other == bus or min(lead(noses, other, bus), lead(noses, bus, other)) >= 160 * meter
  }
}
