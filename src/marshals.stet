// The marshals, who pay matatus for staying apart. This module only reads the riders, so a bonus
// can't change a fare or who boards. It's told when a bus leaves a bay.
import ./bunching { Neighbor, Spacing }
import ./fleet { Bus }
import ./riders { Rider }
import ./route { meter }

pub const least_gap = 160 * meter

// In shillings.
pub const bonus_per_rider = 20

// A complaint has the ticket of the rider who made it.
pub type Verdict = paid | complaint(Size) | too_close(Bus)

// One trip through a bay. `boarders` has the tickets of those who got on, in that order, and `tick`
// is when it was judged.
pub data Pass { bus: Bus, tick: Size, boarders: List<Size>, verdict: Verdict }

pub fn Pass.bonus(self) -> Int {
  if @verdict == :paid { bonus_per_rider * @boarders.size } else { 0 }
}

// `passes` is in the order that they were judged, and leaves out those with no boarders.
pub type Marshals { pub readonly passes: List<Pass> = [] }

pub fn Marshals.new() -> Marshals { Marshals {} }

pub fn Marshals.bonus(self, bus: Bus) -> Int {
  @passes.sum(pass => if pass.bus == bus { pass.bonus() } else { 0 })
}

pub fn is_too_close(neighbor: Neighbor) -> Bool { neighbor.distance < least_gap }

// The bus's unfinished pass as it would be judged now, or none if nobody has boarded on it.
pub fn Marshals.preview(self, bus: Bus, riders: [Rider], spacing: Spacing, tick: Size) -> Pass? {
  boarders = @boarders(bus, riders)
  if boarders.is_empty() { return none }
  verdict: Verdict = match boarders.first_where(ticket => riders[ticket].grudge == bus) {
    some(ticket) => :complaint(ticket)
    none => judge_gaps(bus, spacing)
  }

  Pass { bus, tick, boarders, verdict }
}

// Finishes the pass of a bus that has just left a bay.
pub fn Marshals.judge(edit self, bus: Bus, riders: [Rider], spacing: Spacing, tick: Size) {
  if @preview(bus, riders, spacing, tick) is some(pass) { @passes.push(pass) }
}

// Nobody gets off in the bay where they got on, so a pass's boarders are just the riders aboard
// whom no marshal has counted yet.
fn Marshals.boarders(self, bus: Bus, riders: [Rider]) -> List<Size> {
  var tickets = List<Size>()
  for ticket, rider in riders {
    if rider.place == :aboard(bus) and not @has_counted(ticket) { tickets.push(ticket) }
  }

  tickets
}

fn Marshals.has_counted(self, ticket: Size) -> Bool {
  @passes.any(pass => pass.boarders.has(ticket))
}

fn judge_gaps(bus: Bus, spacing: Spacing) -> Verdict {
  (ahead, behind) = (spacing.ahead_of(bus), spacing.behind(bus))
  nearer = if behind.distance < ahead.distance { behind } else { ahead }
  if is_too_close(nearer) { :too_close(nearer.bus) } else { :paid }
}
