// What the conductor calls out, which is the most pressing thing that the player should know.
import ./fleet { Bus }
import ./marshals
import ./route { Stop, meter }
import ./shift { Shift }

pub type Mood = calm | good | urgent | angry

pub data Call { mood: Mood, text: Text }

// With less than this to the bus in front, there's little left to pick up.
const close_gap = 130 * meter

pub fn call(shift: Shift) -> Call {
  if shift.service.standing_at(:player) is some(stop) {
    at_stop(shift, stop)
  } else {
    on_the_road(shift)
  }
}

fn say(mood: Mood, text: Str) -> Call { Call { mood, text } }

// A full bus takes nobody, so it doesn't count.
fn rival_just_ahead(shift: Shift) -> Bus? {
  ahead = shift.spacing().ahead_of(:player)
  if ahead.distance < close_gap and shift.service.has_room(ahead.bus) { ahead.bus } else { none }
}

// The bus in front, if nothing but the gap to it is costing the bonus.
fn rival_to_wait_for(shift: Shift) -> Bus? {
  :too_close(rival) = (try shift.open_pass(:player)).verdict else return none
  if marshals.is_too_close(shift.spacing().behind(:player)) { none } else { rival }
}

fn at_stop(shift: Shift, stop: Stop) -> Call {
  if shift.doorway(:player) is some(doorway) {
    rider = shift.service.riders[doorway.ticket]
    return match doorway.errand {
      :boarding => say(:calm, "Ingia! {rider.name} gets on for {rider.to.title}.")
      :scolding =>
        say(:angry, "{rider.name}: \"You again! This time you stop at {rider.to.title}.\"")
      :paying => say(:good, "Asante! {rider.name} pays {rider.fare()} bob.")
      :storming_off =>
        say(:angry, "{rider.name}: \"I said {rider.to.title}! You get nothing from me.\"")
    }
  }

  has_room = shift.service.has_room(:player)
  if has_room and shift.service.has_riders_left_for(:player, stop) {
    return say(:good, "Ngoja! There are riders here for us. Keep the door open.")
  }

  if rival_to_wait_for(shift) is some(rival) {
    return say(
      :urgent,
      "Pole pole! Let {rival.title} get away, and wait for the marshal to pay us.",
    )
  }

  if not has_room { return say(:good, "Imejaa! We're full. Press → to go.") }
  has_queue = shift.service.queue_size(stop) > 0
  if has_queue and shift.service.first_with_room(stop) is some(first) and first != :player {
    return say(:urgent, "{first.title} stopped first, and gets the queue. Overtake, or let it go?")
  }

  if rival_just_ahead(shift) is some(rival) {
    return say(:calm, "{rival.title} is just ahead. Wait here, and let the queues grow?")
  }

  say(:calm, "Nobody's waiting. Twende! Press → to go.")
}

fn on_the_road(shift: Shift) -> Call {
  bus = shift.vehicle(:player)
  stop = route.coming_stop(bus.nose)
  ringing = shift.ringing(:player)
  if shift.is_kept_from_backing() {
    return say(:urgent, "Ngoja! Something's behind us. Wait, or press → to go on.")
  }

  if shift.pace == :back { return say(:urgent, "Rudi, rudi!") }
  if shift.is_halted() {
    advice = if route.bay_at(bus.nose) is not none {
      "Press ↑ to reach the kerb."
    } else if shift.can_back_up() {
      "Press B to back up."
    } else {
      "Press → to go on."
    }

    return say(:urgent, "The door only opens in a yellow bay. {advice}")
  }

  if ringing.first_where(rider => rider.was_carried_past) is some(rider) {
    return say(:angry, "{rider.name} bangs on the roof: \"You've passed {rider.to.title}!\"")
  }

  how_to_stop = if bus.lane == :outer { "Get to the kerb ↑" } else { "Brake when ◆ is in the bay." }
  if ringing.first() is some(rider) {
    return say(:urgent, "Shukisha! {rider.name} rings for {stop.title}. {how_to_stop}")
  }

  if not shift.service.has_room(:player) {
    return say(:calm, "We're full, and nobody's ringing. Drive on.")
  }

  if rival_just_ahead(shift) is some(rival) {
    return say(:urgent, "{rival.title} is taking our riders! Overtake, or hang back.")
  }

  if shift.service.queue_size(stop) == 0 { return say(:calm, "Nobody at {stop.title} so far.") }
  say(:good, "Beba, beba! Riders at {stop.title}. {how_to_stop}")
}
