// The bar above the map, and the instruments below the street.
import extra/tui { Frame, Style }
import ./bunching { Neighbor }
import ./conductor { Mood }
import ./fleet { Bus, seats }
import ./marshals { Pass }
import ./pace { Pace }
import ./paint { black, bold, dark_gray, gray, green, ink, red, white, yellow }
import ./road
import ./route { meter }
import ./shift { Shift }

pub const height = 5

const top_bar: u8 = 235
const verdict_ticks = 3 * road.ticks_per_second

pub fn draw_header(edit frame: Frame, day: Shift) {
  paint.fill_row(edit frame, 0, top_bar)
  seconds = (shift.shift_ticks - day.ticks).ceil_div(road.ticks_per_second)
  clock = "{seconds / 60}:{(seconds % 60).zero_pad(2)} left"
  frame.put(1, 0, clock, bold(if seconds <= 30 { red } else { white }, top_bar))
  total = " KSh {day.total(:player).with_commas()} "
  frame.put(13, 0, total, bold(black, paint.livery(:player).body))
  for at, bus in fleet.rivals {
    column = frame.columns - 15 * (fleet.rivals.size - at)
    frame.put(
      column,
      0,
      "{bus.title} {day.total(bus).with_commas()}",
      ink(paint.livery(bus).body, top_bar),
    )
  }
}

pub fn draw(edit frame: Frame, day: Shift) {
  for row in 0..height { paint.fill_row(edit frame, row, black) }
  draw_gaps(edit frame, day)
  draw_cabin(edit frame, day)
  draw_next_stop(edit frame, day)
  call = conductor.call(day)
  frame.put(1, 2, call.text, style_for(call.mood))
  draw_bonus(edit frame, day)
  paint.draw_keys(edit frame, 4, [
    ("→", "faster"),
    ("←", "slower"),
    ("Space", "brake"),
    ("B", "back up"),
    ("↑↓", "lane"),
    ("P", "pause"),
  ])
}

table style_for(mood: Mood) -> Style {
  :calm   => ink(white)
  :good   => bold(green)
  :urgent => bold(yellow)
  :angry  => bold(red)
}

fn draw_gaps(edit frame: Frame, day: Shift) {
  (behind, ahead) = (day.spacing().behind(:player), day.spacing().ahead_of(:player))
  frame.put(1, 0, "◀ {gap_text(behind)} behind", gap_style(behind))
  text = "{gap_text(ahead)} ahead ▶"
  frame.put(frame.columns - 1 - text.char_count(), 0, text, gap_style(ahead))

  speed = day.vehicle(:player).speed.abs()
  km_per_hour = (speed * road.ticks_per_second * 3600 + 50_000) / 100_000
  frame.put(frame.columns / 2 - 14, 0, "{km_per_hour}".pad_start(2) + " km/h", bold(white))
  paces: List<Pace> = [if day.pace == :back { :back } else { :halt }, :slow, :fast]
  for at, pace in paces {
    style = if pace == day.pace { bold(black, white) } else { ink(dark_gray) }
    label = if pace == day.pace { "[{pace.name}]" } else { " {pace.name} " }
    frame.put(frame.columns / 2 - 6 + 6 * at, 0, label, style)
  }
}

// A ! marks a gap that's too small for a bonus.
fn gap_text(neighbor: Neighbor) -> Text {
  mark = if marshals.is_too_close(neighbor) { "! " } else { "" }
  "{mark}{neighbor.bus.title} {neighbor.distance / meter} m"
}

fn gap_style(neighbor: Neighbor) -> Style {
  color = paint.livery(neighbor.bus).body
  if marshals.is_too_close(neighbor) { bold(black, color) } else { ink(color) }
}

// One mark for each seat, with the riders who are ringing first.
fn draw_cabin(edit frame: Frame, day: Shift) {
  (ringing, load) = (day.ringing(:player), day.service.load(:player))
  angry = ringing.count(rider => rider.was_carried_past)
  frame.put(1, 1, "Seats ", ink(gray))
  frame.append("!".repeat(angry), bold(red))
  frame.append("♪".repeat(ringing.size - angry), bold(yellow))
  frame.append("●".repeat(load - ringing.size), ink(white))
  frame.append("·".repeat(seats - load) + " {load}/{seats}", ink(gray))
}

fn draw_next_stop(edit frame: Frame, day: Shift) {
  nose = day.vehicle(:player).nose
  stop = route.coming_stop(nose)
  place = if route.bay_at(nose) is none {
    "{stop.title} in {route.distance(nose, stop.bay_start()).ceil_div(meter)} m"
  } else {
    "At {stop.title}"
  }

  frame.put(30, 1, place, bold(white))
  frame.put(50, 1, "{day.service.queue_size(stop)} waiting", ink(white))
  ringing = day.ringing(:player).size
  if ringing > 0 {
    is_lit = day.ticks / 6 % 2 == 0
    frame.put(
      63,
      1,
      " ♪ DING! {ringing} off ",
      if is_lit { bold(black, yellow) } else { bold(yellow) },
    )
  } else if day.is_door_open(:player) {
    frame.put(63, 1, " DOOR OPEN ", bold(black, green))
  }
}

// The marshal has a row to himself. A bus that backs in can begin a new pass while his verdict on
// the last is still up, and the verdict comes first.
fn draw_bonus(edit frame: Frame, day: Shift) {
  judged = day.marshals.passes.last_where(pass => pass.bus == :player)
  if judged is some(pass) and day.ticks - pass.tick < verdict_ticks {
    color = if pass.verdict == :paid { green } else { red }
    frame.put(0, 3, " {verdict_text(day, pass)} ", bold(black, color))
  } else if day.open_pass(:player) is some(pass) {
    frame.put(1, 3, preview_text(day, pass), ink(if pass.verdict == :paid { green } else { white }))
  }
}

fn preview_text(day: Shift, pass: Pass) -> Text {
  reason = match pass.verdict {
    :paid => ""
    :complaint(ticket) => ": {day.service.riders[ticket].name} will complain"
    :too_close(bus) => ": {bus.title} is too close"
  }

  "The marshal would pay KSh {pass.bonus()} now{reason}."
}

fn verdict_text(day: Shift, pass: Pass) -> Text {
  match pass.verdict {
    :paid => "BONUS! The marshal pays KSh {pass.bonus()}."
    :complaint(ticket) => "NO BONUS. {day.service.riders[ticket].name} complained to the marshal."
    :too_close(bus) => "NO BONUS. {bus.title} was too close."
  }
}
