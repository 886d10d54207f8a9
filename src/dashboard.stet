// The bar above the map, and the instruments below the street.
import extra/tui { Frame, Style }
import ./bunching { Neighbor }
import ./conductor { Mood }
import ./fleet { Bus, seats }
import ./marshals { Pass }
import ./pace { Pace }
import ./paint { black, bold, dark_gray, gray, green, ink, red, white, yellow }
import ./road { Velocity, ticks_per_second }
import ./route { kilometer, meter }
import ./shift { Shift, shift_ticks }

const margin = 1

// The top bar has the clock, the player's total, and each rival's against the right edge.
const top_bar: u8 = 235
const total_column = 13
const rival_width = 15

// The instruments' rows, from the top.
const gaps_row = 0
const cabin_row = 1
const conductor_row = 2
const marshal_row = 3
const keys_row = 4
pub const height = keys_row + 1

// Between the gaps are the speed and the three paces. These are counted from the middle column.
const speed_offset = -14
const paces_offset = -6
const pace_width = 6

// After the seats come the next stop, its queue, and the sign for the bell or the door.
const next_stop_column = 30
const queue_column = 50
const sign_column = 63

// The clock is red for this long before the shift ends.
const warning_seconds = 30

const verdict_ticks = 3 * ticks_per_second
const bell_blink_ticks = 6
const ticks_per_hour = 60 * 60 * ticks_per_second

pub fn draw_header(edit frame: Frame, shift: Shift) {
  paint.fill_row(edit frame, 0, top_bar)
  seconds = (shift_ticks - shift.ticks).ceil_div(ticks_per_second)
  clock = "{seconds / 60}:{(seconds % 60).zero_pad(2)} left"
  frame.put(margin, 0, clock, bold(if seconds <= warning_seconds { red } else { white }, top_bar))
  total = " KSh {shift.total(:player).with_commas()} "
  frame.put(total_column, 0, total, bold(black, paint.livery(:player).body))
  for at, bus in fleet.rivals {
    column = frame.columns - rival_width * (fleet.rivals.size - at)
    frame.put(
      column,
      0,
      "{bus.title} {shift.total(bus).with_commas()}",
      ink(paint.livery(bus).body, top_bar),
    )
  }
}

pub fn draw(edit frame: Frame, shift: Shift) {
  for row in 0..height { paint.fill_row(edit frame, row, black) }
  draw_gaps(edit frame, shift)
  draw_speed(edit frame, shift)
  draw_cabin(edit frame, shift)
  draw_next_stop(edit frame, shift)
  call = conductor.call(shift)
  frame.put(margin, conductor_row, call.text, style_for(call.mood))
  draw_bonus(edit frame, shift)
  paint.draw_keys(edit frame, keys_row, [
    ("→", "faster"),
    ("←", "slower"),
    ("Space", "brake"),
    ("B", "back up"),
    ("↑↓", "lane"),
    ("P", "pause"),
  ])
}

table style_for(mood: Mood) -> Style {
  :calm   => ink(white)
  :good   => bold(green)
  :urgent => bold(yellow)
  :angry  => bold(red)
}

fn draw_gaps(edit frame: Frame, shift: Shift) {
  (behind, ahead) = (shift.spacing().behind(:player), shift.spacing().ahead_of(:player))
  frame.put(margin, gaps_row, "◀ {gap_text(behind)} behind", gap_style(behind))
  text = "{gap_text(ahead)} ahead ▶"
  frame.put(frame.columns - margin - text.char_count(), gaps_row, text, gap_style(ahead))
}

// To the nearest whole number, whichever way the bus is going.
fn km_per_hour(speed: Velocity) -> Int {
  (speed.abs() * ticks_per_hour + kilometer / 2) / kilometer
}

fn draw_speed(edit frame: Frame, shift: Shift) {
  middle = frame.columns / 2
  speed = "{km_per_hour(shift.vehicle(:player).speed)}".pad_start(2)
  frame.put(middle + speed_offset, gaps_row, "{speed} km/h", bold(white))
  paces: List<Pace> = [if shift.pace == :back { :back } else { :halt }, :slow, :fast]
  for at, pace in paces {
    style = if pace == shift.pace { bold(black, white) } else { ink(dark_gray) }
    label = if pace == shift.pace { "[{pace.name}]" } else { " {pace.name} " }
    frame.put(middle + paces_offset + pace_width * at, gaps_row, label, style)
  }
}

// A ! marks a gap that's too small for a bonus.
fn gap_text(neighbor: Neighbor) -> Text {
  mark = if marshals.is_too_close(neighbor) { "! " } else { "" }
  "{mark}{neighbor.bus.title} {neighbor.distance / meter} m"
}

fn gap_style(neighbor: Neighbor) -> Style {
  color = paint.livery(neighbor.bus).body
  if marshals.is_too_close(neighbor) { bold(black, color) } else { ink(color) }
}

// One mark for each seat, with the riders who are ringing first.
fn draw_cabin(edit frame: Frame, shift: Shift) {
  (ringing, load) = (shift.ringing(:player), shift.service.load(:player))
  angry = ringing.count(rider => rider.was_carried_past)
  frame.put(margin, cabin_row, "Seats ", ink(gray))
  frame.append("!".repeat(angry), bold(red))
  frame.append("♪".repeat(ringing.size - angry), bold(yellow))
  frame.append("●".repeat(load - ringing.size), ink(white))
  frame.append("·".repeat(seats - load) + " {load}/{seats}", ink(gray))
}

fn draw_next_stop(edit frame: Frame, shift: Shift) {
  nose = shift.vehicle(:player).nose
  stop = route.coming_stop(nose)
  place = if route.bay_at(nose) is none {
    "{stop.title} in {route.distance(nose, stop.bay_start()).ceil_div(meter)} m"
  } else {
    "At {stop.title}"
  }

  frame.put(next_stop_column, cabin_row, place, bold(white))
  frame.put(queue_column, cabin_row, "{shift.service.queue_size(stop)} waiting", ink(white))
  ringing = shift.ringing(:player).size
  if ringing > 0 {
    is_lit = shift.ticks / bell_blink_ticks % 2 == 0
    frame.put(
      sign_column,
      cabin_row,
      " ♪ DING! {ringing} off ",
      if is_lit { bold(black, yellow) } else { bold(yellow) },
    )
  } else if shift.is_door_open(:player) {
    frame.put(sign_column, cabin_row, " DOOR OPEN ", bold(black, green))
  }
}

// The marshal has a row to himself. A bus that backs in can begin a new pass while his verdict on
// the last is still up, and the verdict comes first.
fn draw_bonus(edit frame: Frame, shift: Shift) {
  judged = shift.marshals.passes.last_where(pass => pass.bus == :player)
  if judged is some(pass) and shift.ticks - pass.tick < verdict_ticks {
    color = if pass.verdict == :paid { green } else { red }
    frame.put(0, marshal_row, " {verdict_text(shift, pass)} ", bold(black, color))
  } else if shift.open_pass(:player) is some(pass) {
    frame.put(
      margin,
      marshal_row,
      preview_text(shift, pass),
      ink(if pass.verdict == :paid { green } else { white }),
    )
  }
}

fn preview_text(shift: Shift, pass: Pass) -> Text {
  reason = match pass.verdict {
    :paid => ""
    :complaint(ticket) => ": {shift.service.riders[ticket].name} will complain"
    :too_close(bus) => ": {bus.title} is too close"
  }

  "The marshal would pay KSh {pass.bonus()} now{reason}."
}

fn verdict_text(shift: Shift, pass: Pass) -> Text {
  match pass.verdict {
    :paid => "BONUS! The marshal pays KSh {pass.bonus()}."
    :complaint(ticket) => "NO BONUS. {shift.service.riders[ticket].name} complained to the marshal."
    :too_close(bus) => "NO BONUS. {bus.title} was too close."
  }
}
