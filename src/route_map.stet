// The whole loop, unrolled: each stop and its queue, and each bus.
import extra/tui { Frame }
import ./fleet { Bus }
import ./paint { black, bold, dark_gray, gray, ink, white, yellow }
import ./route { Stop, meter }
import ./shift { Shift }

const names_row = 0
const loop_row = 1
const queues_row = 2
pub const height = queues_row + 1

// A queue has a dot for each rider, up to this many. A longer one has its number.
const most_dots = 8

// A queue of this many or more is yellow.
const long_queue = 5
const short_queue_color: u8 = 180

pub fn draw(edit frame: Frame, shift: Shift) {
  require frame.columns >= Bus.all.size

  for row in 0..height { paint.fill_row(edit frame, row, black) }
  frame.put(0, loop_row, "─".repeat(frame.columns), ink(dark_gray))
  coming = route.coming_stop(shift.vehicle(:player).nose)
  for stop in Stop.all {
    column = column_of(frame, stop.bay_start())
    frame.put(column, names_row, stop.title, if stop == coming { bold(white) } else { ink(gray) })
    frame.put(column + 1, loop_row, "○", ink(white))
    draw_queue(edit frame, column, shift.service.queue_size(stop))
  }

  // Buses that would share a cell are drawn nose to tail, so that a bunch shows as one. They're
  // placed from the front of the bunch, and its tail may go round to the map's other end.
  front = shift.spacing().widest_gap().start
  var taken = Set<Int>()
  for bus in Bus.all.sorted_by(bus => route.distance(shift.vehicle(bus).nose, front)) {
    var column = column_of(frame, shift.vehicle(bus).nose)
    while taken.has(column) { column = (column - 1).floor_mod(frame.columns) }
    taken.add(column)
    frame.put(column, loop_row, marker(bus), bold(black, paint.livery(bus).body))
  }
}

fn column_of(frame: Frame, spot: route.Spot) -> Int { spot * frame.columns / route.loop_length }

fn marker(bus: Bus) -> Str {
  if bus == :player { "▶" } else { bus.title[..1] }
}

fn draw_queue(edit frame: Frame, column: Int, size: Int) {
  text = if size <= most_dots { "•".repeat(size) } else { "•••••• {size}" }
  frame.put(
    column,
    queues_row,
    text,
    ink(if size >= long_queue { yellow } else { short_queue_color }),
  )
}
