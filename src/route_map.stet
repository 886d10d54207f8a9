// The whole loop, unrolled: each stop and its queue, and each bus.
import extra/tui { Frame }
import ./fleet { Bus }
import ./paint { black, bold, dark_gray, gray, ink, white, yellow }
import ./route { Stop, meter }
import ./shift { Shift }

pub const height = 3

const short_queue_color: u8 = 180

pub fn draw(edit frame: Frame, day: Shift) {
  require frame.columns >= Bus.all.size

  for row in 0..height { paint.fill_row(edit frame, row, black) }
  frame.put(0, 1, "─".repeat(frame.columns), ink(dark_gray))
  coming = route.coming_stop(day.vehicle(:player).nose)
  for stop in Stop.all {
    column = column_of(frame, stop.bay_start())
    frame.put(column, 0, stop.title, if stop == coming { bold(white) } else { ink(gray) })
    frame.put(column + 1, 1, "○", ink(white))
    draw_queue(edit frame, column, day.service.queue_size(stop))
  }

  // Buses that would share a cell are drawn nose to tail, so that a bunch shows as one. They're
  // placed from the front of the bunch, and its tail may go round to the map's other end.
  front = day.spacing().widest_gap().start
  var taken = Set<Int>()
  for bus in Bus.all.sorted_by(bus => route.distance(day.vehicle(bus).nose, front)) {
    var column = column_of(frame, day.vehicle(bus).nose)
    while taken.has(column) { column = (column - 1).floor_mod(frame.columns) }
    taken.add(column)
    frame.put(column, 1, marker(bus), bold(black, paint.livery(bus).body))
  }
}

fn column_of(frame: Frame, spot: route.Spot) -> Int { spot * frame.columns / route.loop_length }

fn marker(bus: Bus) -> Str {
  if bus == :player { "▶" } else { bus.title[..1] }
}

fn draw_queue(edit frame: Frame, column: Int, size: Int) {
  text = if size <= 8 { "•".repeat(size) } else { "•••••• {size}" }
  frame.put(column, 2, text, ink(if size >= 5 { yellow } else { short_queue_color }))
}
