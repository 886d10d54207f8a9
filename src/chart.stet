// The chart of the buses bunching. Time goes across, and the height is a bus's place round the
// loop, as seen by someone who is circling it at the rivals' average speed. So evenly spaced buses
// make level lines, and a bunch makes lines that run together.
import extra/tui { Frame }
import ./bunching { Spacing }
import ./fleet { Bus }
import ./paint { bold, dark_gray, gray, green, ink }
import ./road { ticks_per_second }
import ./route { loop_length }

// Room for a bus's name at each end of its line.
const margin = 10

pub const paid_mark = "▲"

const plot_background: u8 = 233

// A Braille character is a grid of 2 by 4 dots, with a bit for each.
const blank_braille: u32 = 0x2800
const dot_bits: [[u32; 4]; 2] = [[0x01, 0x02, 0x04, 0x40], [0x08, 0x10, 0x20, 0x80]]

data Cell { dots: u32, bus: Bus }

// `width` and `height` are in dots. `edge` is the place on the loop that's at both the top and the
// bottom.
data Plot { width: Int, height: Int, edge: Int }

fn Plot.dot_row(self, spacing: Spacing, bus: Bus) -> Int {
  place = route.spot_at(spacing.noses[Int(bus)] - spacing.progress - @edge)
  @height - 1 - place * @height / loop_length
}

// `history` has a spacing for each second, and `paid_ticks` is when the player got a bonus. The
// frame's last two rows are for the time axis and its labels.
pub fn draw(edit frame: Frame, history: [Spacing], paid_ticks: [Size]) {
  require not history.is_empty()
  require paid_ticks.all(tick => 0 < tick <= (history.size - 1) * ticks_per_second)

  for row in 0..frame.rows { paint.fill_row(edit frame, row, paint.black) }
  (columns, rows) = (frame.columns - 2 * margin, frame.rows - 2)
  if columns < 1 or rows < Bus.all.size { return }

  // The loop is cut in its emptiest part, so that the final bunch is in the middle of the chart.
  last = history[history.size - 1]
  gap = last.widest_gap()
  plot = Plot {
    width: 2 * columns,
    height: 4 * rows,
    edge: gap.start + gap.length / 2 - last.progress,
  }

  for row in 0..rows {
    frame.put(margin, row, " ".repeat(columns), ink(gray, plot_background))
  }

  for (column, row), cell in trace_lines(plot, history) {
    char = Char.of(blank_braille | cell.dots) else panic("every set of dots is a character")
    frame.put(margin + column, row, "{char}", bold(paint.livery(cell.bus).body, plot_background))
  }

  draw_names(edit frame, plot, history[0], 1)
  draw_names(edit frame, plot, last, margin + columns + 1)
  draw_axis(edit frame, columns, history.size - 1, paid_ticks)
}

fn trace_lines(plot: Plot, history: [Spacing]) -> Map<(Int, Int), Cell> {
  var cells = Map<(Int, Int), Cell>()

  // A cell has one color, so the player's line goes on last.
  for bus in Bus.all.reversed() {
    var previous = plot.dot_row(history[0], bus)
    for x in 0..plot.width {
      y = plot.dot_row(history[x * (history.size - 1) / (plot.width - 1)], bus)
      has_wrapped = (y - previous).abs() > plot.height / 2
      from = if has_wrapped { y } else { previous + (y - previous).sign() }
      for dot in min(from, y)..=max(from, y) {
        edit cell = cells.get_or_insert((x / 2, dot / 4), Cell { dots: 0, bus })
        cell = Cell { dots: cell.dots | dot_bits[x % 2][dot % 4], bus }
      }

      previous = y
    }
  }

  cells
}

// Each name is beside its line, or as near as the other names allow.
fn draw_names(edit frame: Frame, plot: Plot, spacing: Spacing, column: Int) {
  var first_free = 0
  for at, bus in Bus.all.sorted_by(bus => plot.dot_row(spacing, bus)) {
    last_allowed = plot.height / 4 - (Bus.all.size - at)
    row = (plot.dot_row(spacing, bus) / 4).clamp(first_free, last_allowed)
    frame.put(
      column,
      row,
      if bus == :player { "You" } else { bus.title },
      bold(paint.livery(bus).body),
    )
    first_free = row + 1
  }
}

// The labels are below the line, so that they and the marks can't hide each other.
fn draw_axis(edit frame: Frame, columns: Int, seconds: Int, paid_ticks: [Size]) {
  row = frame.rows - 2
  frame.put(margin, row, "└{"─".repeat(columns - 1)}", ink(dark_gray))
  for minute in 1..=seconds / 60 {
    column = margin + (columns - 1) * minute * 60 / seconds
    frame.put(column, row, "┬", ink(gray))
    frame.put(column, row + 1, "{minute} min", ink(gray))
  }

  // A bus that backs in can be paid twice in one cell's time, so a mark takes the nearest free
  // cell.
  var free = List.filled_by(columns, cell => cell)
  for tick in paid_ticks {
    due = (columns - 1) * tick / (seconds * ticks_per_second)
    nearest = free.find_min_by(cell => ((cell - due).abs(), cell < due)) else break
    frame.put(margin + free.remove(nearest), row, paid_mark, bold(green))
  }
}
