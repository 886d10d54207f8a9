// Draws a frame for a test, and reads it back.
import extra/tui { Frame, Run }

// The smallest window that the game plays in.
const smallest = (80, 24)

pub fn drawn(size: (Int, Int) = smallest, draw: fn(edit Frame)) -> Frame {
  var frame = Frame.new(size)
  draw(edit frame)
  frame
}

// A row's text, with a character for each column.
pub fn row_of(frame: Frame, row: Int) -> Text {
  require row < frame.rows

  (frame.text().lines().get(row) else "").pad_end(frame.columns)
}

// The words on a row, with one space between them.
pub fn words_on(frame: Frame, row: Int) -> Text { row_of(frame, row).words().list().join(" ") }

// The first stretch of one style on a row that has this text.
pub fn run_with(frame: Frame, row: Int, text: Str) -> Run {
  frame.runs()[row].first_where(run => run.text.contains(text))
    else panic("{text} isn't on row {row}")
}
