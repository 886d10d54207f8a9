// What the screen shows, and what each key does.
import extra/term_ui as ui
import ./app { App }
import ./briefing
import ./dashboard
import ./report
import ./road
import ./route_map
import ./shift { Shift }
import ./street

const tick_time = 1s / road.ticks_per_second
const min_columns = 80
const min_rows = 24

// This runs again after every key or timer, so the state is changed only inside a handler.
pub fn show(edit game: App) {
  ui.with_size((columns, rows) => {
    if columns < min_columns or rows < min_rows { return ask_for_room() }
    match game.phase {
      :briefing => show_briefing(edit game)
      :driving => show_driving(edit game)
      :paused => show_paused(edit game)
      :report => show_report(edit game)
    }
  })
}

// The shift stands still while this shows.
fn ask_for_room() {
  ui.text("Make the window at least {min_columns} by {min_rows} to play, or press Q to quit.")
  if is_letter_pressed('q') { ui.quit() }
}

fn show_briefing(edit game: App) {
  ui.canvas((edit frame) => briefing.draw(edit frame))
  if ui.is_pressed(:enter) or ui.is_pressed(:char(' ')) { game.phase = :driving }
  if is_letter_pressed('q') { ui.quit() }
}

fn show_driving(edit game: App) {
  if ui.every("tick", tick_time) { game.tick() }
  driving_keys(edit game.day)

  // Q is next to the driving keys, so a slip mustn't end the shift.
  if is_letter_pressed('p') or is_letter_pressed('q') or ui.is_pressed(:escape) {
    game.phase = :paused
  }

  draw_shift(game.day)
}

fn show_paused(edit game: App) {
  draw_shift(game.day)
  ui.dialog("paused", "Paused", () => {
    for line in ["P  drive on", "F  finish the shift now", "Q  quit"] { ui.label(line) }
    if is_letter_pressed('p') or ui.is_pressed(:enter) or ui.is_pressed(:escape) {
      game.phase = :driving
    }

    if is_letter_pressed('f') { game.phase = :report }
    if is_letter_pressed('q') { ui.quit() }
  })
}

// None of the driving keys does anything here, since the player may still be pressing them.
fn show_report(edit game: App) {
  ui.canvas((edit frame) => report.draw(edit frame, game.day, game.seed))
  if is_letter_pressed('n') { game = App.new(game.seed + 1, :driving) }
  if is_letter_pressed('r') { game = App.new(game.seed, :driving) }
  if is_letter_pressed('q') { ui.quit() }
}

fn draw_shift(day: Shift) {
  ui.canvas(height: :fixed(1), (edit frame) => dashboard.draw_header(edit frame, day))
  ui.canvas(height: :fixed(route_map.height), (edit frame) => route_map.draw(edit frame, day))
  ui.canvas((edit frame) => street.draw(edit frame, day))
  ui.canvas(height: :fixed(dashboard.height), (edit frame) => dashboard.draw(edit frame, day))
}

// A terminal doesn't say when a key is released, so the pace and the lane stay as they were set.
fn driving_keys(edit day: Shift) {
  if ui.is_pressed(:right) or is_letter_pressed('d') { day.speed_up() }
  if ui.is_pressed(:left) or is_letter_pressed('a') { day.slow_down() }
  if ui.is_pressed(:up) or is_letter_pressed('w') { day.steer(:kerb) }
  if ui.is_pressed(:down) or is_letter_pressed('s') { day.steer(:outer) }
  if ui.is_pressed(:char(' ')) { day.brake() }
  if is_letter_pressed('b') { day.back_up() }
}

// Caps Lock makes no difference.
fn is_letter_pressed(letter: Char) -> Bool {
  ui.is_pressed(:char(letter)) or ui.is_pressed(:char(letter.upper_ascii()))
}
