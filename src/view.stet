// What the screen shows, and what each key does.
import extra/term_ui as ui
import ./app { App }
import ./briefing
import ./dashboard
import ./report
import ./road
import ./route_map
import ./shift { Shift }
import ./street

const tick_time = 1s / road.ticks_per_second
const min_columns = 80
const min_rows = 24

// This runs again after every key or timer, so the state is changed only inside a handler.
pub fn show(edit app: App) {
  ui.with_size((columns, rows) => {
    if columns < min_columns or rows < min_rows { return ask_for_room() }
    match app.phase {
      :briefing => show_briefing(edit app)
      :driving => show_driving(edit app)
      :paused => show_paused(edit app)
      :report => show_report(edit app)
    }
  })
}

// The shift stands still while this shows.
fn ask_for_room() {
  ui.text("Make the window at least {min_columns} by {min_rows} to play, or press Q to quit.")
  if is_letter_pressed('q') { ui.quit() }
}

fn show_briefing(edit app: App) {
  ui.canvas((edit frame) => briefing.draw(edit frame))
  if ui.is_pressed(:enter) or ui.is_pressed(:char(' ')) { app.phase = :driving }
  if is_letter_pressed('q') { ui.quit() }
}

fn show_driving(edit app: App) {
  if ui.every("tick", tick_time) { app.tick() }
  driving_keys(edit app.shift)

  // Q is next to the driving keys, so a slip mustn't end the shift.
  if is_letter_pressed('p') or is_letter_pressed('q') or ui.is_pressed(:escape) {
    app.phase = :paused
  }

  draw_shift(app.shift)
}

fn show_paused(edit app: App) {
  draw_shift(app.shift)
  ui.dialog("paused", "Paused", () => {
    for line in ["P  drive on", "F  finish the shift now", "Q  quit"] { ui.label(line) }
    if is_letter_pressed('p') or ui.is_pressed(:enter) or ui.is_pressed(:escape) {
      app.phase = :driving
    }

    if is_letter_pressed('f') { app.phase = :report }
    if is_letter_pressed('q') { ui.quit() }
  })
}

// None of the driving keys does anything here, since the player may still be pressing them.
fn show_report(edit app: App) {
  ui.canvas((edit frame) => report.draw(edit frame, app.shift, app.seed))
  if is_letter_pressed('n') { app = App.new(app.seed + 1, :driving) }
  if is_letter_pressed('r') { app = App.new(app.seed, :driving) }
  if is_letter_pressed('q') { ui.quit() }
}

fn draw_shift(shift: Shift) {
  ui.canvas(height: :fixed(1), (edit frame) => dashboard.draw_header(edit frame, shift))
  ui.canvas(height: :fixed(route_map.height), (edit frame) => route_map.draw(edit frame, shift))
  ui.canvas((edit frame) => street.draw(edit frame, shift))
  ui.canvas(height: :fixed(dashboard.height), (edit frame) => dashboard.draw(edit frame, shift))
}

// A terminal doesn't say when a key is released, so one press sets the pace or the lane.
fn driving_keys(edit shift: Shift) {
  if ui.is_pressed(:right) or is_letter_pressed('d') { shift.speed_up() }
  if ui.is_pressed(:left) or is_letter_pressed('a') { shift.slow_down() }
  if ui.is_pressed(:up) or is_letter_pressed('w') { shift.steer(:kerb) }
  if ui.is_pressed(:down) or is_letter_pressed('s') { shift.steer(:outer) }
  if ui.is_pressed(:char(' ')) { shift.brake() }
  if is_letter_pressed('b') { shift.back_up() }
}

// Caps Lock makes no difference.
fn is_letter_pressed(letter: Char) -> Bool {
  ui.is_pressed(:char(letter)) or ui.is_pressed(:char(letter.upper_ascii()))
}
