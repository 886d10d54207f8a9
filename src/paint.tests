// These tests read the colors back from a terminal emulator, since a terminal that has only 16 is
// sent the nearest to each of the game's.
import colors { ColorSupport }
import ./briefing
import ./dashboard
import ./report
import ./route { meter }
import ./route_map
import ./screens { drawn }
import ./shift { Shift }
import ./street

type Place = opening_screen | top_bar | map | street | report_table | chart_name | chart_line

// The rows that a terminal with these colors shows for a drawing.
fn shown(palette: ColorSupport, draw: fn(edit Frame)) -> List<List<tui.Run>> {
  var display = tui.Display.new(tui.Modes { palette }), screen = tui.Pane.new(80, 24, 0)
  _ = screen.push(display.draw(drawn(draw)))
  screen.frame(0).runs()
}

// The first run that has this text, and the rest of its row.
fn runs_from(rows: [List<tui.Run>], text: Str) -> List<tui.Run> {
  for row in rows {
    if row.find_where(run => run.text.contains(text)) is some(at) { return copy row[at..] }
  }

  panic("{text} isn't shown")
}

fn color_in(place: Place, bus: Bus, palette: ColorSupport) -> tui.Color {
  // The player waits at Kencom until the bus is in view.
  var shift = Shift.new(7)
  while route.distance(shift.vehicle(:player).nose, shift.vehicle(bus).nose) > 40 * meter {
    shift.tick()
  }

  rows = shown(palette, (edit frame) => match place {
    :opening_screen => briefing.draw(edit frame)
    :top_bar => dashboard.draw_header(edit frame, shift)
    :map => route_map.draw(edit frame, shift)
    :street => street.draw(edit frame, shift)
    :report_table | :chart_name | :chart_line => report.draw(edit frame, shift, 7)
  })

  label = match place {
    :opening_screen | :street => bus.title.upper_ascii()
    :top_bar if bus == :player => "KSh"
    :map => if bus == :player { "▶" } else { bus.title[..1] }
    :chart_name | :chart_line if bus == :player => "You"
    else => bus.title
  }

  first_row = match place {
    :map => 1
    :chart_name | :chart_line => 10
    else => 0
  }

  runs = runs_from(rows[first_row..], label).filter(run => not run.text.is_blank())
  style = runs[if place == :chart_line { 1 } else { 0 }].style
  if hue(style.color) == :black { style.background } else { style.color }
}

// Which of the eight basic colors this is most like. The dim and the bright yellow are one hue.
fn hue(color: tui.Color) -> tui.Color {
  :numbered(number) = color else return color
  hues: List<tui.Color> = [:black, :red, :green, :yellow, :blue, :magenta, :cyan, :white]
  if number < 16 { return hues[number % 8] }

  // The next 216 have six levels each of red, green and blue.
  cube = Int(number) - 16
  hues[cube / 36 / 3 + 2 * (cube / 6 % 6 / 3) + 4 * (cube % 6 / 3)]
}

test "everywhere, with 16 colors or 256, the matatus have four hues, and only the player's is yellow" {
  (place, palette) = (each(Place.all), each(ColorSupport.ansi16, ColorSupport.ansi256))
  hues = Bus.all.map(bus => hue(color_in(place, bus, palette)))
  expect hues.map(one => one == :yellow) == Bus.all.map(bus => bus == :player)
  expect hues.all(one => one != :black and hues.count(other => other == one) == 1)
}
