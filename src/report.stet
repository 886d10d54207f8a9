// The end of a shift: everyone's fares and bonuses, who will remember the player, and the chart.
import extra/tui { Frame }
import ./chart
import ./fleet { Bus }
import ./paint { black, bold, gray, green, ink, red, white }
import ./route { meter }
import ./shift { Shift }

// The rows, from the top. The table has a heading, and a row for each bus.
const headline_row = 0
const table_top = headline_row + 2
const too_far_row = table_top + 1 + Bus.all.size
const passes_row = too_far_row + 1
const caption_row = passes_row + 1
const chart_top = caption_row + 1

// The chart takes all the room but these, which are for its summary and the keys.
const rows_below_chart = 2

const margin = 1
const names_shown = 3

// Each row of the table has a name, these figures and a bar.
table Figure | heading: Str | width: Int {
  paid       | "Paid"       | 6
  too_far    | "Too far"    | 9
  aboard     | "Aboard"     | 8
  fares      | "Fares"      | 7
  bonus      | "Bonus"      | 7
  total      | "Total"      | 7
}

const name_width = 9
const before_bar = "  "
const longest_bar = 18

pub fn draw(edit frame: Frame, shift: Shift, seed: Int) {
  for row in 0..frame.rows { paint.fill_row(edit frame, row, black) }
  paint.fill_row(edit frame, headline_row, paint.livery(:player).body)
  frame.put(margin, headline_row, headline(shift), bold(black, paint.livery(:player).body))
  draw_earnings(edit frame, shift)
  draw_carried_too_far(edit frame, shift)
  passes = shift.marshals.passes.filter(pass => pass.bus == :player)
  paid_ticks = passes.filter(pass => pass.verdict == :paid).map(pass => pass.tick)
  draw_passes(edit frame, paid_ticks.size, passes.size)

  frame.put(margin, caption_row, "The gaps round the loop. ", bold(white))
  frame.append("Where lines run together, the buses have bunched.", ink(gray))
  history = shift.history + [shift.spacing()]
  var area = Frame.new((frame.columns, max(frame.rows - chart_top - rows_below_chart, 0)))
  chart.draw(edit area, history, paid_ticks)
  frame.put_frame(0, chart_top, area)

  (first, last) = (history[0].widest_gap().length, shift.spacing().widest_gap().length)
  summary =
    "The longest gap between matatus began at {first / meter} m, and ended at {last / meter} m."
  frame.put(margin, frame.rows - rows_below_chart, summary, ink(white))
  paint.draw_keys(edit frame, frame.rows - 1, [
    ("N", "next shift"),
    ("R", "retry shift {seed}"),
    ("Q", "quit"),
  ])
}

fn headline(shift: Shift) -> Text {
  total = shift.total(:player)
  rivals = fleet.rivals.map(bus => shift.total(bus))
  place = ["first", "second", "third", "last"][rivals.count(other => other > total)]
  joint = if rivals.has(total) { "joint " } else { "" }
  "SHIFT OVER   You took KSh {total.with_commas()}, and came {joint}{place}."
}

fn figure_text(shift: Shift, bus: Bus, figure: Figure) -> Text {
  match figure {
    :paid => "{shift.service.riders.count(rider => rider.has_paid(bus))}"
    :too_far => "{shift.service.carried_too_far(bus).size}"
    :aboard => "{shift.service.load(bus)}"
    :fares => shift.service.takings(bus).with_commas()
    :bonus => shift.marshals.bonus(bus).with_commas()
    :total => shift.total(bus).with_commas()
  }
}

fn draw_earnings(edit frame: Frame, shift: Shift) {
  frame.put(margin, table_top, "Matatu".pad_end(name_width), ink(gray))
  for figure in Figure.all {
    frame.append(figure.heading.pad_start(figure.width), ink(gray))
  }

  frame.append(before_bar + "(KSh)", ink(gray))

  ranking = Bus.all.sorted_by(bus => -shift.total(bus))
  best = shift.total(ranking[0])
  for place, bus in ranking {
    (total, color) = (shift.total(bus), paint.livery(bus).body)
    frame.put(margin, table_top + 1 + place, bus.title.pad_end(name_width), bold(color))
    for figure in Figure.all {
      style = if figure == :total { bold(white) } else { ink(white) }
      frame.append(figure_text(shift, bus, figure).pad_start(figure.width), style)
    }

    frame.append(before_bar, bold(white))
    if total > 0 {
      frame.append("▆".repeat((total * longest_bar).ceil_div(best)), ink(color))
    }

    if bus == :player { frame.append(" ◀ you", ink(white)) }
  }
}

fn draw_carried_too_far(edit frame: Frame, shift: Shift) {
  too_far = shift.service.carried_too_far(:player)
  if too_far.is_empty() {
    return frame.put(margin, too_far_row, "You carried nobody past their stop.", ink(green))
  }

  names = too_far.filter(rider => not rider.has_paid(:player)).map(rider => rider.name)
  if names.is_empty() {
    return frame.put(
      margin,
      too_far_row,
      "Everyone you carried too far got off at their own stop.",
      ink(green),
    )
  }

  frame.put(margin, too_far_row, "{list_of(names)} won't forget being carried too far.", ink(red))
}

fn draw_passes(edit frame: Frame, paid: Int, passes: Int) {
  if passes == 0 { return }
  frame.put(margin, passes_row, "Your passes with boarders: {paid} of {passes} paid.", ink(white))
  if paid > 0 {
    frame.append(" Each {chart.paid_mark} below marks a paid one.", ink(gray))
  }
}

fn list_of(names: [Text]) -> Text {
  var parts = copy names.first_items(names_shown)
  if names.size > names_shown { parts.push("{names.size - names_shown} more") }
  last = parts.pop() else return ""
  if parts.is_empty() { last } else { "{parts.join(", ")} and {last}" }
}

expect list_of(["Juma"]) == "Juma"
expect list_of(["Juma", "Amina", "Kibet"]) == "Juma, Amina and Kibet"
expect list_of(["Juma", "Amina", "Kibet", "Moraa", "Maina"]) == "Juma, Amina, Kibet and 2 more"
