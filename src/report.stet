// The end of a shift: everyone's fares and bonuses, who will remember the player, and the chart.
import extra/tui { Frame }
import ./chart
import ./fleet { Bus }
import ./paint { black, bold, gray, green, ink, red, white }
import ./route { meter }
import ./shift { Shift }

const chart_top = 10
const rows_below_chart = 2
const longest_bar = 18
const names_shown = 3

pub fn draw(edit frame: Frame, day: Shift, seed: Int) {
  for row in 0..frame.rows { paint.fill_row(edit frame, row, black) }
  paint.fill_row(edit frame, 0, paint.livery(:player).body)
  frame.put(1, 0, headline(day), bold(black, paint.livery(:player).body))
  draw_earnings(edit frame, day)
  draw_carried_too_far(edit frame, day)
  passes = day.marshals.passes.filter(pass => pass.bus == :player)
  paid_ticks = passes.filter(pass => pass.verdict == :paid).map(pass => pass.tick)
  draw_passes(edit frame, paid_ticks.size, passes.size)

  frame.put(1, chart_top - 1, "The gaps round the loop. ", bold(white))
  frame.append("Where lines run together, the buses have bunched.", ink(gray))
  history = day.history + [day.spacing()]
  var area = Frame.new((frame.columns, max(frame.rows - chart_top - rows_below_chart, 0)))
  chart.draw(edit area, history, paid_ticks)
  frame.put_frame(0, chart_top, area)

  (first, last) = (history[0].widest_gap().length, day.spacing().widest_gap().length)
  summary =
    "The longest gap between matatus began at {first / meter} m, and ended at {last / meter} m."
  frame.put(1, frame.rows - 2, summary, ink(white))
  paint.draw_keys(edit frame, frame.rows - 1, [
    ("N", "next shift"),
    ("R", "retry shift {seed}"),
    ("Q", "quit"),
  ])
}

fn headline(day: Shift) -> Text {
  total = day.total(:player)
  rivals = fleet.rivals.map(bus => day.total(bus))
  place = ["first", "second", "third", "last"][rivals.count(other => other > total)]
  joint = if rivals.has(total) { "joint " } else { "" }
  "SHIFT OVER   You took KSh {total.with_commas()}, and came {joint}{place}."
}

fn draw_earnings(edit frame: Frame, day: Shift) {
  frame.put(1, 2, "Matatu     Paid  Too far  Aboard  Fares  Bonus  Total  (KSh)", ink(gray))
  ranking = Bus.all.sorted_by(bus => -day.total(bus))
  best = day.total(ranking[0])
  for place, bus in ranking {
    total = day.total(bus)
    paid = day.service.riders.count(rider => rider.has_paid(bus))
    frame.put(1, 3 + place, bus.title.pad_end(9), bold(paint.livery(bus).body))
    frame.append("{paid}".pad_start(6), ink(white))
    frame.append("{day.service.carried_too_far(bus).size}".pad_start(9), ink(white))
    frame.append("{day.service.load(bus)}".pad_start(8), ink(white))
    frame.append(day.service.takings(bus).with_commas().pad_start(7), ink(white))
    frame.append(day.marshals.bonus(bus).with_commas().pad_start(7), ink(white))
    frame.append(total.with_commas().pad_start(7) + "  ", bold(white))
    if total > 0 {
      frame.append("▆".repeat((total * longest_bar).ceil_div(best)), ink(paint.livery(bus).body))
    }

    if bus == :player { frame.append(" ◀ you", ink(white)) }
  }
}

fn draw_carried_too_far(edit frame: Frame, day: Shift) {
  too_far = day.service.carried_too_far(:player)
  if too_far.is_empty() {
    return frame.put(1, 7, "You carried nobody past their stop.", ink(green))
  }

  names = too_far.filter(rider => not rider.has_paid(:player)).map(rider => rider.name)
  if names.is_empty() {
    return frame.put(1, 7, "Everyone you carried too far got off at their own stop.", ink(green))
  }

  frame.put(1, 7, "{list_of(names)} won't forget being carried too far.", ink(red))
}

fn draw_passes(edit frame: Frame, paid: Int, passes: Int) {
  if passes == 0 { return }
  frame.put(1, 8, "Your passes with boarders: {paid} of {passes} paid.", ink(white))
  if paid > 0 {
    frame.append(" Each {chart.paid_mark} below marks a paid one.", ink(gray))
  }
}

fn list_of(names: [Text]) -> Text {
  var parts = copy names.first_items(names_shown)
  if names.size > names_shown { parts.push("{names.size - names_shown} more") }
  last = parts.pop() else return ""
  if parts.is_empty() { last } else { "{parts.join(", ")} and {last}" }
}

expect list_of(["Juma"]) == "Juma"
expect list_of(["Juma", "Amina", "Kibet"]) == "Juma, Amina and Kibet"
expect list_of(["Juma", "Amina", "Kibet", "Moraa", "Maina"]) == "Juma, Amina, Kibet and 2 more"
