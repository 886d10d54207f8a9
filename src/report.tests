// Over whole shifts, the figures that these tests expect are the model's, and not the shift's.
import ./fixtures
import ./model { Model }
import ./riders { Rider }
import ./scenes { Scene }
import ./screens { drawn, words_on }
import ./whole_shifts

fn carried_too_far(model: Model, bus: Bus) -> List<Rider> {
  model.riders.filter(rider => match rider.place {
    :waiting => false
    :aboard(own) | :let_off(own, _) => own == bus and rider.was_carried_past
  })
}

fn report_on(shift: Shift) -> Frame { drawn((edit frame) => draw(edit frame, shift, 1)) }

fn expect_report(shift: Shift, model: Model) {
  frame = report_on(shift)
  own = model.total(:player)
  place = ["first", "second", "third", "last"][Bus.all.count(bus => model.total(bus) > own)]
  joint = if Bus.all.count(bus => model.total(bus) == own) > 1 { "joint " } else { "" }
  expect words_on(frame, 0)
    == "SHIFT OVER You took KSh {own.with_commas()}, and came {joint}{place}."

  expect words_on(frame, 2) == "Matatu Paid Too far Aboard Fares Bonus Total (KSh)"
  ranking = Bus.all.sorted_by(bus => -model.total(bus))
  for row, bus in ranking {
    total = model.total(bus)
    paid = model.errands.count(errand => errand == (bus, :paying))
    too_far = carried_too_far(model, bus).size
    bar_length = (18 * total).ceil_div(max(model.total(ranking[0]), 1))
    money = [model.takings(bus), model.bonus(bus), total].map(amount => amount.with_commas())
    cells = "{bus.title} {paid} {too_far} {model.load(bus)} {money.join(" ")}"
    bar = if total > 0 { " " + "▆".repeat(bar_length) } else { "" }
    expect words_on(frame, 3 + row) == cells + bar + if bus == :player { " ◀ you" } else { "" }
  }

  _ = check_carried_too_far(shift, model)
  expect_passes(frame, model)
  noses = model.vehicles[..4].map(vehicle => vehicle.nose).sorted()
  gaps = [
    noses[1] - noses[0],
    noses[2] - noses[1],
    noses[3] - noses[2],
    noses[0] + 128_000 - noses[3],
  ]
  expect words_on(frame, 22).ends_with(" began at 320 m, and ended at {gaps.sorted()[3] / 100} m.")
}

// Returns how many riders won't forget, or none if the player carried nobody too far.
fn check_carried_too_far(shift: Shift, model: Model) -> Int? {
  too_far = carried_too_far(model, :player)
  names = too_far.filter_map(rider => match rider.place {
    :let_off(_, stop) if stop == rider.to => none
    else => some(rider.name)
  })

  line = report_on(shift).runs()[7].first_where(run => not run.text.is_blank())
    else panic("the report always has this line")
  expect (line.style.color == :numbered(red)) == not names.is_empty()
  expect line.text
    == if too_far.is_empty() {
      "You carried nobody past their stop."
    } else if names.is_empty() {
      "Everyone you carried too far got off at their own stop."
    } else {
      "{list_of(names)} won't forget being carried too far."
    }

  if too_far.is_empty() { none } else { names.size }
}

fn expect_passes(frame: Frame, model: Model) {
  judgments = model.judgments.filter(judgment => judgment.bus == :player)
  paid = judgments.filter(judgment => judgment.amount > 0)
  if judgments.is_empty() {
    expect words_on(frame, 8) == ""
  } else {
    expect words_on(frame, 8)
      .starts_with("Your passes with boarders: {paid.size} of {judgments.size} paid.")
  }

  // The axis has 60 cells, from the start of the shift to the end of its last second.
  axis = words_on(frame, 20).char_list()
  marked = List.filled_by(60, cell => cell).filter(cell => axis[cell] == '▲')
  expect marked == paid.map(judgment => 59 * judgment.at_ms / model.now_ms.round_up(1000))
}

test "the figures in the report are right, whenever the shift is finished" {
  set_time_limit(120s)
  model = whole_shifts.watch_with_model(each(0..4), :erratic, stride: 200, expect_report)
  expect model.errands.has((:player, :paying)) and model.errands.has((:player, :storming_off))
}

test "the report names the right riders all through a shift of backing in" {
  set_time_limit(120s)
  var seen = Set<Int?>()
  for seed in 0..4 {
    _ = whole_shifts.watch_with_model(seed, :late_braker, stride: 50, (shift, model) => {
      seen.add(check_carried_too_far(shift, model))
    })
  }

  expect seen.has(none) and seen.has(0) and seen.has(1) and seen.has(5)
}

test "the headline, places, ties and bars go by fares and bonuses together" {
  frame = report_on(fixtures.with_money([(1500, 400), (1800, 100), (1850, 0), (900, 60)]))
  expect words_on(frame, 0) == "SHIFT OVER You took KSh 1,900, and came joint first."
  expect words_on(frame, 3) == "Mambo Poa 30 0 0 1,500 400 1,900 {"▆".repeat(18)} ◀ you"
  expect words_on(frame, 4) == "Simba 36 0 0 1,800 100 1,900 {"▆".repeat(18)}"
  expect words_on(frame, 5) == "Moxie 37 0 0 1,850 0 1,850 {"▆".repeat(18)}"
  expect words_on(frame, 6) == "Baraka 18 0 0 900 60 960 {"▆".repeat(10)}"
}

// These riders have been carried past Kenyatta's bay. The bus has backed in, and its door is about
// to open.
fn backed_in_with(trips: [(Str, route.Stop)]) -> Scene {
  var scene = Scene.new(:kencom)
  for (name, to) in trips { scene.take_on(name, to) }
  scene.overshoot(:kenyatta, 3 * meter)
  _ = scene.back_in()
  scene
}

test "a rider who was carried too far is named until they pay" {
  var scene = backed_in_with([("Amina", :kenyatta)])
  expect words_on(report_on(scene.shift), 7) == "Amina won't forget being carried too far."
  scene.tick()
  expect words_on(report_on(scene.shift), 7)
    == "Everyone you carried too far got off at their own stop."
}

test "a rider who stormed off is named and one who paid isn't, though both count as too far" {
  var scene = backed_in_with([("Juma", :community), ("Amina", :kenyatta)])
  scene.tick()
  scene.wait_for_door()
  frame = report_on(scene.shift)
  expect words_on(frame, 3).starts_with("Mambo Poa 1 2 0 40 ")
  expect words_on(frame, 7) == "Juma won't forget being carried too far."
}
