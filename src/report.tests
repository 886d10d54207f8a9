// The figures that these tests expect are the model's, and not the shift's.
import ./bots
import ./model { Model }
import ./riders { Rider }

fn carried_too_far(books: Model, bus: Bus) -> List<Rider> {
  books.riders.filter(rider => match rider.place {
    :waiting => false
    :aboard(own) | :let_off(own, _) => own == bus and rider.was_carried_past
  })
}

fn expect_report(day: Shift, books: Model) {
  var frame = Frame.new((80, 24))
  draw(edit frame, day, 1)
  lines = frame.text().lines().map(line => line.words().list().join(" "))

  own = books.takings(:player)
  place = ["first", "second", "third", "last"][Bus.all.count(bus => books.takings(bus) > own)]
  joint = if Bus.all.count(bus => books.takings(bus) == own) > 1 { "joint " } else { "" }
  expect lines[0] == "SHIFT OVER You took KSh {own.with_commas()}, and came {joint}{place}."

  expect lines[2] == "Matatu Paid Too far Aboard KSh"
  ranking = Bus.all.sorted_by(bus => -books.takings(bus))
  for row, bus in ranking {
    takings = books.takings(bus)
    paid = books.errands.count(errand => errand == (bus, :paying))
    too_far = carried_too_far(books, bus).size
    bar_length = (24 * takings).ceil_div(max(books.takings(ranking[0]), 1))
    cells = "{bus.title} {paid} {too_far} {books.load(bus)} {takings.with_commas()}"
    bar = if takings > 0 { " " + "▆".repeat(bar_length) } else { "" }
    expect lines[3 + row] == cells + bar + if bus == :player { " ◀ you" } else { "" }
  }

  names = carried_too_far(books, :player).map(rider => rider.name)
  expect lines[7]
    == if names.is_empty() {
      "You carried nobody past their stop."
    } else {
      "{list_of(names)} won't forget being carried too far."
    }

  noses = books.vehicles[..4].map(vehicle => vehicle.nose).sorted()
  gaps = [
    noses[1] - noses[0],
    noses[2] - noses[1],
    noses[3] - noses[2],
    noses[0] + 128_000 - noses[3],
  ]
  expect lines[22].ends_with(" began at 320 m, and ended at {gaps.sorted()[3] / 100} m.")
}

test "the figures in the report are right, whenever the shift is finished" {
  set_time_limit(120s)
  seed = each(0..4)
  var day = Shift.new(seed), player = bots.Erratic.new(seed), books = Model.new(day)
  expect_report(day, books)
  while not day.is_over() {
    player.take_turn(edit day)
    books.tick(edit day)
    if day.ticks % 200 == 0 { expect_report(day, books) }
  }

  expect books.errands.has((:player, :paying)) and books.errands.has((:player, :storming_off))
}
