// The shift against model.tests. Each `model.tick` expects the two to agree.
import ./bots
import ./fixtures { empty_road, with_noses }
import ./fleet { Bus }
import ./marshals { Verdict }
import ./model { Model }
import ./pace { Pace }
import ./road { ticks_per_second }
import ./route { Stop, meter }
import ./shift { Errand, Shift, add_rider, edit_service }
import ./whole_shifts

test "riders get on and off, and marshals pay, just when the model says, over whole shifts" {
  set_time_limit(120s)
  model = whole_shifts.watch_with_model(each(0..8), :erratic, (_, _) => {})
  expect [Errand.boarding, :paying, :storming_off].all(errand => {
    model.errands.has((:player, errand))
  })

  expect model.judgments.any(judgment => judgment.verdict == :paid)
  expect model.judgments.any(judgment => judgment.verdict is :too_close(_))
}

test "the model agrees for a player who doesn't brake for the bell, and is held up in bays" {
  set_time_limit(120s)
  var halts = Set<Pace>()
  for seed in 0..8 {
    var played = Shift.new(seed), model = Model.new(played)
    whole_shifts.play_on(edit played, bots.Player.new(:heedless, seed), (edit shift, _) => {
      pace = shift.pace
      model.tick(edit shift)
      if shift.pace != pace { halts.add(pace) }
    })
  }

  expect halts == Set.of([Pace.slow, :fast])
}

// An ordinary shift seldom fills a bus.
test "the model agrees in a rush hour, when every bus fills up" {
  set_time_limit(120s)
  seed = each(0..4)
  var crowded = Shift.new(seed), filled = Set<Bus>()
  for stop in Stop.all {
    for place in 0..24 {
      add_rider(edit crowded, "Juma", stop, stop.after(1 + place % 3))
    }
  }

  var model = Model.new(crowded)
  player = bots.Player.new(:like_a_rival, seed)
  whole_shifts.play_on(edit crowded, player, until: 120 * ticks_per_second, (edit shift, _) => {
    model.tick(edit shift)
    if shift.ticks > 30 * ticks_per_second {
      filled.extend(Bus.all.filter(bus => model.load(bus) == 14))
    }
  })

  expect filled.size == 4
}

// The rivals hardly ever miss a stop by themselves.
test "the model agrees when a rider storms off any bus, and later scolds it" {
  bus = each(Bus.all)
  var shift = empty_road()
  stop = route.coming_stop(shift.vehicle(bus).nose)
  add_rider(edit shift, "Juma", stop, stop.after(3))
  edit_service(edit shift, (edit service) => {
    expect service.board(bus) == 0
    service.carry_past(bus, stop.after(3))
  })

  add_rider(edit shift, "Amina", stop, stop.after(1), grudge: bus)

  var model = Model.new(shift)
  for _ in 0..41 * ticks_per_second { model.tick(edit shift) }
  expect model.errands.filter(errand => errand.0 == bus)[..2]
    == [(bus, :storming_off), (bus, :scolding)]
  expect model.riders.any(rider => rider.from == stop.after(3) and rider.grudge == bus)
  expect (model.judgments.first_where(judgment => judgment.bus == bus)
      else model.judged_now(bus))?.verdict
    == Verdict.complaint(1)
}

type Crowd = Int where 0 <= it <= 45
type Presses = List<(bots.Key, u8)> where it.size <= 12

test "the model agrees for any keys, with three buses in one crowded bay" (
  crowd: Crowd,
  presses: Presses,
) {
  set_time_limit(120s)
  var shift = with_noses([0, 15 * meter, 30 * meter, Stop.adams.bay_start()])
  expect shift.service.stopped.size == 4
  for place in 0..crowd {
    add_rider(edit shift, "Juma", :kencom, Stop.kencom.after(1 + place % 3))
  }

  var model = Model.new(shift)
  for (key, ticks) in presses {
    bots.press(edit shift, key)
    for _ in 0..ticks { model.tick(edit shift) }
  }
}

test "the model agrees for any keys after B, with two rivals in the crowded bay behind" (
  crowd: Crowd,
  overshoot: u8,
  presses: Presses,
) {
  set_time_limit(120s)
  nose = Stop.kencom.bay_end() + 1 + 4 * Int(overshoot)
  var shift = with_noses([nose, 18 * meter, 3 * meter, Stop.adams.bay_start()])
  for place in 0..crowd {
    add_rider(edit shift, "Juma", :kencom, Stop.kencom.after(1 + place % 3))
  }

  var model = Model.new(shift)
  shift.back_up()
  for (key, ticks) in presses {
    for _ in 0..ticks { model.tick(edit shift) }
    bots.press(edit shift, key)
  }
}
