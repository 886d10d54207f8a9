// Over whole shifts, the figures that these tests expect are the model's, and not the shift's.
import ./model { Model, fare }
import ./scenes { Scene, wide_gap }
import ./screens { drawn, words_on }
import ./shift { Errand }
import ./whole_shifts { doorway_stride }

fn instruments(shift: Shift) -> Frame {
  drawn((80, height), (edit frame) => draw(edit frame, shift))
}

fn shown(shift: Shift, row: Int) -> Text { words_on(instruments(shift), row) }

fn expect_header(shift: Shift, model: Model) {
  header = drawn((80, 1), (edit frame) => draw_header(edit frame, shift))
  seconds = (300_000 - model.now_ms).ceil_div(1000)
  totals = Bus.all.map(bus => model.total(bus).with_commas())
  expect words_on(header, 0)
    == "{seconds / 60}:{(seconds % 60).zero_pad(2)} left KSh {totals[0]} "
      + "Simba {totals[1]} Moxie {totals[2]} Baraka {totals[3]}"
}

// Each bus comes with how far off it is, which may be the long way round the loop.
fn nearest(buses: [(Bus, Int)]) -> Text {
  (bus, distance) = buses.min_by(other => other.1.floor_mod(128_000)) else panic("there are rivals")
  meters = distance.floor_mod(128_000) / 100
  "{if meters < 160 { "! " } else { "" }}{bus.title} {meters} m"
}

fn marshal_text(model: Model) -> Text {
  showing = model.judgments.last_where(judgment => {
    judgment.bus == :player and model.now_ms < judgment.at_ms + 3000
  })

  if showing is none and model.judged_now(:player) is some(judgment) {
    return "The marshal would pay KSh {judgment.amount} now" + match judgment.verdict {
      :paid => "."
      :complaint(ticket) => ": {model.riders[ticket].name} will complain."
      :too_close(bus) => ": {bus.title} is too close."
    }
  }

  judgment = showing else return ""
  match judgment.verdict {
    :paid => "BONUS! The marshal pays KSh {judgment.amount}."
    :complaint(ticket) => "NO BONUS. {model.riders[ticket].name} complained to the marshal."
    :too_close(bus) => "NO BONUS. {bus.title} was too close."
  }
}

fn expect_instruments(shift: Shift, model: Model) {
  frame = instruments(shift)
  (ringing, load) = (model.ringing(:player), model.load(:player))
  angry = ringing.count(rider => rider.was_carried_past)
  marks = "!".repeat(angry) + "♪".repeat(ringing.size - angry) + "●".repeat(load - ringing.size)
  stop = model.next_stop(:player)
  cabin = words_on(frame, 1)
  expect cabin.starts_with("Seats {marks}{"·".repeat(14 - load)} {load}/14 ")
  expect cabin.contains(stop.title)

  sign = if not ringing.is_empty() {
    " ♪ DING! {ringing.size} off"
  } else if model.stopped.has((:player, stop)) {
    " DOOR OPEN"
  } else {
    ""
  }

  expect cabin.ends_with(" {model.queue(stop).size} waiting{sign}")
  km_per_hour = (F64(model.vehicles[0].speed.abs()) * 0.72).round()
  rivals = fleet.rivals.map(bus => (bus, model.vehicles[Int(bus)].nose - model.vehicles[0].nose))
  behind = nearest(rivals.map(((bus, lead)) => (bus, -lead)))
  expect words_on(frame, 0).starts_with("◀ {behind} behind {km_per_hour} km/h ")
  expect words_on(frame, 0).ends_with(" {nearest(rivals)} ahead ▶")
  expect words_on(frame, 3) == marshal_text(model)

  if model.doors.get(:player) is some(door) {
    rider = model.riders[door.ticket]
    expect words_on(frame, 2) == match door.errand {
      :boarding => "Ingia! {rider.name} gets on for {rider.to.title}."
      :scolding => "{rider.name}: \"You again! This time you stop at {rider.to.title}.\""
      :paying => "Asante! {rider.name} pays {fare(rider)} bob."
      :storming_off => "{rider.name}: \"I said {rider.to.title}! You get nothing from me.\""
    }
  }
}

fn expect_dashboard(shift: Shift, model: Model) {
  expect_header(shift, model)
  expect_instruments(shift, model)
}

test "the totals, clock, gaps, seats, bonus and the fare that's called are right all through a shift" {
  set_time_limit(120s)
  var errands = Set<(Bus, Errand)>()
  for seed in 0..3 {
    model = whole_shifts.watch_with_model(seed, :erratic, stride: doorway_stride, expect_dashboard)
    errands.extend(model.errands)
  }

  expect Errand.all.all(errand => errands.has((:player, errand)))
}

test "the top bar and the instruments are right for a player who keeps backing in" {
  set_time_limit(120s)
  _ = whole_shifts.watch_with_model(
    each(0..3),
    :late_braker,
    stride: doorway_stride,
    expect_dashboard,
  )
}

test "a gap is marked while it's under 160 m" {
  (ahead, behind, start, end) = each(
    (20_000, 16_000, "◀ Baraka 160 m behind 0 km/h", "fast Simba 200 m ahead ▶"),
    (20_000, 15_999, "◀ ! Baraka 159 m behind 0 km/h", "fast Simba 200 m ahead ▶"),
    (16_000, 9000, "◀ ! Baraka 90 m behind 0 km/h", "fast Simba 160 m ahead ▶"),
    (15_999, 9000, "◀ ! Baraka 90 m behind 0 km/h", "fast ! Simba 159 m ahead ▶"),
  )

  gaps = shown(Scene.new(:kenyatta, ahead, behind).shift, 0)
  expect gaps.starts_with(start) and gaps.ends_with(end)
}

test "the bonus shows from the first boarding, and the verdict for 3 s beside the bell and the call" {
  (ahead, behind, grudge, preview, verdict) = each(
    (20_000, 16_000, Bus.simba, "KSh 60 now.", "BONUS! The marshal pays KSh 60."),
    (
      20_000,
      15_999,
      Bus.simba,
      "KSh 0 now: Baraka is too close.",
      "NO BONUS. Baraka was too close.",
    ),
    (9000, 9000, Bus.simba, "KSh 0 now: Simba is too close.", "NO BONUS. Simba was too close."),
    (
      wide_gap,
      wide_gap,
      Bus.player,
      "KSh 0 now: Juma will complain.",
      "NO BONUS. Juma complained to the marshal.",
    ),
    (
      5000,
      5000,
      Bus.player,
      "KSh 0 now: Juma will complain.",
      "NO BONUS. Juma complained to the marshal.",
    ),
  )

  var scene = Scene.new(:kenyatta, ahead, behind)
  expect shown(scene.shift, 3) == ""
  scene.take_on("Amina", :prestige)
  expect shown(scene.shift, 3).starts_with("The marshal would pay KSh ")
  scene.take_on("Juma", :adams, grudge: grudge)
  scene.take_on("Kibet", :yaya)
  expect shown(scene.shift, 3) == "The marshal would pay {preview}"

  scene.leave_bay()
  for _ in 0..60 {
    expect shown(scene.shift, 3) == verdict
    expect shown(scene.shift, 1).ends_with("DING! 1 off")
      and shown(scene.shift, 2).contains("Amina rings")
    scene.tick()
  }

  expect shown(scene.shift, 3) == ""
}

test "the bonus that's shown follows the gaps, and a pass with no boarders has no verdict" {
  var scene = Scene.new(:adams, 10_000, 40_000)
  for _ in 0..3 { scene.take_on("Amina", :yaya) }
  expect shown(scene.shift, 3).contains("would pay KSh 0 ")
  scene.hold_gaps(17_000, 33_000)
  expect shown(scene.shift, 3).contains("would pay KSh 60 ")

  scene.leave_bay()
  scene.reach(:adams)
  expect shown(scene.shift, 3) == ""
  scene.leave_bay()
  expect shown(scene.shift, 3) == ""
}

// One rider boards at Yaya, and the bus is paid and backs in. A second boards this many ticks after
// the verdict.
fn with_second_pass(ticks: Int) -> Scene {
  var scene = Scene.new(:yaya)
  scene.take_on("Amina", :serena)
  scene.overshoot(:yaya, 50)
  expect scene.back_in() == 5
  while scene.shift.ticks < scene.shift.marshals.passes[0].tick + ticks - 1 { scene.tick() }
  scene.take_on("Juma", :serena)
  scene
}

test "a verdict keeps its row for its three seconds, before the new pass's amount appears" {
  var scene = with_second_pass(40)
  for _ in 0..20 {
    expect shown(scene.shift, 3) == "BONUS! The marshal pays KSh 20."
    scene.tick()
  }

  expect shown(scene.shift, 3) == "The marshal would pay KSh 20 now."
}

test "a newer verdict replaces one that's still up, and has three seconds of its own" {
  var scene = with_second_pass(10)
  scene.hold_gaps(10_000, wide_gap)
  scene.leave_bay()
  expect scene.shift.ticks - scene.shift.marshals.passes[0].tick < 60
  for _ in 0..60 {
    expect shown(scene.shift, 3) == "NO BONUS. Simba was too close."
    scene.tick()
  }

  expect shown(scene.shift, 3) == ""
}
