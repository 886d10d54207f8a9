// A Session runs the view with no terminal.
import extra/tui { Frame }
import ./fixtures
import ./fleet { Bus }
import ./paint
import ./route
import ./scenes { Scene, wide_gap }
import ./screens { row_of, run_with }
import ./shift { shift_ticks }
import ./whole_shifts

const up = "\x1b[A"
const down = "\x1b[B"
const right = "\x1b[C"
const left = "\x1b[D"

type Rig { app: App, session: ui.Session }

fn Rig.new(size: (Int, Int) = (80, 24)) -> Rig {
  Rig { app: App.new(1, :driving), session: ui.Session.new(size) }
}

fn Rig.frame(edit self) -> Frame {
  @session.render((edit provider) => with ui.View = edit provider { show(edit @app) })
}

fn Rig.screen(edit self) -> Text { @frame().text() }

// Types the keys, lets some ticks go by, and returns the text on the screen.
fn Rig.press(edit self, keys: Str, ticks: Int = 0) -> Text {
  @session.send_keys(keys)
  for _ in 0..ticks {
    _ = @screen()
    @session.advance(tick_time)
  }

  @screen()
}

fn Rig.on_shift(seed: Int) -> Rig { Rig { ..Rig.new(), app: App.new(seed, :driving) } }

// Plays on with no keys until this far into the shift, and returns the text on the screen.
fn Rig.wait_until(edit self, time: Duration) -> Text {
  while tick_time * @app.shift.ticks < time { @app.tick() }
  @screen()
}

test "the player's bus starts at Kencom, and leaves it behind" {
  var rig = Rig.new()
  expect rig.screen().contains("MAMBO POA")
  screen = rig.press(right + right, ticks: 20)
  expect screen.contains("MAMBO POA") and rig.app.shift.vehicle(:player).travelled > 0
}

test "arrows and letters set the pace and the lane" {
  (faster, slower, to_kerb, to_outer) =
    each((right, left, up, down), ("d", "a", "w", "s"), ("D", "A", "W", "S"))

  var rig = Rig.new()
  for (key, pace) in [
    (faster, "slow"),
    (faster, "fast"),
    (faster, "fast"),
    (slower, "slow"),
    (slower, "halt"),
  ] {
    _ = rig.press(key)
    expect rig.app.shift.pace.name == pace
  }

  _ = rig.press(faster + faster + " " + to_outer)
  expect rig.app.shift.pace == :halt and rig.app.shift.wanted_lane == :outer
  _ = rig.press(to_kerb)
  expect rig.app.shift.wanted_lane == :kerb
}

test "a screen of any size can be drawn" (columns: u8, rows: u8) {
  set_time_limit(120s)
  var rig = Rig.new((Int(columns), Int(rows)))
  _ = rig.press(right, ticks: 2)
  _ = rig.press("pf")
}

test "the roadside goes by as the bus drives" {
  var rig = Rig.new()
  expect not rig.screen().contains("M-PESA")
  expect rig.press(right + right, ticks: 50).contains("M-PESA")
}

test "the dashboard shows the clock, the seats and both gaps" {
  var rig = Rig.new()
  screen = rig.press("", ticks: 21)
  expect screen.contains("4:59 left") and screen.contains("KSh 0")
  expect screen.contains("Seats ●············· 1/14") and screen.contains("DOOR OPEN")
  expect screen.contains("m behind") and screen.contains("m ahead")
}

test "a rider rings, and bangs on the roof once the bus has passed their stop" {
  var rig = Rig.new()
  _ = rig.press("", ticks: 1)
  rider = rig.app.shift.service.riders.first_where(rider => rider.place == :aboard(:player))
    else panic("someone is waiting at Kencom")

  var screen = rig.press(right + right + down)
  while not screen.contains("DING! 1 off") { screen = rig.press("", ticks: 1) }
  expect screen.contains("{rider.name} rings for {rider.to.title}. Get to the kerb")

  while not screen.contains("Seats !") { screen = rig.press("", ticks: 1) }
  expect screen.contains("{rider.name} bangs on the roof: \"You've passed {rider.to.title}!\"")
}

test "the report has each bus's total, and the chart" {
  var rig = Rig.new()
  rig.app = App { seed: 1, shift: whole_shifts.play(1, :like_a_rival), phase: :report }
  screen = rig.screen()
  shift = rig.app.shift
  expect screen.contains("You took KSh {shift.total(:player).with_commas()}")
  for bus in Bus.all {
    row = screen.lines()[3..7].first_where(line => line.contains(bus.title)) else panic("no {bus}")
    expect row.contains(" {shift.total(bus).with_commas()}  ▆")
  }

  expect screen.contains("carried nobody past") and screen.contains("5 min")
  expect screen.contains("began at 320 m")
}

test "the report names a rider who was carried too far" {
  var rig = Rig.new()
  _ = rig.press("", ticks: 1)
  _ = rig.press(right + right + down)
  for _ in 0..1200 { rig.app.tick() }
  [rider] = rig.app.shift.service.carried_too_far(:player) else panic("one rider boarded")
  screen = rig.press("pf")
  expect screen.contains("{rider.name} won't forget") and screen.contains("KSh 20, and came last")

  // That's the bonus for boarding them, and no fare.
  expect screen.contains("Mambo Poa     0        1       1      0     20     20  ▆")
}

test "from the report, R drives the same shift again and N drives the next" {
  var rig = Rig.new()
  _ = rig.press(right, ticks: 5)
  expect rig.press("pf" + right + " ").contains("came joint first")
  _ = rig.press("r")
  expect rig.app.seed == 1 and rig.app.shift.service.riders == Shift.new(1).service.riders
  _ = rig.press("pfn")
  expect rig.app.seed == 2 and rig.app.shift.ticks == 0 and not rig.session.has_quit()
}

test "the clock waits for Enter at the briefing" {
  var rig = Rig.new()
  rig.app.phase = :briefing
  expect rig.press("", ticks: 5).contains("Press Enter") and rig.app.shift.ticks == 0
  expect rig.press("\r", ticks: 5).contains("5:00 left") and rig.app.shift.ticks == 5
}

test "Space starts the shift, as Enter does" {
  var rig = Rig.new()
  rig.app.phase = :briefing
  expect rig.press(" ", ticks: 5).contains("5:00 left") and rig.app.shift.ticks == 5
}

test "Enter drives on from a pause, as P does" {
  var rig = Rig.new()
  expect rig.press("p", ticks: 5).contains("Paused") and rig.app.shift.ticks == 0
  expect not rig.press("\r", ticks: 5).contains("Paused") and rig.app.shift.ticks == 5
}

test "a pause stops the clock and the driving keys" {
  var rig = Rig.new()
  expect rig.press(each("p", "q") + right, ticks: 5).contains("Paused")
  expect rig.app.shift.ticks == 0 and rig.app.shift.pace == :halt and not rig.session.has_quit()
  expect not rig.press("p", ticks: 5).contains("Paused") and rig.app.shift.ticks == 5
}

test "a window that's too small holds the shift until it's enlarged" {
  var rig = Rig.new(each((79, 24), (80, 23)))
  expect rig.press("", ticks: 5).contains("at least 80 by 24") and rig.app.shift.ticks == 0
  rig.session.resize((80, 24))
  expect rig.press("", ticks: 5).contains("KENCOM") and rig.app.shift.ticks == 5
}

test "Q quits at once from a window that's too small" {
  var rig = Rig.new((79, 24))
  expect rig.screen().contains("at least 80 by 24") and not rig.session.has_quit()
  expect not rig.press("q").contains("Paused") and rig.session.has_quit()
}

test "a pause in the last moment of a shift still leads to the report" {
  var rig = Rig.new()
  for _ in 1..shift_ticks { rig.app.tick() }
  _ = rig.screen()
  rig.session.advance(tick_time)
  expect rig.press("pp", ticks: 3).contains("SHIFT OVER")
}

test "every screen can be drawn in any window that's large enough" (wider: u8, taller: u8) {
  set_time_limit(120s)
  var rig = Rig.new((min_columns + wider, min_rows + taller))
  rig.app.phase = :briefing
  expect rig.screen().contains("Press Enter")
  expect rig.press("\r", ticks: 1).contains("KENCOM")
  expect rig.press("p").contains("Paused")
  expect rig.press("f").contains("SHIFT OVER")
}

test "the player's bus and the dashboard are on the screen all through a shift" {
  var rig = Rig.new()
  _ = whole_shifts.watch(1, :like_a_rival, stride: 23, shift => {
    rig.app.shift = shift
    screen = rig.screen()
    expect screen.contains("MAMBO POA")
    expect screen.contains(" {shift.service.load(:player)}/14 ")
    expect screen.contains("KSh {shift.total(:player).with_commas()} ")
  })
}

test "Esc pauses, and drives on" {
  var rig = Rig.new()
  expect rig.press("\x1b", ticks: 2).contains("Paused")
  expect not rig.press("\x1b", ticks: 2).contains("Paused") and not rig.session.has_quit()
}

test "the top bar has the bonus at once, and a pause doesn't use up the verdict's time" {
  var scene = Scene.new(:kenyatta, 20_000, 16_000), rig = Rig.new()
  for to in [route.Stop.prestige, :adams, :yaya] { scene.take_on("Amina", to) }
  scene.leave_bay()
  rig.app.shift = scene.shift
  expect rig.screen().lines()[0].contains(" KSh 60 ")

  _ = rig.press("p", ticks: 100)
  expect rig.press("p", ticks: 59).contains("The marshal pays KSh 60.")
  expect not rig.press("", ticks: 1).contains("The marshal pays")
}

test "a pass that's unfinished when the player ends the shift earns nothing, and isn't counted" {
  var scene = Scene.new(:kencom), rig = Rig.new()
  for (boarders, ahead) in [(2, wide_gap), (1, 10_000), (1, wide_gap)] {
    next = route.coming_stop(scene.shift.vehicle(:player).nose).after(1)
    scene.hold_gaps(ahead, wide_gap)
    for _ in 0..boarders { scene.take_on("Amina", next) }
    scene.stop_at(next)
  }

  for _ in 0..4 { scene.take_on("Kibet", :yaya) }
  rig.app.shift = scene.shift
  expect rig.screen().contains("would pay KSh 80 now")

  lines = rig.press("pf").lines()
  expect lines[3].starts_with(" Mambo Poa     4        0       4    120     60    180  ▆")
  expect lines[8].contains("2 of 3 paid") and lines[20].count("▲") == 2
}

test "the opening screen and the row of keys list B" {
  var rig = Rig.new()
  expect rig.screen().lines()[23].trim()
    == "→ faster   ← slower   Space brake   B back up   ↑↓ lane   P pause"

  rig.app.phase = :briefing
  expect rig.screen().contains("B       back up into a missed bay")
}

test "B backs into a missed bay, and the report has its rider under both Paid and Too far" {
  var scene = Scene.new(:kencom), rig = Rig.new()
  scene.take_on("Amina", :kenyatta)
  scene.overshoot(:kenyatta, 300)
  rig.app.shift = scene.shift
  expect rig.screen().contains("Press B to back up.")
  expect rig.press(each("b", "B")).contains("Rudi, rudi!")

  for _ in 0..30 {
    screen = rig.press("", ticks: 1)
    expect screen.contains("Rudi, rudi!") and screen.contains(" 7 km/h [back] slow  fast ")
    expect not screen.contains("◆")
  }

  screen = rig.press("", ticks: 1)
  expect screen.contains("Amina pays 40 bob.") and screen.contains(" 0 km/h [halt] slow  fast ")
  expect rig.press("pf").contains("Mambo Poa     1        1       0     40 ")
  expect rig.screen().contains("Everyone you carried too far got off at their own stop.")
}

test "the bus keeps backing through ↓, B and a pause, and then pulls away in the kerb lane" {
  var rig = Rig.new()
  rig.app.shift = Scene.past_bay(400).shift
  _ = rig.press("b", ticks: 20)
  expect rig.press(down + "bp", ticks: 50).contains("Paused")
  expect not rig.press("p", ticks: 19).contains("At Kenyatta")
  expect rig.press("", ticks: 1).contains("At Kenyatta")
  expect rig.press("", ticks: 1).contains("DOOR OPEN")

  _ = rig.press(right, ticks: 60)
  expect rig.app.shift.vehicle(:player).speed > 0 and rig.app.shift.vehicle(:player).lane == :kerb
}

// In the next tick, Baraka will hold the bus up in Kenyatta's bay, with four riders ringing.
fn about_to_be_held_up() -> Rig {
  var rig = Rig.on_shift(146)
  _ = rig.wait_until(7s)
  _ = rig.press(right + right)
  screen = rig.wait_until(50.35s)
  expect screen.contains("[fast]") and screen.contains("DING! 4 off")
  rig
}

test "a bus that's held up in a bay stays there while its riders get off, and afterward" {
  var rig = about_to_be_held_up()
  nose = rig.app.shift.vehicle(:player).nose
  for (time, words) in [
    (50.4s, "Mwangi: \"I said"),
    (52.4s, "Kemunto: \"I said"),
    (54.4s, "Nyambura: \"I said"),
    (56.4s, "Njoroge pays 40 bob."),
    (65s, "DOOR OPEN"),
  ] {
    screen = rig.wait_until(time)
    expect screen.contains(words) and screen.contains("At Kenyatta")
    expect screen.contains("[halt]") and rig.app.shift.vehicle(:player).nose == nose
  }

  screen = rig.press("pf")
  expect screen.lines().any(line => {
    line.words().list() is ["Mambo", "Poa", "1", "3", _, "40", ..]
  })

  expect screen.contains("Mwangi, Kemunto and Nyambura won't forget being carried too far.")
}

test "→ still leaves early from a bay where the bus was held up" {
  var rig = about_to_be_held_up()
  _ = rig.wait_until(51.4s)
  expect rig.press(each(right, "d")).contains("[slow]")
  screen = rig.wait_until(54.35s)
  expect screen.contains("[slow]") and screen.contains("Kemunto: \"I said")

  expect rig.wait_until(54.4s).contains("[slow]") and rig.app.shift.vehicle(:player).speed > 0
  expect rig.app.shift.ringing(:player).map(rider => rider.name) == ["Nyambura", "Njoroge"]
}

test "no other key moves a bus whose door has opened for the bell" {
  var rig = about_to_be_held_up()
  _ = rig.wait_until(50.4s)
  stopped = rig.app.shift.vehicle(:player)
  _ = rig.press(each(left + "a", up + "w", down + "s", " ", "b", "pp"))
  expect rig.wait_until(65s).contains("[halt]") and rig.app.shift.vehicle(:player) == stopped
}

const backing_call = "Rudi, rudi!"
const blocked_call = "Ngoja! Something's behind us. Wait, or press → to go on."

// The player has just pressed B past Kenyatta's bay, and a tuk-tuk is about to be in the way.
fn backing_toward_tuk_tuk() -> Rig {
  var rig = Rig.on_shift(155)
  for (time, keys) in [(0s, "dd"), (56.2s, " "), (57s, "b")] {
    _ = rig.wait_until(time)
    _ = rig.press(keys)
  }

  rig
}

test "the conductor says why a backing bus is standing still, until it can go on" {
  var rig = backing_toward_tuk_tuk()
  expect rig.wait_until(57.2s).contains(backing_call)
  for second in 59..=86 { expect rig.wait_until(1s * second).contains(blocked_call) }
  expect rig.wait_until(87s).contains(backing_call)
  expect rig.wait_until(88.2s).contains("Onyango gets on")
}

test "→ drives on from whatever is behind the bus, as the conductor says" {
  var rig = backing_toward_tuk_tuk()
  expect rig.wait_until(67s).contains(blocked_call)
  expect not rig.press(right).contains(blocked_call)
  expect rig.wait_until(68s).contains("32 km/h  halt [slow]")
}

test "the clock turns from white to red with 30 s left" {
  var rig = Rig.on_shift(7)
  for (time, words, color) in [
    (269.95s, "0:31 left", paint.white),
    (270s, "0:30 left", paint.red),
  ] {
    _ = rig.wait_until(time)
    clock = run_with(rig.frame(), 0, "left")
    expect clock.text == words and clock.style.color == :numbered(color)
  }
}

// What's drawn just in front of the player's windscreen.
fn Rig.beside_nose(edit self) -> Char {
  frame = @frame()
  row = frame.text().lines().find_where(line => line.contains("MAMBO POA"))
    else panic("the bus is in view")

  // The name begins in the third of the bus's 14 columns, and the windows are above it.
  tail = row_of(frame, row).cut_text("MAMBO POA").0.char_count() - 2
  row_of(frame, row - 1).char_list()[tail + 14]
}

test "a ▼ blinks beside a bus that's signaling to pull out, until it has" {
  var rig = Rig.on_shift(7)
  _ = rig.press(down)
  for tick in 1..=10 {
    is_lit = tick <= 4 or tick == 10
    expect rig.press("", ticks: 1).contains("▼") == is_lit and (rig.beside_nose() == '▼') == is_lit
  }

  expect rig.app.shift.service.load(:player) == 1
  expect rig.wait_until(10s).contains("DOOR OPEN") and rig.app.shift.service.load(:player) > 1
  expect rig.app.shift.vehicle(:player).lane == :kerb

  // A ▼ would be lit in this tick.
  _ = rig.press(right)
  expect not rig.wait_until(10.5s).contains("▼") and rig.app.shift.vehicle(:player).lane == :outer
}

test "a ▲ blinks beside a bus that's waiting for room at the kerb" {
  // The player pulls out from behind Simba, which has a crowd to board, and halts alongside it.
  var rig = Rig.new()
  rig.app.shift = fixtures.behind_simba(14)
  _ = rig.press(down + right, ticks: 30)
  _ = rig.press(" ", ticks: 20)
  _ = rig.press(up)
  for tick in 1..=10 {
    _ = rig.press("", ticks: 1)
    expect (rig.beside_nose() == '▲') == (tick <= 4 or tick == 10)
    expect rig.app.shift.vehicle(:player).lane == :outer
  }
}

test "the conductor sends a full bus on past the queue, and calls the next stop once it has left" {
  var rig = Rig.on_shift(7)
  var screen = rig.wait_until(270s)
  expect screen.contains(" 14/14 ")
    and screen.contains("At Kencom")
    and screen.contains(" 5 waiting")
  expect screen.contains("Imejaa! We're full. Press → to go.")

  _ = rig.press(right)
  screen = rig.wait_until(270.5s)
  expect screen.contains("At Kencom") and rig.app.shift.vehicle(:player).speed > 0
  expect screen.contains("We're full, and nobody's ringing. Drive on.")

  screen = rig.wait_until(270.7s)
  expect not screen.contains("At Kencom")
  expect screen.contains("Shukisha! Kemunto rings for Community. Brake when ◆ is in the bay.")
}

test "a rival with room is taking our riders from under 130 m ahead, even if nobody is waiting" {
  var rig = Rig.on_shift(4)
  _ = rig.press(down + right + right)
  for (time, gap, call) in [
    (16.65s, "Simba 130 m ahead", "Nobody at Prestige so far."),
    (16.7s, "Simba 129 m ahead", "Simba is taking our riders! Overtake, or hang back."),
  ] {
    screen = rig.wait_until(time)
    expect screen.contains(" 0/14 ") and rig.app.shift.service.has_room(:simba)
    expect screen.contains(gap) and screen.contains(" 0 waiting") and screen.contains(call)
  }
}

fn Rig.is_mark_green(edit self) -> Bool {
  @frame().runs().any(row => {
    row.any(run => run.text.contains("◆") and run.style.background == :numbered(paint.green))
  })
}

test "README.md's first fare plays as it's shown, for a player who is quick or slow with the keys" {
  (ticks_to_go, ticks_to_brake) = (each(0, 10, 20, 40, 100), each(0, 5, 10))
  var rig = Rig.on_shift(7)
  rig.app.phase = :briefing
  _ = rig.press("\r")
  screen = rig.wait_until(5s)
  expect screen.contains("Seats ●●●●·········· 4/14    At Kencom           0 waiting     DOOR OPEN")
  expect screen.contains("Nobody's waiting. Twende! Press → to go.")

  _ = rig.press("", ticks: ticks_to_go)
  _ = rig.press(right + right)
  while not (rig.press("", ticks: 1).contains("Kemunto rings") and rig.is_mark_green()) {}
  _ = rig.press("", ticks: ticks_to_brake)
  _ = rig.press(" ")
  while rig.app.shift.vehicle(:player).speed > 0 { rig.app.tick() }
  expect rig.screen().contains("Asante! Kemunto pays 30 bob.")
}
