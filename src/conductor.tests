import ./bots
import ./fixtures
import ./riders
import ./road { Lane }
import ./scenes { Scene, wide_gap }
import ./whole_shifts

test "over a shift, the conductor makes his usual calls, and each fits the narrowest screen" {
  var said = Set<Text>()
  for style in [bots.Style.like_a_rival, :follower] {
    _ = whole_shifts.watch(3, style, shift => {
      text = call(shift).text
      said.add(text)
      for bus in fleet.rivals {
        expect shift.service.has_room(bus) or not text.contains("{bus.title} is taking")
      }
    })
  }

  expect said.all(text => text.char_count() < 80)
  for words in [
    "gets on for", "pays 30 bob", "rings for", "taking our riders", "Beba, beba", "marshal",
  ] {
    expect said.any(text => text.contains(words))
  }
}

test "the conductor doesn't give up on a queue that the bus in front can't take" {
  expect call(fixtures.behind_simba(14)).text.contains("Simba stopped first, and gets the queue")
  expect not call(fixtures.behind_simba(15)).text.contains("gets the queue")
}

test "he stops saying that a rival gets the queue as soon as it has taken the last rider" {
  (player, simba, advice) = each(
    (5, 20, "Simba is just ahead. Wait here, and let the queues grow?"),
    (20, 5, "Nobody's waiting. Twende! Press → to go."),
  )

  noses = [player, simba, player + 300, 640].map(meters => {
    route.spot_at(Stop.adams.bay_start() + meters * meter)
  })

  var shift = fixtures.with_player_last(fixtures.with_noses(noses), 1)
  expect call(shift).text == "Simba stopped first, and gets the queue. Overtake, or let it go?"
  shift.tick()
  expect shift.service.queue_size(:adams) == 0 and call(shift).text == advice
}

// Words from each call, and whether it says that someone is waiting.
const calls_about_queues = [
  ("gets the queue", true),
  ("riders here for us", true),
  ("Riders at", true),
  ("Nobody's waiting", false),
  ("Nobody at", false),
]

test "all through a shift, whatever he says of the queue is true" {
  set_time_limit(120s)
  var heard = Set<Text>()
  for seed in 0..8 {
    _ = whole_shifts.watch_with_model(seed, :like_a_rival, (shift, model) => {
      (text, has_queue) = (call(shift).text, not model.queue(model.next_stop(:player)).is_empty())
      for (words, needs_queue) in calls_about_queues {
        if not text.contains(words) { continue }
        expect has_queue == needs_queue

        // Each call has to come up in play, and not just as a shift begins.
        if shift.ticks > 0 { heard.add(words) }
      }

      // With nobody waiting, it makes no difference who stopped first.
      if not has_queue { expect text == call(fixtures.with_player_first(shift)).text }
    })
  }

  expect heard.size == calls_about_queues.size
}

// Returns whether staying would get the player a rider, or none if there's nothing to decide.
fn check_advice(shift: Shift) -> Bool? {
  if shift.service.standing_at(:player) is none or shift.doorway(:player) is not none {
    return none
  }

  gains = riders.played_out(shift.service).load(:player) > shift.service.load(:player)
  expect call(shift).text.contains("Keep the door open") == gains
  gains
}

test "the conductor says to keep the door open exactly when that would get us a rider" {
  set_time_limit(120s)
  var seen = Set<Bool?>()
  for seed in 0..20 {
    _ = whole_shifts.watch(seed, :like_a_rival, shift => { seen.add(check_advice(shift)) })
  }

  expect seen.has(true) and seen.has(false)
}

test "his advice holds all the while that the bus in front is boarding a crowd of any size" {
  var shift = fixtures.behind_simba(each(0..=30))
  for _ in 0..400 {
    _ = check_advice(shift)
    shift.tick()
  }
}

fn suggests_waiting(shift: Shift) -> Bool { call(shift).text.contains("wait for the marshal") }

test "he suggests waiting for the marshal when only the gap ahead is costing the bonus" {
  (boarders, grudge, ahead, behind, suggests) = each(
    (2, Bus.simba, 14_000, 40_000, true),
    (2, Bus.simba, 15_999, 16_000, true),
    (2, Bus.simba, 5000, 40_000, true),
    (14, Bus.simba, 14_000, 40_000, true),
    (2, Bus.simba, 14_000, 10_000, false),
    (2, Bus.simba, 14_000, 15_999, false),
    (2, Bus.simba, 40_000, 10_000, false),
    (2, Bus.simba, 16_000, 40_000, false),
    (0, Bus.simba, 14_000, 40_000, false),
    (2, Bus.player, 14_000, 40_000, false),
  )

  var scene = Scene.new(:prestige, ahead, behind)
  for _ in 0..boarders {
    scene.take_on("Amina", :yaya, grudge: grudge)
    expect not suggests_waiting(scene.shift)
  }

  scene.wait_for_door()
  expect suggests_waiting(scene.shift) == suggests

  scene.shift.speed_up()
  scene.tick()
  expect not suggests_waiting(scene.shift)
}

test "a full bus is never told to keep the door open for those that it can't take" {
  (ahead, words) = each((14_000, "wait for the marshal"), (wide_gap, "We're full"))
  var scene = Scene.new(:prestige, ahead, 40_000)
  for _ in 0..14 { scene.take_on("Amina", :yaya) }
  scene.wait_for_door()
  scene.add_to_queue("Kibet", :yaya)
  expect call(scene.shift).text.contains(words)
}

test "keeping the door open comes before waiting for the marshal" {
  var scene = Scene.new(:prestige, 14_000, 40_000)
  scene.take_on("Amina", :yaya)
  scene.wait_for_door()
  scene.add_to_queue("Kibet", :yaya)
  expect call(scene.shift).text.contains("Keep the door open")
}

test "all through a shift, he mentions the marshal just when the model says" {
  set_time_limit(120s)
  var suggestions = 0
  for seed in 0..4 {
    _ = whole_shifts.watch_with_model(seed, :erratic, (shift, model) => {
      is_worth_waiting = model.stopped.any(standing => standing.0 == :player)
        and model.boarders.get(:player) is some(tickets)
        and tickets.all(ticket => model.riders[ticket].grudge != :player)
        and model.gaps(:player, 1).any(other => other.1 < 16_000)
        and model.gaps(:player, -1).all(other => other.1 >= 16_000)

      expect call(shift).text.contains("marshal")
        == (is_worth_waiting and check_advice(shift) == false)
      if suggests_waiting(shift) { suggestions += 1 }
    })
  }

  expect suggestions > 0
}

test "he says to press B just where it would work" {
  (distance, lane, advice) = each(
    (1, Lane.kerb, "Press B to back up."),
    (1000, Lane.kerb, "Press B to back up."),
    (1001, Lane.kerb, "Press → to go on."),
    (300, Lane.outer, "Press → to go on."),
    (-3599, Lane.kerb, "Press → to go on."),
    (0, Lane.outer, "Press ↑ to reach the kerb."),
  )

  expect call(Scene.past_bay(distance, lane).shift).text
    == "The door only opens in a yellow bay. {advice}"
}

// Checks the call that comes before a tick. Returns whether the bus stood still in reverse for that
// tick, or none if it wasn't in reverse.
fn check_backing_call(before: Shift, after: Shift) -> Bool? {
  text = call(before).text
  if before.pace != :back {
    expect not text.contains("Rudi") and not text.contains("behind")
    return none
  }

  is_stuck = after.pace == :back and after.vehicle(:player).nose == before.vehicle(:player).nose
  expect text
    == if is_stuck {
      "Ngoja! Something's behind us. Wait, or press → to go on."
    } else {
      "Rudi, rudi!"
    }

  is_stuck
}

test "all through a shift, he says that something's behind just when it keeps the bus from backing" {
  set_time_limit(120s)
  var seen = Set<Bool?>()
  for seed in 0..8 {
    _ = whole_shifts.watch_each_tick(seed, :late_braker, (before, after) => {
      seen.add(check_backing_call(before, after))
    })
  }

  expect seen.has(true) and seen.has(false)
}

test "a rival behind is in the way only if it leaves too little room to reach the bay" {
  (room, is_in_the_way) = each((100, true), (199, true), (200, false), (210, false))
  var shift = fixtures.ahead_of_simba(2 * meter, room), seen = Set<Bool?>()
  shift.back_up()
  while shift.pace == :back {
    before = shift
    shift.tick()
    seen.add(check_backing_call(before, shift))
  }

  expect seen.has(true) == is_in_the_way
}
