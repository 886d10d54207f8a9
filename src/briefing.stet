// The opening screen, which says how to play.
import extra/tui { Frame }
import ./fleet { Bus, seats }
import ./marshals { bonus_per_rider }
import ./paint { black, bold, gray, ink, white, yellow }
import ./route { meter }
import ./sprites

const width = 74
const height = 24

// The title is on the top row, and the prompt on the last. These are the rows between.
const buses_top = 1
const story_top = buses_top + sprites.height + 1
const controls_top = story_top + story.size + 1

// The controls are listed two to a row.
const control_width = 38
const key_width = 8

const title = "T H E   G A P   B E T W E E N   M A T A T U S"
const prompt = " Press Enter to start, or Q to quit "
const least_gap_meters = marshals.least_gap / meter

const story: List<Text> = [
  "You drive Mambo Poa, the yellow one, round a Nairobi loop for five minutes.",
  "The bus in front finds the crowds, but loses time boarding them. The ones",
  "behind run fast and empty. Overtake, or hang back: take the most money.",
  "",
  "• Stop in a yellow bay, in the kerb lane, and the door opens. The ◆ ahead",
  "  of you is where you'd stop if you braked now.",
  "• Riders board the first bus that stopped with room. You have {seats} seats.",
  "• They ring for their stop, and pay there. Carry one too far, and you get",
  "  nothing but an earful, unless you back up into their bay.",
  "• A marshal stands at the end of each bay. Pass him with {least_gap_meters} m or more to",
  "  the matatus ahead and behind, and he pays KSh {bonus_per_rider} for each rider who just",
  "  got on, unless one has a grudge against you. A ! marks a gap that's short.",
]

const controls = [
  ("→ or D", "faster, and shut the door"),
  ("← or A", "slower"),
  ("↑ or W", "kerb lane, for stops"),
  ("↓ or S", "outer lane, to overtake"),
  ("Space", "brake to a halt"),
  ("B", "back up into a missed bay"),
  ("P", "pause"),
]

fn centered(text: Str) -> Int { (width - text.char_count()) / 2 }

pub fn draw(edit frame: Frame) {
  for row in 0..frame.rows { paint.fill_row(edit frame, row, black) }
  (left, top) = ((frame.columns - width) / 2, (frame.rows - height) / 2)
  frame.put(left + centered(title), top, title, bold(yellow))

  for row in 0..sprites.height {
    paint.fill_row(edit frame, top + buses_top + row, paint.tarmac)
  }

  for (bus, column, load) in [
    (Bus.player, 0, 0),
    (Bus.simba, 15, 0),
    (Bus.moxie, 30, 1),
    (Bus.baraka, 60, seats),
  ] {
    sprites.draw(edit frame, :matatu(bus), left + column, top + buses_top)
    sprites.draw_details(edit frame, bus, load, false, left + column, top + buses_top)
  }

  for row, line in story { frame.put(left, top + story_top + row, line, ink(white)) }
  for at, (key, action) in controls {
    (column, row) = (control_width * (at % 2), controls_top + at / 2)
    frame.put(left + column, top + row, key.pad_end(key_width), bold(white))
    frame.append(action, ink(gray))
  }

  frame.put(left + centered(prompt), top + height - 1, prompt, bold(black, yellow))
}
