// The opening screen, which says how to play.
import extra/tui { Frame }
import ./fleet { Bus, seats }
import ./paint { black, bold, gray, ink, white, yellow }
import ./sprites

const width = 74
const height = 24

const story: List<Text> = [
  "You drive Mambo Poa, the yellow one, round a Nairobi loop for five minutes.",
  "The bus in front finds the crowds, but loses time boarding them. The ones",
  "behind run fast and empty. Overtake, or hang back: take the most fares.",
  "",
  "• Stop in a yellow bay, in the kerb lane, and the door opens. The ◆ ahead",
  "  of you is where you'd stop if you braked now.",
  "• Riders board the first bus that stopped with room. You have {seats} seats.",
  "• They ring for their stop, and pay there. Carry one too far, and you get",
  "  nothing but an earful.",
]

const controls = [
  ("→ or D", "faster, and shut the door"),
  ("← or A", "slower"),
  ("↑ or W", "kerb lane, for stops"),
  ("↓ or S", "outer lane, to overtake"),
  ("Space", "brake to a halt"),
  ("P", "pause"),
]

pub fn draw(edit frame: Frame) {
  for row in 0..frame.rows { paint.fill_row(edit frame, row, black) }
  (left, top) = ((frame.columns - width) / 2, (frame.rows - height) / 2)
  frame.put(left + 14, top + 1, "T H E   G A P   B E T W E E N   M A T A T U S", bold(yellow))

  for row in 0..sprites.height { paint.fill_row(edit frame, top + 3 + row, paint.tarmac) }
  for (bus, column, load) in [
    (Bus.player, 0, 0),
    (Bus.simba, 15, 0),
    (Bus.moxie, 30, 1),
    (Bus.baraka, 60, seats),
  ] {
    sprites.draw(edit frame, :matatu(bus), left + column, top + 3)
    sprites.draw_details(edit frame, bus, load, false, left + column, top + 3)
  }

  for row, line in story { frame.put(left, top + 8 + row, line, ink(white)) }
  for at, (key, action) in controls {
    frame.put(left + 38 * (at % 2), top + 18 + at / 2, key.pad_end(8), bold(white))
    frame.append(action, ink(gray))
  }

  frame.put(left + 19, top + 22, " Press Enter to start, or Q to quit ", bold(black, yellow))
}
