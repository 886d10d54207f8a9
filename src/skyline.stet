// The scenery above the pavement: a sky that turns to dusk as the shift goes on, distant towers
// that drift by, and roadside kiosks and jacarandas. None of it affects the game.
import random
import extra/tui { Frame }
import ./paint { bold, ink, white }
import ./route { meter }

const block_width = 9

// The towers go by this many times slower than the road.
const parallax = 4

data Light { sky: u8, near_tower: u8, far_tower: u8, window: u8 }

const lights = [
  Light { sky: 117, near_tower: 67, far_tower: 110, window: 153 },
  Light { sky: 153, near_tower: 67, far_tower: 110, window: 195 },
  Light { sky: 223, near_tower: 102, far_tower: 145, window: 230 },
  Light { sky: 216, near_tower: 95, far_tower: 138, window: 223 },
  Light { sky: 97, near_tower: 237, far_tower: 60, window: 221 },
]

const upper_blossom = ink(183, 135)
const lower_blossom = ink(177, 98)
const trunk: u8 = 94
const kiosk_inside: u8 = 234

data Kiosk { sign: Str, color: u8 }

const kiosks = [
  Kiosk { sign: "M-PESA", color: 28 },
  Kiosk { sign: "KINYOZI", color: 25 },
  Kiosk { sign: "MAMA MBOGA", color: 130 },
  Kiosk { sign: "DUKA", color: 124 },
  Kiosk { sign: "NYAMA CHOMA", color: 88 },
  Kiosk { sign: "MITUMBA", color: 30 },
  Kiosk { sign: "CHAI", color: 94 },
  Kiosk { sign: "CYBER", color: 55 },
]

// Fills the rows above `horizon`. `percent_done` is how much of the shift has gone.
pub fn draw(edit frame: Frame, horizon: Int, travelled: Int, percent_done: Int) {
  light = lights[percent_done * lights.size / 101]
  for row in 0..horizon { paint.fill_row(edit frame, row, light.sky) }

  scroll = travelled / meter / parallax
  for block in scroll / block_width..=(scroll + frame.columns) / block_width {
    var rng = random.new(block)
    width = rng.between(4, block_width)
    floors = horizon * rng.between(25, 95) / 100
    wall = if rng.below(2) == 0 { light.near_tower } else { light.far_tower }
    left = block * block_width - scroll
    frame.put(left, horizon - floors - 1, "▄".repeat(width), ink(wall, light.sky))
    for row in horizon - floors..horizon {
      for column in 0..width {
        is_lit = column % 2 == 1 and column < width - 1 and rng.below(3) > 0
        frame.put(left + column, row, if is_lit { "▪" } else { " " }, ink(light.window, wall))
      }
    }
  }
}

// Draws what stands between a stop and the next. `left` is the column where the stop's bay ends.
pub fn draw_roadside(edit frame: Frame, horizon: Int, left: Int, stop: route.Stop) {
  draw_jacaranda(edit frame, horizon, left + 14 + 3 * Int(stop))
  draw_kiosk(edit frame, horizon, left + 58, kiosks[Int(stop)])
  draw_jacaranda(edit frame, horizon, left + 104 - 2 * Int(stop))
}

fn draw_jacaranda(edit frame: Frame, horizon: Int, column: Int) {
  frame.put(column - 2, horizon - 3, "░ ░░ ", upper_blossom)
  frame.put(column - 4, horizon - 2, " ░░  ░ ░ ", lower_blossom)
  frame.put(column, horizon - 1, "█", ink(trunk, trunk))
}

fn draw_kiosk(edit frame: Frame, horizon: Int, left: Int, kiosk: Kiosk) {
  frame.put(left, horizon - 2, " {kiosk.sign} ", bold(white, kiosk.color))
  frame.put(left, horizon - 1, "█{"▄".repeat(kiosk.sign.size)}█", ink(kiosk.color, kiosk_inside))
}
