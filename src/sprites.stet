// The vehicles, seen from the side. Each is four rows high, and one column for each meter.
import extra/tui { Frame, Style }
import ./fleet { Bus }
import ./paint { Livery, black, bold, ink, skin_on_dark, tarmac, white, yellow }
import ./road { Kind }

pub const height = 4

const glass: u8 = 17

// Each character of `shape` is drawn in the style that `paints` has in the same place. Where that's
// a space, the road shows through.
data Sprite { shape: [Str; 4], paints: [Str; 4] }

fn style_of(letter: Char, livery: Livery) -> Style? {
  match letter {
    'b' => ink(livery.body, tarmac)
    'B' => bold(black, livery.body)
    't' => ink(livery.trim, tarmac)
    'T' => ink(black, livery.trim)
    'g' => ink(skin_on_dark, glass)
    'w' => ink(white, tarmac)
    's' => ink(skin_on_dark, tarmac)
    else => none
  }
}

fn sprite(kind: Kind) -> Sprite {
  match kind {
    :matatu(_) => Sprite {
      shape: ["▗▄▄▄▄▄▄▄▄▄▄▄▖ ", "█       ▕▏█●█▖", "             ▪", "▀▀●▀▀▀▀▀▀▀●▀▀▀"],
      paints: ["bbbbbbbbbbbbb ", "bgggggggBBbgbb", "BBBBBBBBBBBBBB", "ttwtttttttwttt"],
    }
    :lorry => Sprite {
      shape: ["▄▄▄▄▄▄▄▄▄▄     ", "  MAHINDI ▗█●█▖", "██████████▐████", "▀●●▀▀▀▀▀▀▀▀▀●▀▀"],
      paints: ["bbbbbbbbbb     ", "BBBBBBBBBBttgtt", "bbbbbbbbbbttttt", "twwtttttttttwtt"],
    }
    :car => Sprite {
      shape: ["         ", "  ▄▄▄▄▄  ", "▄▟█ ● █▙▄", "▀●▀▀▀▀▀●▀"],
      paints: ["         ", "  bbbbb  ", "bbbgggbbb", "bwbbbbbwb"],
    }
    :tuk_tuk => Sprite {
      shape: ["      ", "▄▄▄▄▄ ", "█● ●▐▖", "▀●▀▀▀●"],
      paints: ["      ", "ttttt ", "bgggbb", "bwbbbw"],
    }
    :handcart => Sprite {
      shape: ["        ", "       ●", "▟███▙ /█", "▀▀●▀▀▀/\\"],
      paints: ["        ", "       s", "ttttt bw", "bbwbbbss"],
    }
  }
}

table livery_of(kind: Kind) -> Livery {
  :matatu(bus) => paint.livery(bus)
  :lorry       => Livery { body: 101, trim: 67 }
  :car         => Livery { body: 250, trim: 250 }
  :tuk_tuk     => Livery { body: 131, trim: 144 }
  :handcart    => Livery { body: 137, trim: 70 }
}

// `left` and `top` are the sprite's corner.
pub fn draw(edit frame: Frame, kind: Kind, left: Int, top: Int) {
  Sprite { shape, paints } = sprite(kind)
  for row in 0..height {
    for column, char in shape[row].char_list() {
      style = style_of(Char(paints[row][column]), livery_of(kind)) else continue
      frame.put(left + column, top + row, "{char}", style)
    }
  }
}

// The column of a matatu's door, from its tail.
pub const door_column = 8

// Adds what changes about a matatu. Each window shows two seats.
pub fn draw_details(
  edit frame: Frame,
  bus: Bus,
  load: Int,
  is_door_open: Bool,
  left: Int,
  top: Int,
) {
  frame.put(left + 2, top + 2, bus.title.upper_ascii(), bold(black, paint.livery(bus).body))
  frame.put(
    left + 1,
    top + 1,
    "●".repeat(load / 2) + "•".repeat(load % 2),
    ink(skin_on_dark, glass),
  )
  if is_door_open {
    frame.put(left + door_column, top, "/\\", bold(yellow, tarmac))
    frame.put(left + door_column, top + 1, "  ", ink(white, black))
  }
}

test "each sprite is as long as its vehicle" {
  kind: Kind = each(:matatu(:player), :lorry, :car, :tuk_tuk, :handcart)
  Sprite { shape, paints } = sprite(kind)
  row = each(0..height)
  expect shape[row].char_count() * 100 == road.length(kind)
  expect paints[row].size == shape[row].char_count()
}
