// The game's colors, which are all from the 256 that most terminals have. One that belongs to
// a single thing on the screen is named in the module that draws it.
import extra/tui { Frame, Style }
import ./fleet { Bus }

pub const black: u8 = 16
pub const white: u8 = 231
pub const gray: u8 = 245
pub const dark_gray: u8 = 240
pub const yellow: u8 = 220
pub const red: u8 = 203
pub const green: u8 = 84
pub const tarmac: u8 = 236

// A face has to show against what's behind it, so there are two colors of skin.
pub const skin_on_dark: u8 = 173
pub const skin_on_light: u8 = 52

pub data Livery { body: u8, trim: u8 }

// A terminal with 16 colors shows the nearest that it has. Simba's orange is dark enough to become
// red there, and not the player's yellow.
pub table livery(bus: Bus) -> Livery {
  :player => Livery { body: 226, trim: 196 }
  :simba  => Livery { body: 166, trim: 46 }
  :moxie  => Livery { body: 207, trim: 51 }
  :baraka => Livery { body: 45, trim: 226 }
}

pub fn ink(color: u8, background: u8 = black) -> Style {
  Style { color: :numbered(color), background: :numbered(background) }
}

pub fn bold(color: u8, background: u8 = black) -> Style {
  Style { ..ink(color, background), bold: true }
}

pub fn fill_row(edit frame: Frame, row: Int, background: u8) {
  frame.put(0, row, " ".repeat(frame.columns), ink(white, background))
}

// Lists keys along a row, each with what it does.
pub fn draw_keys(edit frame: Frame, row: Int, keys: [(Str, Str)]) {
  frame.put(0, row, " ", ink(gray))
  for (key, action) in keys {
    frame.append(key, bold(white))
    frame.append(" {action}   ", ink(gray))
  }
}
