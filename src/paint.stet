// The game's colors. It paints its own night, whatever the terminal's background is.
import colors { ColorSupport }
import extra/tui { Color, Style }
import ./species { Species, Tint }

pub data Paint { red: u8, green: u8, blue: u8 }

fn hex(code: u32) -> Paint {
  Paint { red: u8.wrap(code >> 16), green: u8.wrap(code >> 8), blue: u8.wrap(code) }
}

pub const dark = hex(0x04050a)
pub const dawn = hex(0x27303f)
pub const panel = hex(0x11121a)
pub const flame = hex(0xffd24a)
pub const ember = hex(0xff7a1a)
pub const pin = hex(0x232c4d)
pub const memory = hex(0x4a5068)
pub const grass = hex(0xb08d45)
pub const stone = hex(0xc4ab90)
pub const leaf = hex(0x8aa84e)
pub const wood = hex(0xf0b673)
pub const bright = hex(0xfff4dc)
pub const muted = hex(0x969696)
pub const danger = hex(0xff5c4d)

// Smaller palettes have no dark browns, and would break the glow into rings of red and olive.
pub fn glow(palette: ColorSupport) -> Paint {
  hex(if palette is :true_color { 0x70350c } else { 0x484848 })
}

pub table eyeshine(tint: Tint) -> Paint {
  :amber => hex(0xffc41f)
  :green => hex(0x5cff8a)
  :red   => hex(0xff4538)
  :white => hex(0xf4f4f4)
}

pub table coat(animal: Species) -> Paint {
  :goat => hex(0xffffff)
  :fox  => hex(0xff8a4a)
  :deer => hex(0xd9b382)
  :wolf => hex(0xa9bddb)
}

// A share of 0 gives this color, and 1 gives the other.
pub fn Paint.mix(self, other: Paint, share: F64) -> Paint {
  Paint {
    red: mix_channel(@red, other.red, share),
    green: mix_channel(@green, other.green, share),
    blue: mix_channel(@blue, other.blue, share),
  }
}

fn mix_channel(from: u8, to: u8, share: F64) -> u8 {
  u8((F64(from) + (F64(to) - F64(from)) * share).to_int_clamped(0, 255))
}

fn Paint.color(self) -> Color { :rgb(@red, @green, @blue) }

pub fn Paint.on(self, background: Paint, bold: Bool = false) -> Style {
  Style { color: @color(), background: background.color(), bold }
}
