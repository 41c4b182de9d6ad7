// The screen's colors. The views have a background of their own, so that black blocks and white
// ones both show, whatever the terminal's theme.
import extra/tui { Style }
import ./paint { Paint }

pub data Rgb { red: u8, green: u8, blue: u8 }

pub fn Rgb.new(red: u8, green: u8, blue: u8) -> Rgb { Rgb { red, green, blue } }

pub const backdrop = Rgb(52, 60, 76)
pub const grid_dot = Rgb(92, 102, 122)
pub const alarm = Rgb(255, 40, 220)
pub const white = Rgb(255, 255, 255)
pub const black = Rgb(0, 0, 0)

pub const plain = Style {}
pub const muted = Style { dim: true }
pub const good = Style { color: :green, bold: true }
pub const warning = Style { color: :yellow, bold: true }
pub const selected = Style { reverse: true, bold: true }

pub table of_paint(paint: Paint) -> Rgb {
  :only(:red)    => Rgb(214, 44, 40)
  :only(:orange) => Rgb(245, 134, 36)
  :only(:yellow) => Rgb(250, 212, 44)
  :only(:green)  => Rgb(48, 166, 76)
  :only(:blue)   => Rgb(36, 116, 226)
  :only(:pink)   => Rgb(246, 174, 196)
  :only(:brown)  => Rgb(134, 86, 50)
  :only(:black)  => Rgb(12, 12, 14)
  :only(:gray)   => Rgb(150, 154, 158)
  :only(:white)  => Rgb(244, 244, 240)
  :any_color     => Rgb(110, 200, 190)
}

// An unfilled cell is a faded version of its paint.
pub fn of_gap(paint: Paint) -> Rgb { backdrop.toward(of_paint(paint), 45) }

type Percent = Int where 0 <= it <= 100

pub fn Rgb.toward(self, other: Rgb, share: Percent) -> Rgb {
  Rgb(mix(@red, other.red, share), mix(@green, other.green, share), mix(@blue, other.blue, share))
}

fn mix(from: Int, to: Int, share: Percent) -> u8 { u8(from + (to - from) * share / 100) }

// Black or white, whichever is easier to read on this color.
pub fn Rgb.ink(self) -> Rgb {
  brightness = (3 * Int(@red) + 6 * Int(@green) + Int(@blue)) / 10
  if brightness > 128 { black } else { white }
}

pub fn Rgb.on(self, background: Rgb) -> Style {
  Style {
    color: :rgb(@red, @green, @blue),
    background: :rgb(background.red, background.green, background.blue),
  }
}

// A style with this background, and text that can be read on it.
pub fn Rgb.swatch(self) -> Style { @ink().on(self) }
