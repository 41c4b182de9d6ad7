// The screen's colors. The views have a background of their own, so that black blocks and white
// ones both show, whatever the terminal's theme.
import colors { ColorSupport }
import extra/tui { Style }
import ./paint { Paint }

// One color, for each kind of terminal. Those with fewer colors get one that's chosen by hand,
// since the nearest to a paint may also be the nearest to the backdrop, or to another paint.
pub data Tone { red: u8, green: u8, blue: u8, of_256: u8, of_16: Basic }

// The 16 colors, in the order of their numbers.
pub type Basic =
  | black
  | dark_red
  | dark_green
  | dark_yellow
  | dark_blue
  | dark_magenta
  | dark_cyan
  | light_gray
  | dark_gray
  | red
  | green
  | yellow
  | blue
  | magenta
  | cyan
  | white

pub fn Tone.new(red: u8, green: u8, blue: u8, of_256: u8, of_16: Basic) -> Tone {
  Tone { red, green, blue, of_256, of_16 }
}

pub const backdrop = Tone(52, 60, 76, 237, :black)
pub const grid_dot = Tone(92, 102, 122, 60, :dark_gray)
pub const alarm = Tone(255, 40, 220, 200, :dark_magenta)
pub const white = Tone(255, 255, 255, 231, :white)
pub const black = Tone(0, 0, 0, 16, :black)

pub const plain = Style {}
pub const muted = Style { dim: true }
pub const good = Style { color: :green, bold: true }
pub const warning = Style { color: :yellow, bold: true }
pub const selected = Style { reverse: true, bold: true }

pub table of_paint(paint: Paint) -> Tone {
  :only(:red)    => Tone(214, 44, 40, 160, :red)
  :only(:orange) => Tone(245, 134, 36, 208, :dark_yellow)
  :only(:yellow) => Tone(250, 212, 44, 220, :yellow)
  :only(:green)  => Tone(48, 166, 76, 71, :dark_green)
  :only(:blue)   => Tone(36, 116, 226, 32, :blue)
  :only(:pink)   => Tone(246, 174, 196, 218, :magenta)
  :only(:brown)  => Tone(134, 86, 50, 95, :dark_red)
  :only(:black)  => Tone(12, 12, 14, 232, :dark_gray)
  :only(:gray)   => Tone(150, 154, 158, 247, :light_gray)
  :only(:white)  => Tone(244, 244, 240, 255, :white)
  :any_color     => Tone(110, 200, 190, 79, :cyan)
}

table faded_of_256(paint: Paint) -> u8 {
  :only(:red)    => 88
  :only(:orange) => 130
  :only(:yellow) => 100
  :only(:green)  => 29
  :only(:blue)   => 24
  :only(:pink)   => 132
  :only(:brown)  => 52
  :only(:black)  => 234
  :only(:gray)   => 243
  :only(:white)  => 103
  :any_color     => 66
}

// An unfilled cell is a faded version of its paint, except with 16 colors, where none is to spare.
pub fn of_gap(paint: Paint) -> Tone {
  tone = of_paint(paint)
  Tone { ..backdrop.toward(tone, 45), of_256: faded_of_256(paint), of_16: tone.of_16 }
}

// How a side view marks the cursor's layer, on what's seen there or on empty space.
pub fn in_cursor_layer(seen: Tone?) -> Tone {
  if seen is some(tone) { return tone.toward(white, 14) }
  Tone { ..backdrop.toward(white, 14), of_256: 240, of_16: :dark_blue }
}

// The same for the cursor itself.
pub fn at_cursor(seen: Tone?) -> Tone {
  if seen is some(tone) {
    return Tone { ..tone.toward(tone.ink(), 70), of_256: 46, of_16: :green }
  }

  Tone { ..backdrop.toward(white, 70), of_256: 251, of_16: :dark_cyan }
}

type Percent = Int where 0 <= it <= 100

// Only true color can be mixed. Other terminals get the tone that has the larger share.
pub fn Tone.toward(self, other: Tone, share: Percent) -> Tone {
  Tone {
    ..if share > 50 { other } else { self },
    red: mix(@red, other.red, share),
    green: mix(@green, other.green, share),
    blue: mix(@blue, other.blue, share),
  }
}

fn mix(from: Int, to: Int, share: Percent) -> u8 { u8(from + (to - from) * share / 100) }

// Black or white, whichever is easier to read on this color.
pub fn Tone.ink(self) -> Tone {
  brightness = (3 * Int(@red) + 6 * Int(@green) + Int(@blue)) / 10
  is_basic_light = @of_16 is :dark_yellow | :light_gray | :yellow | :magenta | :cyan | :white
  Tone {
    ..if brightness > 128 { black } else { white },
    of_16: if is_basic_light { :black } else { :white },
  }
}

pub fn Tone.shown(self, palette: ColorSupport) -> tui.Color {
  match palette {
    :ansi16 => :numbered(u8(Int(@of_16)))
    :ansi256 => :numbered(@of_256)
    :true_color | :no_color | :plain => :rgb(@red, @green, @blue)
  }
}

pub fn Tone.on(self, background: Tone, palette: ColorSupport) -> Style {
  Style { color: @shown(palette), background: background.shown(palette) }
}

// A style with this background, and text that can be read on it.
pub fn Tone.swatch(self, palette: ColorSupport) -> Style { @ink().on(self, palette) }
