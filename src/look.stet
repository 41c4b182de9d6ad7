// The screen's colors. The views have a background of their own, so that black blocks and white
// ones both show, whatever the terminal's theme.
import colors { ColorSupport }
import extra/tui { Style }
import ./paint { Paint }

// One color, for each kind of terminal. Those with fewer colors get one that's chosen by hand,
// since the nearest to a paint may also be the nearest to the backdrop, or to another paint.
pub data Tone { red: u8, green: u8, blue: u8, of_256: u8, of_16: Basic }

// The 16 colors, in the order of their numbers. Text on one is black or else white.
pub table Basic | has_black_ink: Bool {
  black         | false
  dark_red      | false
  dark_green    | false
  dark_yellow   | true
  dark_blue     | false
  dark_magenta  | false
  dark_cyan     | false
  light_gray    | true
  dark_gray     | false
  red           | false
  green         | false
  yellow        | true
  blue          | false
  magenta       | true
  cyan          | true
  white         | true
}

pub fn Tone.new(red: u8, green: u8, blue: u8, of_256: u8, of_16: Basic) -> Tone {
  Tone { red, green, blue, of_256, of_16 }
}

pub const backdrop = Tone(52, 60, 76, 237, :black)
pub const grid_dot = Tone(92, 102, 122, 60, :dark_gray)
pub const alarm = Tone(255, 40, 220, 200, :dark_magenta)
pub const white = Tone(255, 255, 255, 231, :white)
pub const black = Tone(0, 0, 0, 16, :black)

pub const plain = Style {}
pub const muted = Style { dim: true }
pub const good = Style { color: :green, bold: true }
pub const warning = Style { color: :yellow, bold: true }
pub const selected = Style { reverse: true, bold: true }

// All the colors of one paint. `gap_of_256` is for an unfilled cell, on a terminal with 256 colors.
type PaintColors { tone: Tone, gap_of_256: u8 }

table colors_of(paint: Paint) -> PaintColors {
  :only(:red)    => PaintColors { tone: Tone(214, 44, 40, 160, :red), gap_of_256: 88 }
  :only(:orange) => PaintColors { tone: Tone(245, 134, 36, 208, :dark_yellow), gap_of_256: 130 }
  :only(:yellow) => PaintColors { tone: Tone(250, 212, 44, 220, :yellow), gap_of_256: 100 }
  :only(:green)  => PaintColors { tone: Tone(48, 166, 76, 71, :dark_green), gap_of_256: 29 }
  :only(:blue)   => PaintColors { tone: Tone(36, 116, 226, 32, :blue), gap_of_256: 24 }
  :only(:pink)   => PaintColors { tone: Tone(246, 174, 196, 218, :magenta), gap_of_256: 132 }
  :only(:brown)  => PaintColors { tone: Tone(134, 86, 50, 95, :dark_red), gap_of_256: 52 }
  :only(:black)  => PaintColors { tone: Tone(12, 12, 14, 232, :dark_gray), gap_of_256: 234 }
  :only(:gray)   => PaintColors { tone: Tone(150, 154, 158, 247, :light_gray), gap_of_256: 243 }
  :only(:white)  => PaintColors { tone: Tone(244, 244, 240, 255, :white), gap_of_256: 103 }
  :any_color     => PaintColors { tone: Tone(110, 200, 190, 79, :cyan), gap_of_256: 66 }
}

pub fn of_paint(paint: Paint) -> Tone { colors_of(paint).tone }

type Percent = Int where 0 <= it <= 100

// How far true color is mixed toward another tone. These don't change what a terminal with fewer
// colors shows, which each function below chooses for itself.
const gap_share: Percent = 45           // from the backdrop to the paint
const ring_share: Percent = 70          // from the backdrop to the paint
const outline_share: Percent = 65       // from a block's color to its ink
const cursor_share: Percent = 70        // from what's seen to its ink
const cursor_layer_share: Percent = 14  // from what's seen to white
const far_side_share: Percent = 50      // from what's seen to black

// An unfilled cell is a faded version of its paint, except with 16 colors, where none is to spare.
pub fn of_gap(paint: Paint) -> Tone {
  PaintColors { tone, gap_of_256 } = colors_of(paint)
  Tone { ..backdrop.toward(tone, gap_share), of_256: gap_of_256, of_16: tone.of_16 }
}

// The `o` that shows the paint in the layer below. With fewer colors, it's the paint's own color.
pub fn of_ring(paint: Paint) -> Tone {
  tone = of_paint(paint)
  Tone { ..backdrop.toward(tone, ring_share), of_256: tone.of_256, of_16: tone.of_16 }
}

// The outline on a block of this color. With fewer colors, it's plain black or white.
pub fn outline_on(tone: Tone) -> Tone {
  ink = tone.ink()
  Tone { ..tone.toward(ink, outline_share), of_256: ink.of_256, of_16: ink.of_16 }
}

// In a side view that's `full_depth` deep, what's farther away is darker, but only in true color.
pub fn at_depth(tone: Tone, depth: Size, full_depth: Size) -> Tone {
  tone.toward(black, far_side_share * depth / full_depth)
}

// How a side view marks the cursor's layer, on what's seen there or on empty space. With fewer
// colors, only empty space changes.
pub fn in_cursor_layer(seen: Tone?) -> Tone {
  if seen is some(tone) { return tone.toward(white, cursor_layer_share) }
  Tone { ..backdrop.toward(white, cursor_layer_share), of_256: 240, of_16: :dark_blue }
}

// The same for the cursor itself. With fewer colors, it's bright green over any part of the model.
pub fn at_cursor(seen: Tone?) -> Tone {
  if seen is some(tone) {
    return Tone { ..tone.toward(tone.ink(), cursor_share), of_256: 46, of_16: :green }
  }

  Tone { ..backdrop.toward(white, cursor_share), of_256: 251, of_16: :dark_cyan }
}

// Only true color can be mixed. Other terminals keep this tone, whatever the share.
pub fn Tone.toward(self, other: Tone, share: Percent) -> Tone {
  Tone {
    ..self,
    red: mix(@red, other.red, share),
    green: mix(@green, other.green, share),
    blue: mix(@blue, other.blue, share),
  }
}

fn mix(from: Int, to: Int, share: Percent) -> u8 { u8(from + (to - from) * share / 100) }

// Black or white, whichever is easier to read on this color.
pub fn Tone.ink(self) -> Tone {
  brightness = (3 * Int(@red) + 6 * Int(@green) + Int(@blue)) / 10
  Tone {
    ..if brightness > 128 { black } else { white },
    of_16: if @of_16.has_black_ink { :black } else { :white },
  }
}

pub fn Tone.shown(self, palette: ColorSupport) -> tui.Color {
  match palette {
    :ansi16 => :numbered(u8(Int(@of_16)))
    :ansi256 => :numbered(@of_256)
    :true_color | :no_color | :plain => :rgb(@red, @green, @blue)
  }
}

pub fn Tone.on(self, background: Tone, palette: ColorSupport) -> Style {
  Style { color: @shown(palette), background: background.shown(palette) }
}

// A style with this background, and text that can be read on it.
pub fn Tone.swatch(self, palette: ColorSupport) -> Style { @ink().on(self, palette) }
