// The colors of blocks, and the paints that ask for them.

pub table Color | letter: Char {
  red           | 'R'
  orange        | 'O'
  yellow        | 'Y'
  green         | 'G'
  blue          | 'B'
  pink          | 'P'
  brown         | 'N'
  black         | 'K'
  gray          | 'E'
  white         | 'W'
}

pub type Paint = only(Color) | any_color

pub fn Paint.accepts(self, color: Color) -> Bool {
  match self {
    :only(wanted) => color == wanted
    :any_color => true
  }
}

pub fn Paint.name(self) -> Str {
  match self {
    :only(color) => color.name
    :any_color => "any color"
  }
}

pub fn Paint.letter(self) -> Char {
  match self {
    :only(color) => color.letter
    :any_color => '*'
  }
}

pub fn all_paints() -> List<Paint> {
  Color.all.map(color => Paint.only(color)) + [Paint.any_color]
}

test "each paint has its own letter" {
  expect Set.of(all_paints().map(paint => paint.letter())).size == all_paints().size
}
