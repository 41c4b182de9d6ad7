// The kinds of block, and how many of each the family owns.
import ./paint { Color }

pub type Studs = Int where 1 <= it <= 10

pub table Shape | width: Studs | length: Studs {
  one_by_one    | 1            | 1
  one_by_two    | 1            | 2
  one_by_three  | 1            | 3
  one_by_four   | 1            | 4
  one_by_six    | 1            | 6
  one_by_eight  | 1            | 8
  one_by_ten    | 1            | 10
  two_by_two    | 2            | 2
  two_by_three  | 2            | 3
  two_by_four   | 2            | 4
  two_by_six    | 2            | 6
  two_by_eight  | 2            | 8
  two_by_ten    | 2            | 10
}

pub fn Shape.label(self) -> Text { "{@width}x{@length}" }

pub fn Shape.area(self) -> Int { @width * @length }

pub data Piece { shape: Shape, color: Color }

pub fn Piece.label(self) -> Text { "{@color.name} {@shape.label()}" }

pub fn all_pieces() -> List<Piece> {
  Color.all.flat_map(color => Shape.all.map(shape => Piece { shape, color }))
}

// That's more than the space has cells, so no model could use more.
pub const max_count = 9999

pub type Count = Int where 0 <= it <= max_count

pub type ToyBox { counts: [[Count; Shape.all.size]; Color.all.size] }

pub ToyBox is Equal

pub fn ToyBox.new() -> ToyBox { ToyBox { counts: [[0; Shape.all.size]; Color.all.size] } }

pub fn ToyBox.count(self, piece: Piece) -> Count { @counts[Int(piece.color)][Int(piece.shape)] }

pub fn ToyBox.set(edit self, piece: Piece, count: Count) {
  claim @count(piece) == count
  claim every other: Piece { other == piece or @count(other) == (old self).count(other) }

  @counts[Int(piece.color)][Int(piece.shape)] = count
}

pub fn ToyBox.total(self) -> Int { all_pieces().sum(piece => @count(piece)) }

test "a shape's label tells it from the others" {
  expect Set.of(Shape.all.map(shape => shape.label())).size == Shape.all.size
}
