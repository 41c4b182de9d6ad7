// The program's state, and what each command does to it. This module knows nothing about the
// screen.
import ./model { Model }
import ./paint { Color, Paint }
import ./space { Cell }
import ./toy_box { Count, Piece, Shape, ToyBox }

pub table Page | title: Str {
  paint        | "Paint"
  box          | "Toy box"
}

pub type App {
  pub readonly model: Model,
  pub readonly box: ToyBox,
  pub readonly page: Page = :paint,
  pub readonly cursor: Cell = Cell { column: 11, row: 7, layer: 0 },
  // With none, the brush erases.
  pub brush: Paint? = Paint.only(:blue),
  pub readonly chosen_piece: Piece = Piece { shape: :one_by_one, color: :red },
  // The first digit that's typed replaces the chosen piece's count, and the rest add to it.
  is_typing_count: Bool = false,
}

pub fn App.new() -> App { App { model: Model.new(), box: ToyBox.new() } }

pub fn App.turn_page(edit self, pages: Int) {
  @page = Page.all[(Int(@page) + pages).floor_mod(Page.all.size)]
  @is_typing_count = false
}

// The cursor stops at the edges.
pub fn App.move_cursor(edit self, columns: Int = 0, rows: Int = 0, layers: Int = 0) {
  @cursor = @cursor.moved(columns, rows, layers) else return
}

pub fn App.paint(edit self) { @model.set(@cursor, @brush) }

pub fn App.erase(edit self) { @model.set(@cursor, none) }

pub fn App.choose_piece(edit self, shapes: Int = 0, colors: Int = 0) {
  @is_typing_count = false
  shape = Shape.all.get(Int(@chosen_piece.shape) + shapes) else return
  color = Color.all.get(Int(@chosen_piece.color) + colors) else return
  @chosen_piece = Piece { shape, color }
}

pub fn App.type_digit(edit self, digit: Int) {
  typed = if @is_typing_count { @chosen_count() } else { 0 }
  @set_count(typed * 10 + digit)
  @is_typing_count = true
}

pub fn App.delete_digit(edit self) {
  @set_count(@chosen_count() / 10)
  @is_typing_count = true
}

pub fn App.add_to_count(edit self, change: Int) {
  @set_count(@chosen_count() + change)
  @is_typing_count = false
}

pub fn App.clear_count(edit self) { @set_count(0) }

fn App.chosen_count(self) -> Int { @box.count(@chosen_piece) }

// A key that would take the count out of its range does nothing.
fn App.set_count(edit self, count: Int) {
  if Count.of(count) is some(valid) { @box.set(@chosen_piece, valid) }
}
