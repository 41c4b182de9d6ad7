// The commands that choose a piece and change its count, and their undo.
part of app

pub fn App.choose_piece(edit self, shapes: Int = 0, colors: Int = 0) {
  @end_number()
  shape = Shape.all.get(Int(@chosen_piece.shape) + shapes) else return
  color = Color.all.get(Int(@chosen_piece.color) + colors) else return
  @chosen_piece = Piece { shape, color }
}

// The first digit that's typed replaces the chosen piece's count, and the rest add to it.
pub fn App.type_digit(edit self, digit: Int) { @type_number((@typed else 0) * 10 + digit) }

pub fn App.delete_digit(edit self) { @type_number((@typed else @chosen_count()) / 10) }

pub fn App.add_to_count(edit self, change: Int) { @replace_count(@chosen_count() + change) }

pub fn App.clear_count(edit self) { @replace_count(0) }

fn App.chosen_count(self) -> Int { @box.count(@chosen_piece) }

// A key that would take the number out of its range does nothing. While the number is too low, the
// box has the count from before it, since the box may be planned or saved at any moment.
fn App.type_number(edit self, number: Int) {
  count = Count.of(number) else return
  @typed = count
  if count < @built.count(@chosen_piece) {
    @box_history.abandon_change(edit @box)
  } else {
    @box_history.apply(edit @box, @chosen_piece, count)
  }

  @revision += 1
}

fn App.end_number(edit self) {
  @box_history.finish_change(@box)
  @built.check_count(@chosen_piece, @typed.take() else return) catch e { @refuse(e) }
}

// This is a change of its own, apart from any number that's typed before or after it.
fn App.replace_count(edit self, number: Int) {
  @end_number()
  count = Count.of(number) else return
  @built.check_count(@chosen_piece, count) catch e { return @refuse(e) }
  @box_history.apply(edit @box, @chosen_piece, count)
  @box_history.finish_change(@box)
  @revision += 1
}

pub fn App.undo_count(edit self) {
  claim @model == old @model and identical(@history, old @history)

  @end_number()
  piece = @box_history.undo(edit @box, @built) catch e { return @refuse(e) }
  @chosen_piece = piece else return
  @revision += 1
}

pub fn App.redo_count(edit self) {
  claim @model == old @model and identical(@history, old @history)

  @end_number()
  piece = @box_history.redo(edit @box, @built) catch e { return @refuse(e) }
  @chosen_piece = piece else return
  @revision += 1
}
