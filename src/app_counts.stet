// The commands that choose a piece and change its count, and their undo.
part of app

// A number that's being typed for the chosen piece. All of its keys are one change, so the history
// only hears of it from `end_number`.
pub data TypedNumber {
  // This may be too low to be the piece's count.
  value: Count,
  count_before: Count,
}

pub fn App.choose_piece(edit self, shapes: Int = 0, colors: Int = 0) {
  @end_number()
  shape = Shape.all.get(Int(@chosen_piece.shape) + shapes) else return
  color = Color.all.get(Int(@chosen_piece.color) + colors) else return
  @chosen_piece = Piece { shape, color }
}

// The first digit that's typed replaces the chosen piece's count, and the rest add to it.
pub fn App.type_digit(edit self, digit: Int) { @type_number((@typed?.value else 0) * 10 + digit) }

pub fn App.delete_digit(edit self) { @type_number((@typed?.value else @chosen_count()) / 10) }

pub fn App.add_to_count(edit self, change: Int) { @replace_count(@chosen_count() + change) }

pub fn App.clear_count(edit self) { @replace_count(0) }

fn App.chosen_count(self) -> Count { @box.count(@chosen_piece) }

// A key that would take the number out of its range does nothing. While the number is too low, the
// box has the count from before it, since the box may be planned or saved at any moment.
fn App.type_number(edit self, number: Int) {
  value = Count.of(number) else return
  count_before = @typed?.count_before else @chosen_count()
  @typed = TypedNumber { value, count_before }
  @set_count(@chosen_piece, if value < @built.count(@chosen_piece) { count_before } else { value })
}

fn App.end_number(edit self) {
  typed = @typed.take() else return
  @built.check_count(@chosen_piece, typed.value) catch e { return @refuse(e) }
  @box_history.record(@chosen_piece, before: typed.count_before, after: typed.value)
}

// This is a change of its own, apart from any number that's typed before or after it.
fn App.replace_count(edit self, number: Int) {
  @end_number()
  count = Count.of(number) else return
  @built.check_count(@chosen_piece, count) catch e { return @refuse(e) }
  @box_history.record(@chosen_piece, before: @chosen_count(), after: count)
  @set_count(@chosen_piece, count)
}

pub fn App.undo_count(edit self) {
  claim @model == old @model and identical(@paint_history, old @paint_history)

  @end_number()
  reversal = @box_history.undo(@box, @built) catch e { return @refuse(e) }
  if reversal is some(found) { @set_count(found.piece, found.count) }
}

pub fn App.redo_count(edit self) {
  claim @model == old @model and identical(@paint_history, old @paint_history)

  @end_number()
  reversal = @box_history.redo(@box, @built) catch e { return @refuse(e) }
  if reversal is some(found) { @set_count(found.piece, found.count) }
}

// Every edit of the box comes through here. It also chooses the piece, so that the edit is seen.
fn App.set_count(edit self, piece: Piece, count: Count) {
  proved require count >= @built.count(piece) and (@typed is none or piece == @chosen_piece)

  @box.set(piece, count)
  @chosen_piece = piece
  @edit_count += 1
}

// The harm: a count that's lost for good. However many numbers a change goes through, one undo
// brings back the box and the history from before it, so the next undo does the same for the change
// before.
pub fn undo_takes_back_any_change(
  before: App,
  numbers: [Count],
  is_typed: Bool,
  moves_on: Bool,
) -> ProofOnly<Bool> {
  require before.typed is none
  require numbers.last() is some(last)
    and last != before.chosen_count()
    and last >= before.built.count(before.chosen_piece)
  claim result

  var app = copy before
  if is_typed {
    for at, number in numbers {
      invariant app.chosen_piece == before.chosen_piece
        and identical(app.built, before.built)
        and identical(app.box_history, before.box_history)
      invariant every other: Piece {
        (at > 0 and other == app.chosen_piece) or app.box.count(other) == before.box.count(other)
      }

      invariant if at == 0 {
        app.typed is none
      } else {
        app.typed == TypedNumber { value: numbers[at - 1], count_before: before.chosen_count() }
      }

      app.type_number(number)
    }
  } else {
    app.replace_count(numbers[numbers.size - 1])
  }

  if moves_on { app.choose_piece(shapes: 1) }
  app.undo_count()

  // Taking these one at a time makes the proof quicker and steadier.
  prove app.box_history.has_same_past(before.box_history) by { cases is_typed }
  prove app.chosen_piece == before.chosen_piece by { cases is_typed }
  prove app.box.count(before.chosen_piece) == before.chosen_count() by { cases is_typed }
  proof_only(
    app.chosen_piece == before.chosen_piece
      and app.box_history.has_same_past(before.box_history)
      and app.typed is none
      and every piece: Piece { app.box.count(piece) == before.box.count(piece) }
  )
}
