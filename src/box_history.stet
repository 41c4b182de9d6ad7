// The history that lets a change to a count be undone. It only knows of changes that are finished,
// and leaves it to the App to change the box.
import ./built { Built }
import ./toy_box { Count, Piece, ToyBox }

// The count that would take a change back.
pub data Reversal { piece: Piece, count: Count }

pub type BoxHistory { past: List<Reversal> = [], future: List<Reversal> = [] }

pub fn BoxHistory.new() -> BoxHistory { BoxHistory {} }

// Both have the same changes to undo.
pub spec fn BoxHistory.has_same_past(self, other: BoxHistory) -> Bool { @past == other.past }

// A count that stays as it was isn't a change, so it keeps what could be redone.
pub fn BoxHistory.record(edit self, piece: Piece, before: Count, after: Count) {
  if before == after { return }
  @past.push(Reversal { piece, count: before })
  @future.clear()
}

// Returns the count to put back, or none if there's nothing to undo. If too many are built in, it
// fails, and the change can still be undone later.
pub fn BoxHistory.undo(edit self, box: ToyBox, built: Built) -> Reversal? {
  claim if fails { identical(self, old self) }

  // Whatever has been marked since the change, only too low a count is refused.
  claim if (old @past).last() is some(last) and last.count >= built.count(last.piece) {
    succeeds and result == last
  }

  move_last(edit @past, edit @future, box, built)
}

pub fn BoxHistory.redo(edit self, box: ToyBox, built: Built) -> Reversal? {
  claim if fails { identical(self, old self) }

  move_last(edit @future, edit @past, box, built)
}

// Takes the last reversal from one list, and gives the other what would take that back in turn.
fn move_last(
  edit from: List<Reversal>,
  edit to: List<Reversal>,
  box: ToyBox,
  built: Built,
) -> Reversal? {
  last = try from.last()
  built.check_count(last.piece, last.count)
  to.push(Reversal { ..last, count: box.count(last.piece) })
  from.pop()
}
