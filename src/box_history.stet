// The history that lets a change to a count be undone.
import ./built { Built }
import ./toy_box { Count, Piece, ToyBox }

// The count that would take a change back.
type Reversal { piece: Piece, count: Count }

pub type BoxHistory {
  past: List<Reversal> = [],
  future: List<Reversal> = [],
  // A number takes several keys, and only at its end is it known whether it changed anything.
  unfinished: Reversal? = none,
}

pub fn BoxHistory.new() -> BoxHistory { BoxHistory {} }

pub fn BoxHistory.is_mid_change(self) -> Bool { @unfinished is not none }

// Abandoning the change that's under way would leave enough for what's built.
pub spec fn BoxHistory.can_abandon(self, built: Built) -> Bool {
  if @unfinished is some(reversal) { reversal.count >= built.count(reversal.piece) }
}

// The counts that one piece is given are all one change, until that's finished.
pub fn BoxHistory.apply(edit self, edit box: ToyBox, piece: Piece, count: Count) {
  if @unfinished?.piece != piece {
    @finish_change(box)
    @unfinished = Reversal { piece, count: box.count(piece) }
  }

  box.set(piece, count)
}

pub fn BoxHistory.finish_change(edit self, box: ToyBox) {
  reversal = @unfinished.take() else return
  if box.count(reversal.piece) == reversal.count { return }
  @past.push(reversal)
  @future.clear()
}

// Takes back a change that isn't finished, and leaves no trace of it.
pub fn BoxHistory.abandon_change(edit self, edit box: ToyBox) {
  reversal = @unfinished.take() else return
  box.set(reversal.piece, reversal.count)
}

// Returns the piece whose count it changed, or none if there's nothing to undo. If too many are
// built in, it fails, and the change can still be undone later.
pub fn BoxHistory.undo(edit self, edit box: ToyBox, built: Built) -> Piece? {
  claim if fails and not (old self).is_mid_change() { identical(self, old self) and box == old box }

  @finish_change(box)
  last = try @past.last()
  @future.push(restore(edit box, built, last))
  _ = @past.pop()
  last.piece
}

pub fn BoxHistory.redo(edit self, edit box: ToyBox, built: Built) -> Piece? {
  claim if fails and not (old self).is_mid_change() { identical(self, old self) and box == old box }

  @finish_change(box)
  next = try @future.last()
  @past.push(restore(edit box, built, next))
  _ = @future.pop()
  next.piece
}

// Returns what would take that back in turn.
fn restore(edit box: ToyBox, built: Built, reversal: Reversal) -> Reversal {
  built.check_count(reversal.piece, reversal.count)
  replaced = Reversal { ..reversal, count: box.count(reversal.piece) }
  box.set(reversal.piece, reversal.count)
  replaced
}

// The harm: a count that's lost for good. However many counts a change goes through, one undo
// brings back the box and the history from before it, so the next undo does the same for the change
// before.
pub fn undo_takes_back_any_change(
  first_history: BoxHistory,
  first_box: ToyBox,
  built: Built,
  piece: Piece,
  counts: [Count],
) -> ProofOnly<Bool> {
  require not first_history.is_mid_change()
  require first_box.count(piece) >= built.count(piece)
  require counts.last() is some(last) and last != first_box.count(piece)
  claim result

  var history = copy first_history, box = copy first_box
  for at, count in counts {
    invariant every other: Piece { other == piece or box.count(other) == first_box.count(other) }
    invariant if at == 0 {
      history.unfinished is none and box.count(piece) == first_box.count(piece)
    } else {
      history.unfinished == Reversal { piece, count: first_box.count(piece) }
        and box.count(piece) == counts[at - 1]
    }

    history.apply(edit box, piece, count)
  }

  chosen = history.undo(edit box, built) catch _ { return proof_only(false) }
  proof_only(
    chosen == piece
      and history.past == first_history.past
      and not history.is_mid_change()
      and every other: Piece { box.count(other) == first_box.count(other) }
  )
}
