// On a small terminal, the slice, the side views and the box scroll to keep the cursor near their
// middle.

// The first of `count` columns or rows to draw, where there's only room for some of them.
pub fn first_in_sight(cursor: Int, count: Int, room: Int) -> Int {
  max(0, min(cursor - room / 2, count - room))
}
