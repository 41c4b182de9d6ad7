import ./helpers { box_of, full_box, model_of }
import ./model { Model }
import ./planner { make_plan }
import ./toy_box { ToyBox }

test "the steps show each layer, its pieces and its problems" {
  model = model_of(["RRR/RRR", "BB.Y/...Y", "GGGG/.....K", "", "W"])
  box = box_of([
    (:red, :two_by_three, 5),
    (:blue, :one_by_one, 2),
    (:yellow, :one_by_two, 1),
    (:green, :one_by_four, 1),
    (:white, :one_by_one, 1),
  ])

  expect booklet(make_plan(model, box)) == """
    BUILDING STEPS
    6 blocks, 1 would fall off, 1 cell unfilled

    Take these out of the box:
      1 × red 2x3 (R)
      1 × yellow 1x2 (Y)
      1 × green 1x4 (G)
      2 × blue 1x1 (B)
      1 × white 1x1 (W)

    {legend}

    STEP 1 OF 4 (layer 1)
         1  2  3  4  5  6
      A ┌R──────┐ ·  ·  ·
      B └───────┘ ·  ·  ·
      1 × red 2x3 (R): A1-B3

    STEP 2 OF 4 (layer 2)
         1  2  3  4  5  6
      A [B][B] o ┌Y┐ ·  ·
      B  o  o  o └─┘ ·  ·
      1 × yellow 1x2 (Y): A4-B4
      2 × blue 1x1 (B): A1, A2
      Hold in place until a later step joins them on: A4-B4

    STEP 3 OF 4 (layer 3)
         1  2  3  4  5  6
      A [G─────────] ·  ·
      B  ·  ·  ·  o  ·  ?
      1 × green 1x4 (G): A1-A4
      Left unfilled: B6

    STEP 4 OF 4 (layer 5)
         1  2  3  4  5  6
      A !W] ·  ·  ·  ·  ·
      B  ·  ·  ·  ·  ·  ·
      1 × white 1x1 (W): A1
      Would fall off: A1

    """
}

expect booklet(make_plan(Model.new(), full_box(1))) == "Nothing has been painted yet.\n"

expect booklet(make_plan(model_of(["R"]), ToyBox.new()))
  .contains("nothing, since no block in it fits")

test "a long list of places is wrapped to fit the paper" {
  text = booklet(make_plan(model_of(["R".repeat(24)]), box_of([(:red, :one_by_one, 24)])))
  expect text.lines().all(line => line.char_count() <= page_width) and text.contains("A23, A24\n")
}
