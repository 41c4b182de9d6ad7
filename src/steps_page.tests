import ./helpers { box_of, model_of }
import ./project { Project }
import ./view

const cut_off = "Picture cut off"

fn screen_of(edit session: ui.Session, edit app: App) -> Text {
  session.render((edit provider) => with ui.View = edit provider { view.show(edit app) }).text()
}

test "the whale's third step says that it's cut off, until the window is big enough" {
  whale = Project.whale()
  var app = App.new(whale.model, whale.box), session = ui.Session.new((60, 16))
  session.send_keys("\t\t  ")
  small = screen_of(edit session, edit app)
  expect small.contains("Step 3 of") and small.contains("{cut_off}: make the window bigger")

  session.resize((80, 24))
  expect not screen_of(edit session, edit app).contains(cut_off)
  session.resize((60, 16))
  expect screen_of(edit session, edit app) == small
}

test "an unfilled cell that's out of sight counts, and an empty one doesn't" {
  far_corners = "B" + "/".repeat(15) + ".".repeat(23) + "B"
  (layer, size, is_cut_off): (Str, (Int, Int), Bool) = each(
    (far_corners, (60, 16), true),
    (far_corners, (80, 24), false),
    ("B", (60, 16), false),
    ("B", (80, 24), false),
  )
  var app = App.new(model_of([layer]), box_of([(:blue, :one_by_one, 1)]))
  var session = ui.Session.new(size)
  session.send_keys("\t\t")
  expect screen_of(edit session, edit app).contains(cut_off) == is_cut_off
}
