// The commands that mark a step as built, and take the mark off again.
part of app

// Marks the step for this layer, and every step before it.
pub fn App.mark_built(edit self, layer: Layer) {
  require @is_planned() and not @built.has(layer)
  claim @plan == old @plan and @built.height == layer + 1

  // Planning the same painting and box again gives this plan back.
  claim make_plan(@model, @box, @built) == old @plan

  @end_number()
  @built = Built.up_to(@plan, layer)
}

// What becomes of the marked plan when a mark comes off.
type Unmarking =
  // The plan stays as it is, and lasts as a marked one does.
  | keep_plan(last_built: Layer)
  // The freed steps are planned again. The new marked plan is for the marking's painting and box,
  // since the next `y` compares with those too.
  | replace_plan(last_built: Layer, marked: read Plan)
  // No step stays built, or the file had no record of the latest marking.
  | forget_plan(height: Height)

// Decides what taking apart the step for this layer does, for both the warning and the deed.
fn App.unmarking(self, layer: Layer) -> Unmarking {
  // Each painted layer has a step. Any empty layers just under this one were only built because it
  // was.
  painted_layers = @plan.model.painted_cells().map(cell => cell.layer)
  last_built = painted_layers.filter(each => each < layer).max() else return :forget_plan(0)
  marked = @built.marked_plan else return :forget_plan(last_built + 1)
  if marked.is_for(@model, @box) and @plan.is_sound() {
    :keep_plan(last_built)
  } else {
    :replace_plan(last_built, marked)
  }
}

// Whether `take_apart` would plan the freed steps again.
pub fn App.would_plan_again(self, layer: Layer) -> Bool { @unmarking(layer) is not :keep_plan(_) }

// Takes the marks off the step for this layer and every later one.
pub fn App.take_apart(edit self, layer: Layer) {
  require @is_planned() and @built.has(layer)
  claim @built.height <= layer
  claim every block in old @built.blocks {
    if block.corner.layer < layer { @built.blocks.has(block) and @plan.blocks.has(block) }
  }

  // The harm: a slip of the finger that spoils a good printout.
  claim if @built.height > 0
      and (old @plan).is_sound()
      and old @built.marked_plan is some(marked)
      and marked.model == @model
      and marked.box == @box {
    @plan == old @plan and make_plan(@model, @box, @built) == old @plan
  }

  // Or that spoils one without a warning.
  claim (old self).would_plan_again(layer) or @plan == old @plan

  @end_number()
  @built = match @unmarking(layer) {
    :keep_plan(last_built) => Built.up_to(@plan, last_built)
    :replace_plan(last_built, marked) => {
      still_built = Built.new(last_built + 1, @built.blocks)
      Built.up_to(make_plan(marked.model, marked.box, still_built), last_built)
    }
    :forget_plan(height) => Built.new(height, @built.blocks)
  }

  @plan = make_plan(@model, @box, @built)
}
