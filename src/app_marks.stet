// The commands that mark a step as built, and take the mark off again.
part of app

// Marks the step for this layer, and every step before it.
pub fn App.mark_built(edit self, layer: Layer) {
  require @is_planned() and not @built.has(layer)
  claim @plan == old @plan and @built.height == layer + 1

  // Planning the same painting and box again gives this plan back.
  claim make_plan(@model, @box, @built) == old @plan

  @end_number()
  @built = Built.up_to(@plan, layer)
}

// How many layers stay built if the step for this layer is taken apart. Any empty layers under it
// were only built because it was.
fn App.height_below(self, layer: Layer) -> Height {
  if steps_of(@plan).last_where(step => step.layer < layer) is some(below) {
    below.layer + 1
  } else {
    0
  }
}

// Whether `take_apart` would plan the freed steps again. It does, unless the plan is still a sound
// one for the latest marking, and some step stays built.
pub fn App.would_plan_again(self, layer: Layer) -> Bool {
  marked = @built.marked_plan else return true
  not (marked.is_for(@model, @box) and @plan.is_sound() and @height_below(layer) > 0)
}

// Takes the marks off the step for this layer and every later one.
pub fn App.take_apart(edit self, layer: Layer) {
  require @is_planned() and @built.has(layer)
  claim @built.height <= layer
  claim every block in old @built.blocks {
    if block.corner.layer < layer { @built.blocks.has(block) and @plan.blocks.has(block) }
  }

  // The harm: a slip of the finger that spoils a good printout.
  claim if @built.height > 0
      and (old @plan).is_sound()
      and old @built.marked_plan is some(marked)
      and marked.model == @model
      and marked.box == @box {
    @plan == old @plan and make_plan(@model, @box, @built) == old @plan
  }

  // Or that spoils one without a warning.
  claim (old self).would_plan_again(layer) or @plan == old @plan

  is_kept = not @would_plan_again(layer)
  height = @height_below(layer)
  @end_number()
  lowered = @built.lowered_to(height)
  @built = if height > 0 and @built.marked_plan is some(marked) {
    // A new plan is for the marking's painting and box, since the next `y` compares with those too.
    plan = if is_kept { @plan } else { make_plan(marked.model, marked.box, lowered) }
    Built.up_to(plan, height - 1)
  } else {
    lowered
  }

  @plan = make_plan(@model, @box, @built)
}
