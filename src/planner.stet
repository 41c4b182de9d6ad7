// Chooses the blocks for a model.
import random
import ./block { Block }
import ./built { Built, keeps }
import ./joins { Group, is_group_of }
import ./laying { Taste, fill, hardest_first }
import ./model { Model }
import ./plan { Plan }
import ./repair { repair }
import ./toy_box { ToyBox }
import ./workbench { Workbench }

// The same arguments always give the same plan, so a build can be finished another day. The built
// blocks have to fit the model and the box.
pub fn make_plan(model: Model, box: ToyBox, built: Built) -> Plan {
  claim result.model == model and result.box == box

  // A tie for the most studs goes to the group that starts lowest, and then farthest back and left.
  claim every rival: Group {
    if is_group_of(rival, result.blocks) { result.outranks(rival) }
  }

  claim keeps(result, built.height, built.blocks)
  claim if built.marked_plan is some(marked) and marked.model == model and marked.box == box {
    result == marked
  }

  if built.marked_plan is some(marked) and marked.is_for(model, box) { return marked }

  blocks = built.blocks + lay_the_rest(model, box, built)
  Plan.in_order(model, box, blocks) catch e { panic("the planner broke a rule: {e.name}") }
}

// Chooses the blocks for the layers that aren't built.
fn lay_the_rest(model: Model, box: ToyBox, built: Built) -> List<Block> {
  claim every block in result { not built.has(block.corner.layer) }

  var bench = Workbench.new(model, box, built), rng = random.new(1)
  cells = hardest_first(bench.model, bench.model.painted_cells())
  fill(edit bench, cells, Taste {}, edit rng)
  repair(edit bench, cells, edit rng)

  // A repair in one place may have freed a piece that fits a gap in another.
  fill(edit bench, cells, Taste {}, edit rng)
  bench.blocks.filter(block => not built.has(block.corner.layer))
}
