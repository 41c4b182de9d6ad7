// Chooses the blocks for a model.
import random
import ./joins { Group, is_group_of }
import ./laying { Taste, fill, hardest_first }
import ./model { Model }
import ./plan { Plan }
import ./repair { repair }
import ./toy_box { ToyBox }
import ./workbench { Workbench }

// The same model and box always give the same plan, so a build can be finished another day.
pub fn make_plan(model: Model, box: ToyBox) -> Plan {
  claim result.model == model and result.box == box

  // A tie for the most studs goes to the group that starts lowest, and then farthest back and left.
  claim every rival: Group {
    if is_group_of(rival, result.blocks) { result.outranks(rival) }
  }

  var bench = Workbench.new(model, box), rng = random.new(1)
  cells = hardest_first(model, model.painted_cells())
  fill(edit bench, cells, Taste {}, edit rng)
  repair(edit bench, cells, edit rng)

  // A repair in one place may have freed a piece that fits a gap in another.
  fill(edit bench, cells, Taste {}, edit rng)
  blocks = bench.blocks.sorted_by(block => block.corner.order())
  Plan.new(model, box, blocks) catch e { panic("the planner broke a rule: {e.name}") }
}
