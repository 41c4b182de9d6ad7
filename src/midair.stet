// Works out which blocks of the sculpture nothing holds up yet, as it's built from the bottom.
import ./block { Block }
import ./space { Layer, layer_count }

// When the block's own layer is on, no chain of joins leads from it to the sculpture's lowest
// layer.
pub spec fn is_in_midair(block: Block, sculpture: [Block]) -> Bool {
  any part: List<Block> {
    part.has(block) and floats(part, sculpture, block.corner.layer)
  }
}

// With just the layers up to `top` on, none of this part is in the lowest layer, and it isn't
// joined to any other block.
spec fn floats(part: [Block], sculpture: [Block], top: Int) -> Bool {
  every member in part {
    if member.corner.layer <= top {
      sculpture.has(member)
        and (any other in sculpture { other.corner.layer < member.corner.layer })
        and every other in sculpture {
          if other.corner.layer <= top and other.is_joined_to(member) { part.has(other) }
        }
    }
  }
}

// The blocks that are still in midair when their own layer is on.
pub fn left_in_midair(sculpture: [Block]) -> List<Block> {
  claim every block: Block { result.has(block) == is_in_midair(block, sculpture) }

  lowest = sculpture.map(block => block.corner.layer).min() else return []
  var found = List<Block>(), floating = List<Block>()
  for layer in lowest + 1..layer_count {
    // What floats is carried up from the layer below, so the lower layers aren't searched again.
    invariant is_all_that_floats(floating, sculpture, layer - 1)
    invariant every block: Block {
      found.has(block) == (block.corner.layer < layer and is_in_midair(block, sculpture))
    }

    floating = floating_after(layer, floating, sculpture)
    found.append(floating.filter(block => block.corner.layer == layer))
  }

  found
}

// What floats once this layer is on, given what did before. The layer isn't the lowest.
fn floating_after(layer: Layer, before: [Block], sculpture: [Block]) -> List<Block> {
  proved require any other in sculpture { other.corner.layer < layer }
  proved require is_all_that_floats(before, sculpture, layer - 1)
  claim is_all_that_floats(result, sculpture, layer)

  var floating = before + sculpture.filter(block => block.corner.layer == layer)

  // The firm blocks that may still be joined to one in `floating`.
  var to_visit =
    sculpture.filter(block => block.corner.layer == layer - 1 and not before.has(block))
  while to_visit.pop() is some(firm) {
    invariant every member in floating {
      sculpture.has(member)
        and member.corner.layer <= layer
        and any other in sculpture { other.corner.layer < member.corner.layer }
    }

    invariant every member in floating {
      every other in sculpture {
        if other.corner.layer <= layer and other.is_joined_to(member) {
          floating.has(other) or to_visit.has(other)
        }
      }
    }

    invariant every other in to_visit {
      sculpture.has(other) and other.corner.layer <= layer and not floating.has(other)
    }

    invariant has_every_floating_part(floating, sculpture, layer)

    to_visit.append(floating.filter(block => firm.is_joined_to(block)))
    floating.retain(block => not firm.is_joined_to(block))
  }

  floating
}

// The blocks are the largest part that floats.
spec fn is_all_that_floats(blocks: [Block], sculpture: [Block], top: Int) -> Bool {
  floats(blocks, sculpture, top)
    and (every block in blocks { block.corner.layer <= top })
    and has_every_floating_part(blocks, sculpture, top)
}

spec fn has_every_floating_part(blocks: [Block], sculpture: [Block], top: Int) -> Bool {
  every part: List<Block> {
    if floats(part, sculpture, top) {
      every member in part { member.corner.layer > top or blocks.has(member) }
    }
  }
}
