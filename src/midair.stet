// Works out which blocks of the sculpture nothing holds up yet, as it's built from the bottom.
import ./block { Block }

// When the block's own layer is on, no chain of joins leads from it to the sculpture's lowest
// layer.
pub spec fn is_in_midair(block: Block, sculpture: [Block]) -> Bool {
  any part: List<Block> {
    part.has(block) and floats(part, sculpture, block.corner.layer)
  }
}

// With just the layers up to `top` on, none of this part is in the lowest layer, and it isn't
// joined to any other block.
spec fn floats(part: [Block], sculpture: [Block], top: Int) -> Bool {
  every member in part {
    if member.corner.layer <= top {
      sculpture.has(member)
        and (any other in sculpture { other.corner.layer < member.corner.layer })
        and every other in sculpture {
          if other.corner.layer <= top and other.is_joined_to(member) { part.has(other) }
        }
    }
  }
}
