// The part of the sculpture that's already on the table.
import ./block { Block }
import ./plan { Plan, count_of }
import ./space { Layer, layer_count }
import ./toy_box { Count, Piece }

pub type Height = Int where 0 <= it <= layer_count

pub type Built {
  // How many layers are built, from the bottom up.
  pub readonly height: Height = 0,
  pub readonly blocks: List<Block> = [],
  // The whole plan for the painting and the box of the latest marking. Planning the rest again
  // would give other blocks, and spoil a printout. An older file may have marks without it.
  pub readonly marked_plan: Plan? = none,
}
  claim every block in @blocks { block.corner.layer < @height }
  claim if @marked_plan is some(plan) { plan.settles_ties() and keeps(plan, @height, @blocks) }

// Below this height, the plan has these blocks and no others, and it has a piece for each.
pub spec fn keeps(plan: Plan, height: Int, blocks: [Block]) -> Bool {
  (every block: Block {
    if block.corner.layer < height { plan.blocks.has(block) == blocks.has(block) }
  })
    and every piece: Piece {
      blocks.count(block => block.piece == piece)
        <= plan.blocks.count(block => block.piece == piece)
    }
}

pub fn Built.nothing() -> Built { Built {} }

// Those of the blocks that are below this height are built, and there's no plan for the rest.
pub fn Built.new(height: Height, blocks: [Block]) -> Built {
  Built { height, blocks: blocks.filter(block => block.corner.layer < height) }
}

// Marks this layer of the plan, and those below it.
pub fn Built.up_to(plan: Plan, layer: Layer) -> Built {
  proved require plan.settles_ties()

  Built {
    height: layer + 1,
    blocks: plan.blocks.filter(block => block.corner.layer <= layer),
    marked_plan: plan,
  }
}

pub fn Built.has(self, layer: Layer) -> Bool { layer < @height }

pub fn Built.count(self, piece: Piece) -> Size { count_of(@blocks, piece) }

// What a title for this layer ends with.
pub fn Built.tag(self, layer: Layer) -> Str {
  if @has(layer) { ", built" } else { "" }
}

// Why a change can't be made while the marks are on.
pub data Refusal { message: Text }

pub fn Built.check_layer(self, layer: Layer) {
  if @has(layer) { fail Refusal { message: "Layer {layer + 1} is built" } }
}

pub fn Built.check_count(self, piece: Piece, count: Count) {
  built_in = @count(piece)
  if count < built_in {
    fail Refusal { message: "{built_in} built in, so {piece.label()} can't go down to {count}" }
  }
}
