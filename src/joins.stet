// Works out which blocks hold together.
import ./block { Block }

// One block, and all that would come along if it were picked up.
pub data Group {
  start: Size,
  // For each block, how many joins lead to it from `start`, or none if it isn't in the group.
  distances: List<Int?>,
}

pub fn Group.has(self, index: Size) -> Bool { @distances[index] is not none }

// The group is exactly the blocks that a chain of joins leads to from its start.
pub spec fn is_group_of(group: Group, blocks: [Block]) -> Bool {
  is_growing(group, blocks) and every i in 0..blocks.size { brings_its_neighbors(group, blocks, i) }
}

// A chain of joins leads to each member, though there may be more to find.
spec fn is_growing(group: Group, blocks: [Block]) -> Bool {
  group.distances.size == blocks.size
    and group.start < blocks.size
    and group.distances[group.start] == 0
    and every i in 0..blocks.size { leads_back(group, blocks, i) }
}

// Each member but the start is joined to one that's nearer to the start, so its chain ends there.
spec fn leads_back(group: Group, blocks: [Block], i: Int) -> Bool {
  if group.distances.get(i) is some(some(distance)) and i != group.start {
    distance > 0 and any j in 0..blocks.size {
      group.distances.get(j) == some(some(distance - 1)) and blocks[j].is_joined_to(blocks[i])
    }
  } else {
    true
  }
}

// Whatever is joined to a member is a member.
spec fn brings_its_neighbors(group: Group, blocks: [Block], i: Int) -> Bool {
  if group.distances.get(i) is some(some(_)) {
    every j in 0..blocks.size {
      if blocks[i].is_joined_to(blocks[j]) { group.distances.get(j) is some(some(_)) }
    }
  } else {
    true
  }
}

fn group_of(blocks: [Block], start: Size) -> Group {
  require start < blocks.size
  claim is_group_of(result, blocks) and result.start == start

  var group = Group { start, distances: List.filled(blocks.size, none) }
  group.distances[start] = 0
  var to_visit: List<Size> = [start]
  while to_visit.pop() is some(member) {
    invariant every i in 0..blocks.size {
      to_visit.has(i) or brings_its_neighbors(group, blocks, i)
    }

    distance = group.distances[member] else panic("only members are visited")
    for other, block in blocks {
      invariant is_growing(group, blocks)
        and group.start == start
        and group.distances[member] == distance
      invariant every i in 0..blocks.size {
        i == member or to_visit.has(i) or brings_its_neighbors(group, blocks, i)
      }

      if group.distances[other] is none and blocks[member].is_joined_to(block) {
        group.distances[other] = distance + 1
        to_visit.push(other)
      }
    }
  }

  group
}

pub spec fn studs_in(group: Group, blocks: [Block]) -> Int {
  range_list(0, blocks.size).sum(i => studs_from(group, blocks, i))
}

// What the block at this position adds to the group's studs.
spec fn studs_from(group: Group, blocks: [Block], i: Int) -> Int {
  if group.distances.get(i) is some(some(_)) and blocks.get(i) is some(block) {
    block.piece.shape.width * block.piece.shape.length
  } else {
    0
  }
}

// No group has more studs. Any block of a group can be its start, so this group's start also comes
// before every block of a group that ties with it.
pub spec fn is_largest(group: Group, blocks: [Block]) -> Bool {
  every rival: Group {
    if is_group_of(rival, blocks) { beats(group, rival, blocks) }
  }
}

spec fn beats(group: Group, rival: Group, blocks: [Block]) -> Bool {
  studs_in(group, blocks) > studs_in(rival, blocks)
    or (studs_in(group, blocks) == studs_in(rival, blocks) and group.start <= rival.start)
}

// Returns the group that has the most studs, or none if there are no blocks. A tie goes to the
// group whose first block comes first.
pub fn largest_group(blocks: [Block]) -> Group? {
  claim if result is some(group) { is_group_of(group, blocks) } else { blocks.is_empty() }
  claim if result is some(group) { is_largest(group, blocks) }

  var largest: Group? = none, most_studs = 0, is_seen = List.filled(blocks.size, false)
  for start in 0..blocks.size {
    invariant if largest is some(best) {
      is_group_of(best, blocks)
    } else {
      start == 0 and not is_seen.has(true)
    }

    invariant is_seen.size == blocks.size and every i in 0..start { is_seen[i] }
    invariant if largest is some(best) {
      best.start < start and most_studs == studs_in(best, blocks) and every rival: Group {
        if is_group_of(rival, blocks) and is_seen[rival.start] { beats(best, rival, blocks) }
      }
    }

    if is_seen[start] { continue }
    group = group_of(blocks, start)
    var studs = 0
    for index, block in blocks {
      if group.has(index) {
        is_seen[index] = true
        studs += block.piece.shape.area()
      }
    }

    prove every rival: Group {
      if is_group_of(rival, blocks) and group.has(rival.start) { studs_in(rival, blocks) == studs }
    } by {
      if is_group_of(rival, blocks) and group.has(rival.start) {
        has_same_studs(group, rival, blocks)
      }
    }

    if largest is none or studs > most_studs { (largest, most_studs) = (group, studs) }
  }

  largest
}

// The marked blocks could be lifted away, and the others left behind.
pub spec fn breaks_no_join(blocks: [Block], is_lifted: [Bool]) -> Bool {
  is_lifted.size == blocks.size and every i in 0..blocks.size {
    every j in 0..blocks.size {
      if blocks[i].is_joined_to(blocks[j]) { is_lifted[i] == is_lifted[j] }
    }
  }
}

pub proof fn moves_with_start(
  group: Group,
  blocks: [Block],
  is_lifted: [Bool],
  member: Int,
  distance: Int,
) {
  require is_group_of(group, blocks) and breaks_no_join(blocks, is_lifted)
  require 0 <= member < blocks.size and group.distances[member] == distance
  claim is_lifted[member] == is_lifted[group.start]
  decreases distance

  if member != group.start {
    prove every j in 0..blocks.size {
      if group.distances[j] == distance - 1 { is_lifted[j] == is_lifted[group.start] }
    } by {
      if group.distances[j] == distance - 1 {
        moves_with_start(group, blocks, is_lifted, j, distance - 1)
      }
    }
  }
}

// A group is the same, whichever of its blocks it's picked up by.
proof fn has_same_studs(group: Group, rival: Group, blocks: [Block]) {
  require is_group_of(group, blocks) and is_group_of(rival, blocks) and group.has(rival.start)
  claim studs_in(rival, blocks) == studs_in(group, blocks)

  is_lifted_whole(group, rival, blocks)
  is_lifted_whole(rival, group, blocks)
  sum_same(
    range_list(0, blocks.size),
    i => studs_from(rival, blocks, i),
    i => studs_from(group, blocks, i),
  )
}

// Lifting one group takes all of another, or none of it.
proof fn is_lifted_whole(group: Group, lifted: Group, blocks: [Block]) {
  require is_group_of(group, blocks) and is_group_of(lifted, blocks)
  claim every i in 0..blocks.size {
    if group.has(i) { lifted.has(i) == lifted.has(group.start) }
  }

  is_lifted = lifted.distances.map(distance => distance is not none)
  prove every i in 0..blocks.size {
    if group.has(i) { is_lifted[i] == is_lifted[group.start] }
  } by {
    if group.distances[i] is some(distance) {
      moves_with_start(group, blocks, is_lifted, i, distance)
    }
  }
}
