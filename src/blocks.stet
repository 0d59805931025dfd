// Grows the cells that the main lines leave over, and gathers them into blocks.
import ./grid { Cell, Layout }
import ./site { Target }

// A cell is off limits if it's flagged or outside the polygon.
type Mark = off_limits | covered | infill | in_block(u32)

// `targets` go row by row from the south-west, and `is_left_over` says which of them to grow. Each
// block's cells are in the same order, and the blocks are in the order of their first cells.
pub fn find(
  layout: Layout,
  targets: [Target],
  is_left_over: [Bool],
  steps: Int,
) -> List<List<Target>> {
  require is_left_over.size == targets.size
  claim every i in 0..targets.size {
    if is_left_over[i] {
      any block in result { block.has(targets[i]) }
    }
  }

  claim every block in result {
    every target in block { targets.has(target) }
  }

  claim are_apart(result)

  var marks = grow(layout, targets, is_left_over, steps), blocks = List<List<Target>>()
  for target in targets {
    invariant every i in 0..targets.size {
      if is_left_over[i] {
        marks.get(layout.index(targets[i].cell)) is some(:infill | :in_block(_))
      }
    }

    invariant every number, block in blocks {
      every done in block {
        targets.has(done)
          and marks.get(layout.index(done.cell)) is some(:in_block(own))
          and own == number
      }
    }

    at = layout.index(target.cell)
    if marks[at] == :infill {
      gather(layout, edit marks, target.cell, u32(blocks.size))
      blocks.push([])
    }

    if marks[at] is :in_block(number) { blocks[number].push(target) }
  }

  blocks
}

// No cell is in two blocks.
pub spec fn are_apart(blocks: [List<Target>]) -> Bool {
  every a in 0..blocks.size {
    every b in 0..blocks.size {
      every target in blocks[a] { a == b or not blocks[b].has(target) }
    }
  }
}

// Puts the blocks in this order, without copying their cells.
pub fn rearranged(take blocks: List<List<Target>>, order: [Size]) -> List<List<Target>> {
  proved require every a in 0..order.size {
    every b in 0..a { order[a] != order[b] }
  }

  claim result.size == order.size
    and every k in 0..order.size { result[k] == (old blocks)[order[k]] }
  claim if are_apart(old blocks) { are_apart(result) }

  var moved = List<List<Target>>()
  for index, block in order {
    invariant every k in index..order.size { blocks.get(order[k]) == (old blocks).get(order[k]) }

    moved.push(replace(edit blocks[block], []))
  }

  moved
}

fn grow(layout: Layout, targets: [Target], is_left_over: [Bool], steps: Int) -> List<Mark> {
  require is_left_over.size == targets.size
  claim every i in 0..targets.size {
    if is_left_over[i] { result.get(layout.index(targets[i].cell)) == :infill }
  }

  var marks = List.filled(Int(layout.cell_count()), Mark.off_limits), frontier = List<Cell>()
  for target in targets { marks[layout.index(target.cell)] = :covered }
  for index, target in targets {
    if is_left_over[index] {
      marks[layout.index(target.cell)] = :infill
      frontier.push(target.cell)
    }
  }

  for _ in 0..steps {
    frontier = spread(layout, edit marks, frontier, :covered, :infill)
  }

  marks
}

fn gather(layout: Layout, edit marks: [Mark], first: Cell, number: u32) {
  proved require marks[layout.index(first)] == :infill
  claim marks[layout.index(first)] == :in_block(number)
  claim only_changes(old marks, marks, :infill, :in_block(number))

  marks[layout.index(first)] = :in_block(number)
  var frontier: List<Cell> = [first]
  while frontier.size > 0 {
    frontier = spread(layout, edit marks, frontier, :infill, :in_block(number))
  }
}

// Changes the mark of each cell that touches the frontier and is marked `from`, and returns those.
fn spread(
  layout: Layout,
  edit marks: [Mark],
  frontier: [Cell],
  from: Mark,
  to: Mark,
) -> List<Cell> {
  claim only_changes(old marks, marks, from, to)

  var reached = List<Cell>()
  for cell in frontier {
    layout.for_each_around(cell, next => {
      if marks[layout.index(next)] == from {
        marks[layout.index(next)] = to
        reached.push(next)
      }
    })
  }

  reached
}

spec fn only_changes(before: [Mark], after: [Mark], from: Mark, to: Mark) -> Bool {
  before.size == after.size and every i in 0..after.size {
    after[i] == before[i] or (before[i] == from and after[i] == to)
  }
}
