// Grows the cells that the main lines leave over, and gathers them into blocks.
import ./grid { Cell, Layout }
import ./site { Target }

// A cell is off limits if it's flagged or outside the polygon.
type Mark = off_limits | covered | infill | in_block(u32)

// `targets` go row by row from the south-west, and `is_left_over` says which of them to grow. Each
// block's cells are in the same order, and the blocks are in the order of their first cells.
pub fn find(
  layout: Layout,
  targets: [Target],
  is_left_over: [Bool],
  steps: Int,
) -> List<List<Target>> {
  require is_left_over.size == targets.size

  var marks = grow(layout, targets, is_left_over, steps), blocks = List<List<Target>>()
  for target in targets {
    at = layout.index(target.cell)
    if marks[at] == :infill {
      gather(layout, edit marks, target.cell, u32(blocks.size))
      blocks.push([])
    }

    if marks[at] is :in_block(number) { blocks[number].push(target) }
  }

  blocks
}

fn grow(layout: Layout, targets: [Target], is_left_over: [Bool], steps: Int) -> List<Mark> {
  var marks = List.filled(Int(layout.cell_count()), Mark.off_limits), frontier = List<Cell>()
  for target in targets { marks[layout.index(target.cell)] = :covered }
  for index, target in targets {
    if is_left_over[index] {
      marks[layout.index(target.cell)] = :infill
      frontier.push(target.cell)
    }
  }

  for _ in 0..steps {
    frontier = spread(layout, edit marks, frontier, :covered, :infill)
  }

  marks
}

fn gather(layout: Layout, edit marks: [Mark], first: Cell, number: u32) {
  marks[layout.index(first)] = :in_block(number)
  var frontier: List<Cell> = [first]
  while frontier.size > 0 {
    frontier = spread(layout, edit marks, frontier, :infill, :in_block(number))
  }
}

// Changes the mark of each cell that touches the frontier and is marked `from`, and returns those.
fn spread(
  layout: Layout,
  edit marks: [Mark],
  frontier: [Cell],
  from: Mark,
  to: Mark,
) -> List<Cell> {
  var reached = List<Cell>()
  for cell in frontier {
    layout.for_each_around(cell, next => {
      if marks[layout.index(next)] == from {
        marks[layout.index(next)] = to
        reached.push(next)
      }
    })
  }

  reached
}
