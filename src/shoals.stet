// Gathers flagged cells into shoals.
import ./chart { Bounds }
import ./grid { Cell, Grid, Layout }
import ./site { Flag, Reason }
import ./sonar { Depth }

// Cells that are flagged for the same reason, and are joined by their sides or corners.
pub data Shoal { reason: Reason, cell_count: Int, least_depth: Depth?, bounds: Bounds }

// Returns the shoals in the order of their first flags.
pub fn find(model: Grid, flags: [Flag]) -> List<Shoal> {
  var waiting = List.filled<Reason?>(model.depths.size, none), shoals = List<Shoal>()
  for flag in flags { waiting[model.layout.index(flag.cell)] = flag.reason }
  for flag in flags {
    if waiting[model.layout.index(flag.cell)] is not none {
      shoals.push(gather(model, flag, edit waiting))
    }
  }

  shoals
}

// Spreads out from a flag, and takes each cell that it reaches out of `waiting`.
fn gather(model: Grid, first: Flag, edit waiting: [Reason?]) -> Shoal {
  layout = model.layout
  var cell_count = 0, least_depth = model.depth(first.cell), bounds = layout.bounds_of(first.cell)
  var frontier: List<Cell> = [first.cell]
  waiting[layout.index(first.cell)] = none
  while frontier.pop() is some(cell) {
    cell_count += 1
    bounds = bounds.joined(layout.bounds_of(cell))
    if model.depth(cell) is some(depth) { least_depth = min(least_depth else depth, depth) }
    for_each_around(layout, cell, next => {
      if waiting[layout.index(next)] == first.reason {
        waiting[layout.index(next)] = none
        frontier.push(next)
      }
    })
  }

  Shoal { reason: first.reason, cell_count, least_depth, bounds }
}

fn for_each_around(layout: Layout, cell: Cell, visit: fn(Cell)) {
  for row in max(Int(cell.row) - 1, 0)..min(Int(cell.row) + 2, layout.rows) {
    for column in max(Int(cell.column) - 1, 0)..min(Int(cell.column) + 2, layout.columns) {
      visit(Cell { column: u32(column), row: u32(row) })
    }
  }
}
