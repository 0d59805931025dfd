// Gathers flagged cells into shoals, and unseen ones into patches.
import ./chart { Bounds }
import ./grid { Cell, Grid, Layout }
import ./site { Flag, Reason }
import ./sonar { Depth }

// Cells that are flagged for the same reason, and are joined by their sides or corners.
pub data Shoal { reason: Reason, cell_count: Int, least_depth: Depth?, bounds: Bounds }

// Cells that are joined by their sides or corners.
pub data Patch { cell_count: Int, bounds: Bounds }

// Returns the shoals in the order of their first flags.
pub fn find(model: Grid, flags: [Flag]) -> List<Shoal> {
  var waiting = List.filled<Reason?>(model.depths.size, none), shoals = List<Shoal>()
  for flag in flags { waiting[model.layout.index(flag.cell)] = flag.reason }
  for flag in flags {
    if waiting[model.layout.index(flag.cell)] is none { continue }

    var least_depth: Depth? = none
    patch = gather(model.layout, flag.cell, edit waiting, cell => {
      if model.depth(cell) is some(depth) { least_depth = min(least_depth else depth, depth) }
    })

    Patch { cell_count, bounds } = patch
    shoals.push(Shoal { reason: flag.reason, cell_count, least_depth, bounds })
  }

  shoals
}

// Returns the patches in the order of their first cells.
pub fn patches(layout: Layout, cells: [Cell]) -> List<Patch> {
  var waiting = List.filled<Bool?>(Int(layout.cell_count()), none), found = List<Patch>()
  for cell in cells { waiting[layout.index(cell)] = true }
  for cell in cells {
    if waiting[layout.index(cell)] is none { continue }

    found.push(gather(layout, cell, edit waiting, _ => {}))
  }

  found
}

// Spreads out from a cell to those of the same kind, and takes each one out of `waiting`.
fn gather<Kind: Equal + Plain>(
  layout: Layout,
  first: Cell,
  edit waiting: [Kind?],
  visit: fn(Cell),
) -> Patch {
  kind = waiting[layout.index(first)].take()
  var cell_count = 0, bounds = layout.bounds_of(first), frontier: List<Cell> = [first]
  while frontier.pop() is some(cell) {
    cell_count += 1
    bounds = bounds.joined(layout.bounds_of(cell))
    visit(cell)
    layout.for_each_around(cell, next => {
      if waiting[layout.index(next)] == kind {
        waiting[layout.index(next)] = none
        frontier.push(next)
      }
    })
  }

  Patch { cell_count, bounds }
}
