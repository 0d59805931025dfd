// Files the unsafe cells, so that it's quick to find how far ahead a strip is clear of them.
import ./frame { Frame, Offset, Span }
import ./grid { Cell, Grid }
import ./site { Requirements }

// The chart is cut across the heading into slices that are a cell long, and a cell is filed in each
// slice that it meets, from port to starboard. Keeping its footprint would take four times the
// memory. `widest` is the greatest width of any footprint.
pub type Obstacles { view: Frame, slices: Map<Int, List<Cell>>, widest: Int }

// Returns the cells that are too shallow or have no depth, inside the polygon or outside it.
pub fn find(model: Grid, needs: Requirements, view: Frame) -> Obstacles {
  var slices = Map<Int, List<Cell>>(), widest = 0
  for row in 0..model.layout.rows {
    for column in 0..model.layout.columns {
      cell = Cell { column: u32(column), row: u32(row) }
      if model.depth(cell) is some(depth) and not needs.is_too_shallow(depth) { continue }

      across = view.footprint(cell).across
      widest = max(widest, across.high - across.low)
      file(edit slices, view, cell)
    }
  }

  for _, edit slice in slices { slice.sort_by_int(cell => view.footprint(cell).across.low) }
  Obstacles { view, slices, widest }
}

fn file(edit slices: Map<Int, List<Cell>>, view: Frame, cell: Cell) {
  (along, length) = (view.footprint(cell).along, view.layout.cell_size)
  for key in along.low.floor_div(length)..along.high.ceil_div(length) {
    slices.get_or_insert(key, []).push(cell)
  }
}

// Returns where the strip is next blocked, from `along` on. It looks at most a cell ahead.
pub fn Obstacles.clear_to(self, across: Span, along: Offset) -> Int {
  key = along.floor_div(@view.layout.cell_size)
  var end = (key + 1) * @view.layout.cell_size
  slice = @slices.get(key) else return end
  first = slice.partition_point(cell => @view.footprint(cell).across.low + @widest <= across.low)
  for cell in slice[first..] {
    footprint = @view.footprint(cell)
    if across.high <= footprint.across.low { break }
    if across.low < footprint.across.high and along < footprint.along.high {
      if footprint.along.low <= along { return along }
      end = min(end, footprint.along.low)
    }
  }

  end
}
