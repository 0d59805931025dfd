// Files the unsafe cells, so that it's quick to find how far ahead a strip is clear of them.
import ./frame { Footprint, Frame, Offset, Span }
import ./grid { Cell, CellSize, Grid }
import ./site { Requirements }

// The chart is cut across the heading into slices that are a cell long. A cell is filed in each
// slice that it meets.
pub type Obstacles { length: CellSize, slices: Map<Int, Slice> }

// Its footprints are in order from port to starboard.
type Slice { footprints: List<Footprint>, widest: Int }

// Returns the cells that are too shallow or have no depth, inside the polygon or outside it.
pub fn find(model: Grid, needs: Requirements, view: Frame) -> Obstacles {
  length = model.layout.cell_size
  var slices = Map<Int, Slice>()
  for row in 0..model.layout.rows {
    for column in 0..model.layout.columns {
      cell = Cell { column: u32(column), row: u32(row) }
      if model.depth(cell) is some(depth) and not needs.is_too_shallow(depth) { continue }

      file(edit slices, length, view.footprint(cell))
    }
  }

  for _, edit slice in slices {
    slice.footprints.sort_by_int(footprint => footprint.across.low)
  }

  Obstacles { length, slices }
}

fn file(edit slices: Map<Int, Slice>, length: CellSize, footprint: Footprint) {
  for key in footprint.along.low.floor_div(length)..footprint.along.high.ceil_div(length) {
    edit slice = slices.get_or_insert(key, Slice { footprints: [], widest: 0 })
    slice.footprints.push(footprint)
    slice.widest = max(slice.widest, footprint.across.high - footprint.across.low)
  }
}

// Returns where the strip is next blocked, from `along` on. It looks at most a cell ahead.
pub fn Obstacles.clear_to(self, across: Span, along: Offset) -> Int {
  key = along.floor_div(@length)
  var end = (key + 1) * @length
  slice = @slices.get(key) else return end
  first = slice.footprints.partition_point(each => each.across.low + slice.widest <= across.low)
  for footprint in slice.footprints[first..] {
    if across.high <= footprint.across.low { break }
    if across.low < footprint.across.high and along < footprint.along.high {
      if footprint.along.low <= along { return along }
      end = min(end, footprint.along.low)
    }
  }

  end
}
