// Files the cells that are shallower than a minimum depth or have no depth, so that it's quick to
// find those in a rectangle, and how far ahead a strip is clear of them. With the boat's minimum
// they're the unsafe cells. With the infill depth they're the shallows, which the main lines aren't
// counted on over or behind.
import ./frame { Footprint, Frame, Offset, Span }
import ./grid { Cell, Grid }
import ./site { Requirements }
import ./sonar { Depth }

// The chart is cut across the heading into slices that are a cell long, and a cell is filed in each
// slice that it meets, from port to starboard. Keeping its footprint would take four times the
// memory.
type Slices = Map<Int, List<Cell>>

// Working out a footprint is too slow for each step of a search, so `signposts` has the port side
// of every fourth cell of each slice.
const cells_per_signpost = 4

pub type Obstacles {
  pub readonly view: Frame,
  slices: Slices,
  signposts: Map<Int, List<Offset>>,
  widest: Int,
}
  claim are_well_filed(@slices, @view, @widest)
  claim every _, slice in @slices { is_in_order(slice, @view) }
  claim every key, slice in @slices {
    @signposts.get(key) is some(posts) and are_signposts(posts, slice, @view)
  }

spec fn are_signposts(posts: [Offset], slice: [Cell], view: Frame) -> Bool {
  posts.size == slice.size / cells_per_signpost and every i, post in posts {
    post == view.footprint(slice[(i + 1) * cells_per_signpost - 1]).across.low
  }
}

spec fn is_filed(slices: Slices, key: Int, cell: Cell) -> Bool {
  slices.get(key) is some(slice) and slice.has(cell)
}

spec fn holds(slices: Slices, cell: Cell) -> Bool {
  any key: Int { is_filed(slices, key, cell) }
}

spec fn meets_slice(view: Frame, cell: Cell, key: Int) -> Bool {
  (along, length) = (view.footprint(cell).along, view.layout.cell_size)
  along.low.floor_div(length) <= key < along.high.ceil_div(length)
}

// Each cell is in just the slices that it meets, and is no wider than `widest`.
spec fn are_well_filed(slices: Slices, view: Frame, widest: Int) -> Bool {
  every cell: Cell {
    if holds(slices, cell) {
      view.footprint(cell) returns _
        and view.footprint(cell).across.high - view.footprint(cell).across.low <= widest
        and every key: Int { is_filed(slices, key, cell) == meets_slice(view, cell, key) }
    }
  }
}

spec fn is_in_order(slice: [Cell], view: Frame) -> Bool {
  every i in 0..slice.size {
    every j in i..slice.size {
      view.footprint(slice[i]).across.low <= view.footprint(slice[j]).across.low
    }
  }
}

pub spec fn Obstacles.has(self, cell: Cell) -> Bool { holds(@slices, cell) }

pub spec fn is_unsafe(sounding: Depth?, needs: Requirements) -> Bool {
  depth = sounding else return true
  depth <= 0 or depth < needs.min_depth
}

// It's a cell of the depth model that's too shallow or has no depth.
pub spec fn is_obstacle(cell: Cell, model: Grid, needs: Requirements) -> Bool {
  cell.column < model.layout.columns
    and cell.row < model.layout.rows
    and is_unsafe(model.depth(cell), needs)
}

// That includes cells outside the polygon.
pub fn find(model: Grid, needs: Requirements, view: Frame) -> Obstacles {
  claim identical(result.view, view)
  claim every cell: Cell { result.has(cell) == is_obstacle(cell, model, needs) }

  var slices = Map<Int, List<Cell>>(), widest = 0
  for row in 0..model.layout.rows {
    invariant are_well_filed(slices, view, widest)
    invariant every done: Cell {
      holds(slices, done) == (done.row < row and is_obstacle(done, model, needs))
    }

    for column in 0..model.layout.columns {
      invariant are_well_filed(slices, view, widest)
      invariant every done: Cell {
        is_done = done.row < row or (done.row == row and done.column < column)
        holds(slices, done) == (is_done and is_obstacle(done, model, needs))
      }

      cell = Cell { column: u32(column), row: u32(row) }
      if model.depth(cell) is some(depth) and not needs.is_too_shallow(depth) { continue }

      across = view.footprint(cell).across
      widest = max(widest, across.high - across.low)
      file(edit slices, view, cell)
    }
  }

  sort_slices(edit slices, view)
  var signposts = Map<Int, List<Offset>>()
  for key, slice in slices { signposts[key] = signposts_of(slice, view) }
  Obstacles { view, slices, signposts, widest }
}

fn signposts_of(slice: [Cell], view: Frame) -> List<Offset> {
  claim are_signposts(result, slice, view)

  List.filled_by(slice.size / cells_per_signpost, post => {
    view.footprint(slice[(post + 1) * cells_per_signpost - 1]).across.low
  })
}

// Returns where to start looking in a slice. The cells before that are wholly to port of `across`.
fn Obstacles.first_near(self, key: Int, across: Offset) -> Size {
  claim if @slices.get(key) is some(slice) {
    result <= slice.size
      and every done in 0..result { @view.footprint(slice[done]).across.high <= across }
  }

  posts = @signposts.get(key) else panic("every slice has signposts")
  cells_per_signpost * posts.partition_point(port_side => port_side + @widest <= across)
}

fn file(edit slices: Slices, view: Frame, cell: Cell) {
  claim holds(slices, cell)
  claim every key: Int {
    every other: Cell {
      is_filed(slices, key, other)
        == (is_filed(old slices, key, other) or (other == cell and meets_slice(view, cell, key)))
    }
  }

  (along, length) = (view.footprint(cell).along, view.layout.cell_size)
  first = along.low.floor_div(length)
  for key in first..along.high.ceil_div(length) {
    invariant every done: Int {
      every other: Cell {
        is_filed(slices, done, other)
          == (is_filed(old slices, done, other) or (other == cell and first <= done < key))
      }
    }

    slices.get_or_insert(key, []).push(cell)
  }

  prove is_filed(slices, first, cell)
}

fn sort_slices(edit slices: Slices, view: Frame) {
  proved require every _, slice in slices {
    every cell in slice { view.footprint(cell) returns _ }
  }

  claim every _, slice in slices { is_in_order(slice, view) }
  claim every key: Int {
    every cell: Cell {
      is_filed(slices, key, cell) == is_filed(old slices, key, cell)
    }
  }

  for _, edit slice in slices { slice.sort_by(cell => view.footprint(cell).across.low) }
}

// Returns the cells that take up some of the rectangle.
pub fn Obstacles.within(self, area: Footprint) -> List<Cell> {
  claim every cell: Cell {
    result.has(cell) == (@has(cell) and @view.footprint(cell).meets(area))
  }

  length = @view.layout.cell_size
  var found = List<Cell>()
  for key in area.along.low.floor_div(length)..area.along.high.ceil_div(length) {
    invariant every cell in found { @has(cell) and @view.footprint(cell).meets(area) }
    invariant every cell: Cell {
      if @has(cell) and @view.footprint(cell).meets(area) and first_key(@view, cell, area) < key {
        found.has(cell)
      }
    }

    slice = @slices.get(key) else continue
    spec before = found
    for index in @first_near(key, area.across.low)..slice.size {
      invariant every cell in found { @has(cell) and @view.footprint(cell).meets(area) }
      invariant every cell in before { found.has(cell) }
      invariant every done in 0..index {
        if @view.footprint(slice[done]).meets(area) and first_key(@view, slice[done], area) == key {
          found.has(slice[done])
        }
      }

      prove is_filed(@slices, key, slice[index])
      footprint = @view.footprint(slice[index])
      if area.across.high <= footprint.across.low { break }

      // A cell may be in several slices, and is only taken from the first.
      is_first = key * length <= max(footprint.along.low, area.along.low)
      if is_first and footprint.meets(area) { found.push(slice[index]) }
    }

    prove every cell: Cell {
      if @has(cell) and @view.footprint(cell).meets(area) and first_key(@view, cell, area) == key {
        is_filed(@slices, key, cell)
      }
    }
  }

  found
}

const slices_per_search = 16

// Asks whether any cell that takes up some of the rectangle is wanted. It looks a little further
// ahead each time, since a long rectangle may have thousands of them and one is enough.
pub fn Obstacles.any_within(self, area: Footprint, is_wanted: fn(Cell) -> Bool) -> Bool {
  claim result == any cell: Cell {
    @has(cell) and @view.footprint(cell).meets(area) and is_wanted(cell)
  }

  var low = area.along.low
  while low < area.along.high {
    invariant area.along.low <= low <= area.along.high
    invariant every cell: Cell {
      if @has(cell) and @view.footprint(cell).meets(area) and is_wanted(cell) {
        low == area.along.low or low <= @view.footprint(cell).along.low
      }
    }

    high = min(low + slices_per_search * @view.layout.cell_size, area.along.high)
    if @within(Footprint { ..area, along: Span { low, high } }).any(is_wanted) { return true }
    low = high
  }

  false
}

// The first slice that both the cell and the rectangle are in.
spec fn first_key(view: Frame, cell: Cell, area: Footprint) -> Int {
  max(view.footprint(cell).along.low, area.along.low).floor_div(view.layout.cell_size)
}

// The footprint takes up some of the strip, in the centimetre that starts at `along`.
spec fn blocks(footprint: Footprint, across: Span, along: Int) -> Bool {
  footprint.across.low < across.high
    and across.low < footprint.across.high
    and footprint.along.low <= along < footprint.along.high
}

pub spec fn Obstacles.block(self, across: Span, along: Int) -> Bool {
  any cell: Cell { @has(cell) and blocks(@view.footprint(cell), across, along) }
}

// Returns where the strip is next blocked, from `along` on. It looks at most a cell ahead.
pub fn Obstacles.clear_to(self, across: Span, along: Offset) -> Int {
  claim result >= along and (result == along) == @block(across, along)
  claim every clear in along..result { not @block(across, clear) }

  key = along.floor_div(@view.layout.cell_size)
  var end = (key + 1) * @view.layout.cell_size

  // Whatever is in the way before the end of this slice is filed in it.
  prove every cell: Cell {
    span = @view.footprint(cell).along
    if @has(cell) and span.low < end and along < span.high { is_filed(@slices, key, cell) }
  }

  slice = @slices.get(key) else return end
  for index in @first_near(key, across.low)..slice.size {
    invariant along < end <= (key + 1) * @view.layout.cell_size
    invariant every done in 0..index {
      every clear in along..end { not blocks(@view.footprint(slice[done]), across, clear) }
    }

    footprint = @view.footprint(slice[index])
    if across.high <= footprint.across.low { break }
    if across.low < footprint.across.high and along < footprint.along.high {
      if footprint.along.low <= along { return along }
      end = min(end, footprint.along.low)
    }
  }

  end
}
