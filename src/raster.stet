// Finds the cells that a polygon overlaps, in exact arithmetic.
import ./area { Area, Edge }
import ./grid { Cell, Layout }

// Returns each cell that shares some area with the polygon, row by row from the south. Such a cell
// either has the outline running through it, or is wholly inside.
pub fn cells_inside(polygon: Area, layout: Layout) -> List<Cell> {
  require layout.bounds.holds(polygon.bounds)

  origin = layout.bounds.south_west
  size = layout.cell_size
  var rows = List.filled(layout.rows, Row {})
  for edge in polygon.edges {
    first_row = (edge.south() - origin.north).floor_div(size)
    for row in first_row..(edge.north() - origin.north).ceil_div(size) {
      south = origin.north + row * size
      (west, east) = extent_between(edge, south, south + size)
      rows[row].spans.push(
        ((west - origin.east).floor_div(size), (east - origin.east).ceil_div(size))
      )

      // Heights are doubled, since the middle of a row may be at half a centimetre.
      middle = 2 * south + size
      if 2 * edge.south() <= middle < 2 * edge.north() {
        rows[row].crossings.push((east_at(edge, middle, :floor) - origin.east).floor_div(size))
      }
    }
  }

  var cells = List<Cell>()
  for index, row in rows {
    for column in row.columns() { cells.push(Cell { column: u32(column), row: u32(index) }) }
  }

  cells
}

// What the outline does in one row. `spans` are the ranges of columns that it runs through, and
// `crossings` are the columns in which it crosses the middle of the row.
type Row { spans: List<(Int, Int)> = [], crossings: List<Int> = [] }

fn Row.columns(self) -> List<Int> {
  // From the west, each crossing that enters the polygon is followed by one that leaves it.
  interior = @crossings.sorted().chunks(2).map(pair => (pair[0], pair[1]))
  var columns = List<Int>(), next = 0
  for (first, end) in (@spans + interior).sorted() {
    for column in max(first, next)..end { columns.push(column) }
    next = max(next, end)
  }

  columns
}

// Returns how far west and east the edge goes between two northings, rounded outward.
fn extent_between(edge: Edge, south: Int, north: Int) -> (Int, Int) {
  if edge.south() == edge.north() {
    return (min(edge.start.east, edge.end.east), max(edge.start.east, edge.end.east))
  }

  low = 2 * max(south, edge.south())
  high = 2 * min(north, edge.north())
  west = min(east_at(edge, low, :floor), east_at(edge, high, :floor))
  east = max(east_at(edge, low, :ceiling), east_at(edge, high, :ceiling))
  (west, east)
}

fn east_at(edge: Edge, twice_north: Int, rounding: Round) -> Int {
  rise = twice_north - 2 * edge.start.north
  run = edge.end.east - edge.start.east
  offset = rise.mul_div(run, 2 * (edge.end.north - edge.start.north), rounding)
    else panic("the edge isn't level, and spans this northing")
  edge.start.east + offset
}
