// The depth model: a rectangle of square cells, each with one depth.
import ./chart { Bounds, Point }
import ./sonar { Depth }

// The side of a cell in centimetres.
pub type CellSize = Int where 1 <= it <= 10_000_000

pub type CellCount = Int where 1 <= it <= 4_000_000_000

// Columns count from the west and rows from the south.
pub data Cell { column: u32, row: u32 }

// Sorts cells row by row from the south-west.
pub fn Cell.place(self) -> (u32, u32) { (@row, @column) }

// Where the cells lie on the chart.
pub type Layout {
  pub readonly bounds: Bounds,
  pub readonly cell_size: CellSize,
  pub readonly columns: CellCount,
  pub readonly rows: CellCount,
}

// Returns none if the grid would run off the chart.
pub fn Layout.of(
  south_west: Point,
  cell_size: CellSize,
  columns: CellCount,
  rows: CellCount,
) -> Layout? {
  north_east = Point {
    east: try chart.Coordinate.of(south_west.east + columns * cell_size),
    north: try chart.Coordinate.of(south_west.north + rows * cell_size),
  }

  Layout { bounds: Bounds { south_west, north_east }, cell_size, columns, rows }
}

pub fn Layout.cell_count(self) -> i128 { i128(@columns) * i128(@rows) }

// Returns the cell's position in reading order, which starts in the north-west.
pub fn Layout.index(self, cell: Cell) -> Int {
  (@rows - 1 - Int(cell.row)) * @columns + Int(cell.column)
}

pub fn Layout.bounds_of(self, cell: Cell) -> Bounds {
  east = @bounds.south_west.east + Int(cell.column) * @cell_size
  north = @bounds.south_west.north + Int(cell.row) * @cell_size
  Bounds {
    south_west: Point { east, north },
    north_east: Point { east: east + @cell_size, north: north + @cell_size },
  }
}

// Visits the cell, and those that touch it by a side or a corner.
pub fn Layout.for_each_around(self, cell: Cell, visit: fn(Cell)) {
  for row in max(Int(cell.row) - 1, 0)..min(Int(cell.row) + 2, @rows) {
    for column in max(Int(cell.column) - 1, 0)..min(Int(cell.column) + 2, @columns) {
      visit(Cell { column: u32(column), row: u32(row) })
    }
  }
}

// `depths` is in reading order, with none where there's no sounding.
pub data Grid { layout: Layout, depths: List<Depth?> }

pub fn Grid.depth(self, cell: Cell) -> Depth? { @depths[@layout.index(cell)] }
