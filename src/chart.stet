// Positions on the chart, in whole centimetres east and north of its origin.

pub type Metres = Decimal(2)

// 100,000 km each way leaves room for any map projection's false origin.
pub type Coordinate = Int where -10_000_000_000 <= it <= 10_000_000_000

pub data Point { east: Coordinate, north: Coordinate }

// A rectangle whose sides run east and north.
pub data Bounds { south_west: Point, north_east: Point }

// Rounds to the nearest centimetre. Returns none if that's off the chart.
pub fn coordinate(metres: F64) -> Coordinate? {
  rounded = try Metres.from_float(metres, :half_even)
  Coordinate.of(rounded.units)
}

// Writes a length in metres, with two decimal places.
pub fn metres(centimetres: Int) -> Text { Metres.units(centimetres).text() }

pub spec fn Bounds.has(self, point: Point) -> Bool {
  @south_west.east <= point.east <= @north_east.east
    and @south_west.north <= point.north <= @north_east.north
}

pub fn Bounds.holds(self, other: Bounds) -> Bool {
  @south_west.east <= other.south_west.east
    and other.north_east.east <= @north_east.east
    and @south_west.north <= other.south_west.north
    and other.north_east.north <= @north_east.north
}

// Returns the smallest rectangle that holds both.
pub fn Bounds.joined(self, other: Bounds) -> Bounds {
  Bounds {
    south_west: Point {
      east: min(@south_west.east, other.south_west.east),
      north: min(@south_west.north, other.south_west.north),
    },
    north_east: Point {
      east: max(@north_east.east, other.north_east.east),
      north: max(@north_east.north, other.north_east.north),
    },
  }
}

expect coordinate(12.34) == 1234 and coordinate(-0.006) == -1
expect coordinate(each(1e9, -1e300, F64.infinity())) is none
expect metres(1230) == "12.30" and metres(-5) == "-0.05"
