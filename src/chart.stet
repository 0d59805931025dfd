// Positions on the chart, in whole centimetres east and north of its origin.
import decimal

pub type Metres = Decimal(2)

// 100,000 km each way leaves room for any map projection's false origin.
pub type Coordinate = Int where -10_000_000_000 <= it <= 10_000_000_000

pub data Point { east: Coordinate, north: Coordinate }

// A rectangle whose sides run east and north.
pub data Bounds { south_west: Point, north_east: Point }

// A position or a length as a file writes it, in units of 1e-24 m. A float can land on the wrong
// side of a half centimetre, as it's read or as it's added to.
pub type Exact = i128

const exact_places = 24
pub const centimetre: Exact = 10_000_000_000_000_000_000_000

// This is far beyond the chart, and leaves room in an Exact for sums.
const max_exact_digits = 36

// Reads a number of metres, and rounds down past the last place. Returns none if it's huge.
pub fn read_exact(metres: Str) -> Exact? {
  number = try decimal.split(metres)
  (digits, power) = number.significant()
  kept = digits.size + power + exact_places
  if kept > max_exact_digits { return none }

  var units: Exact = 0
  for index in 0..kept {
    units = 10 * units + if index < digits.size { digits[index] - '0' } else { 0 }
  }

  if not number.is_negative { units } else if kept < digits.size { -units - 1 } else { -units }
}

// Rounds to the nearest centimetre, and a half to the east or north. Returns none if that's off the
// chart.
pub fn coordinate(position: Exact) -> Coordinate? {
  claim every nearest: Coordinate {
    (result == nearest) == (-centimetre <= 2 * (position - nearest * centimetre) < centimetre)
  }

  Coordinate.of(try Int.of((position + centimetre / 2).floor_div(centimetre)))
}

pub fn read_coordinate(metres: Str) -> Coordinate? { coordinate(try read_exact(metres)) }

// Writes a length in metres, with two decimal places.
pub fn metres(centimetres: Int) -> Text { Metres.units(centimetres).text() }

pub spec fn Bounds.has(self, point: Point) -> Bool {
  @south_west.east <= point.east <= @north_east.east
    and @south_west.north <= point.north <= @north_east.north
}

pub fn Bounds.holds(self, other: Bounds) -> Bool {
  @south_west.east <= other.south_west.east
    and other.north_east.east <= @north_east.east
    and @south_west.north <= other.south_west.north
    and other.north_east.north <= @north_east.north
}

// Returns the smallest rectangle that holds both.
pub fn Bounds.joined(self, other: Bounds) -> Bounds {
  Bounds {
    south_west: Point {
      east: min(@south_west.east, other.south_west.east),
      north: min(@south_west.north, other.south_west.north),
    },
    north_east: Point {
      east: max(@north_east.east, other.north_east.east),
      north: max(@north_east.north, other.north_east.north),
    },
  }
}

expect read_coordinate("12.34") == 1234 and read_coordinate("-0.006") == -1
expect read_coordinate(each("1e9", "-1e300", "inf", "1e99999999999999999999", "")) is none

expect read_coordinate(each("-0", "-.005", "-1e-999", "0e999", "+0.00499999999999999999999999999"))
  == 0

expect read_coordinate("-0.00500000000000000000000000001") == -1 and read_coordinate("5.E-3") == 1
expect metres(1230) == "12.30" and metres(-5) == "-0.05"
