import decimal
import ./area
import ./grid { Cell }

const header = "ncols 3\nnrows 2\nxllcorner 100\nyllcorner -50.5\ncellsize 2.5\n"

fn read_model(bytes: [u8]) -> Grid { parse(bytes).model }

test "the first row is the northern one, and depths are rounded toward the surface" {
  model = read_model("{header}12.34 0.299 -1.001\n4 -9999 1e1\n")
  expect model.depths == [1234, 29, -101, 400, none, 1000]
  expect model.depth(Cell { column: 0, row: 0 }) == 400
  expect model.depth(Cell { column: 2, row: 1 }) == -101
  expect model.layout.bounds.south_west == Point { east: 10_000, north: -5050 }
  expect model.layout.bounds.north_east == Point { east: 10_750, north: -4550 }
}

test "other programs' spellings are read" {
  no_data = each("-3.4028235e+38", "nan", "0")
  model = read_model(
    "\u{feff}NCOLS  2\r\nNROWS 1\r\nXLLCENTER 1\r\nYLLCENTER 11\r\nCELLSIZE 2.000000000001\r\n"
      + "NODATA_value {no_data}\r\n {no_data}\r\n7\r\n"
  )

  expect model.depths == [none, 700]
  expect model.layout.bounds.south_west == Point { east: 0, north: 1000 }
}

test "NaN is a missing depth, with any sign and in any case" {
  nan = each("", "-", "+") + each("nan", "NaN", "NAN")
  no_data = each("", "NODATA_value nan\n", "NODATA_value {nan}\n")
  expect read_model("{header}{no_data}{nan} 2 3\n4 5 {nan}\n").depths
    == [none, 200, 300, 400, 500, none]
}

test "a grid that's placed by a cell's centre starts half a cell from there" {
  model = read_model(header.replace("corner", "center") + "1 2 3\n4 5 6\n")
  expect model.layout.bounds.south_west == Point { east: 9875, north: -5175 }
}

test "a file's own NODATA_value replaces the usual one" {
  model = read_model("{header}NODATA_value 99\n99 -9999 99.01\n4 5 6\n")
  expect model.depths == [none, -999_900, 9901, 400, 500, 600]
}

// The ways that programs print a number of single precision.
fn spellings(value: F32) -> List<Text> { ["{value}", "{F64(value)}", F64(value).to_fixed(60)] }

test "a depth is missing just when it's the no-data value in single precision" (
  bits: u32,
  centimetres: Depth,
) {
  for value in [F32.from_bits(bits), F32(F64(centimetres) / 100.0)] {
    if not value.is_finite() { continue }
    for no_data in spellings(value) {
      start = "{header}NODATA_value {no_data}\n"
      expect read_model(start + spellings(value).join(" ") + "\nnan nan nan").depths
        == List.filled<Depth?>(6, none)

      // The next number each way is a depth, or else is refused.
      for toward in [F32.infinity(), -F32.infinity()] {
        file = "{start}{value.nextafter(toward)} nan nan\nnan nan nan"
        expect (read_model(file).depths[0] is not none) catch e { e is :bad_depth(7) }
      }
    }
  }
}

test "a no-data value may be beyond the range of depths, or of single precision" {
  (no_data, cell) = each(
    ("-3.40282346639e+38", "-3.4028234663852886e+38"),
    ("-3.4028234663852886e+38", "-3.40282346639e+38"),
    ("-1.7976931348623157e+308", "-1.79769313486e+308"),
  )

  start = "{header}NODATA_value {no_data}\n1 2 3\n4 5"
  expect read_model("{start} {cell}").depths == [100, 200, 300, 400, 500, none]
  expect read_model("{start} {cell[1..]}") fails GridError.bad_depth(8)
}

test "the usual no-data value is compared in single precision" {
  expect read_model("{header}-9999.0001 -9999.001 3\n4 5 6").depths[..2] == [none, -999_901]
}

test "a depth is never read as deeper than it's written" (millimetres: i32) {
  written = Int(millimetres) % 20_000_000
  model = read_model("{header}{written}e-3 2 3\n4 5 6\n")
  expect model.depths[0] == written.floor_div(10)
}

test "a damaged header is refused" {
  depths = "1 2 3\n4 5 6\n"
  expect read_model("") fails GridError.missing("ncols")
  expect read_model(header.replace("yllcorner -50.5\n", "") + depths) fails GridError.missing(
    "yllcorner"
  )
  expect read_model("{header}nrows 2\n{depths}") fails GridError.bad_header(6)
  expect read_model(header.replace("2.5", "2,5") + depths) fails GridError.bad_header(5)
  expect read_model(header.replace("100", "1e8") + depths) fails GridError.off_the_chart
}

test "a count is a whole number" {
  expect read_model(header.replace("3", each("0", "2.5", "1e30", "nan"))) fails GridError.bad_count
}

test "a cell size is whole centimetres, so a grid in degrees is refused" {
  expect read_model(
    header.replace("2.5", each("0", "-1", "0.125", "0.000833"))
  ) fails GridError.bad_cell_size
}

test "damaged depths are refused" {
  expect read_model("{header}1 2 3\n4 5") fails GridError.wrong_depth_count(6, 5)
  expect read_model("{header}1 2 3\n4 5 6 7") fails GridError.wrong_depth_count(6, 7)
  expect read_model("{header}1 2 3\n4 5 {each("x", "inf", "20000.01")}") fails GridError.bad_depth(
    7
  )
}

test "a grid reads back as it was written" (
  corner: Point,
  cell_size: CellSize,
  depths: [Depth?; 6],
) {
  layout = Layout.of(corner, cell_size, 3, 2) else return
  model = Grid { layout, depths: copy depths[..] }
  var file = List<u8>()
  write(model, piece => file.extend(piece))
  expect read_model(file) == model
}

// The next tests count in units of 1e-18 m, which is far finer than a float can tell.
const millimetre: i128 = 1_000_000_000_000_000

// How far a position is from the middle between two centimetres.
table Nudge   | units: i128 {
  on_it       | 0
  just_under  | -1
  just_over   | 1
  noise_under | -10_000
  well_under  | -4 * millimetre
  whole       | 5 * millimetre
}

// A grid's place on one axis.
data Axis { centimetres: i32, nudge: Nudge, is_by_centre: Bool }

fn Axis.low(self) -> i128 { (10 * i128(@centimetres) + 5) * millimetre + @nudge.units }

fn Axis.rounded(self) -> Int {
  Int(@centimetres) + if @nudge.units < 0 { 0 } else { 1 }
}

fn Axis.header(self, name: Str, size: i128) -> Text {
  if @is_by_centre { return "{name}llcenter {@low() + size / 2}e-18\n" }
  "{name}llcorner {decimal.text(@low(), 18)}\n"
}

// Returns a grid of 3 by 2 cells, and the polygon that's exactly its outline.
fn outlined(x: Axis, y: Axis, size: i128) -> (Grid, area.Area) {
  placing = x.header("x", size) + y.header("y", size) + "cellsize {decimal.text(size, 18)}"
  corners = [(0, 0), (3, 0), (3, 2), (0, 2)].map(((column, row)) => {
    "{decimal.text(x.low() + column * size, 18)} {decimal.text(y.low() + row * size, 18)}"
  })

  (read_model("ncols 3\nnrows 2\n{placing}\n1 2 3\n4 5 6"), area.parse(corners.join("\n")))
}

test "a grid and its outline round alike, to the nearest centimetre or else east and north" (
  x: Axis,
  y: Axis,
  cell_size: CellSize,
) {
  (model, polygon) = outlined(x, y, 10 * millimetre * cell_size)
  expect model.layout.bounds.south_west == Point { east: x.rounded(), north: y.rounded() }
  expect polygon.bounds == model.layout.bounds
}

test "the written bounds keep the noise in a cell size, and the cells don't" {
  start = "ncols 1\nnrows 1\nxllcorner 0.00499999999999\nyllcorner 0.005\ncellsize"
  (size, north_east) = each(
    ("0.25", Point { east: 25, north: 26 }),
    ("0.25000000000001", Point { east: 26, north: 26 }),
    ("0.24999999999999", Point { east: 25, north: 25 }),
  )

  file = parse("{start} {size}\n20")
  expect file.written_bounds == Bounds { south_west: Point { east: 0, north: 1 }, north_east }
  expect file.model.layout.bounds.north_east == Point { east: 25, north: 26 }
}
