// Reads and writes depth models as Esri ASCII grids, in metres, with depths positive downward.
import ./chart { Bounds, Exact, Metres, Point }
import ./grid { CellCount, CellSize, Grid, Layout }
import ./sonar { Depth }

pub type GridError =
  | bad_header(line_number: Int)
  | missing(key: Text)
  | bad_count
  | bad_cell_size
  | off_the_chart
  | bad_depth(line_number: Int)
  | wrong_depth_count(expected: i128, found: Int)

pub GridError is Shown {
  fn text(self) -> Text {
    match self {
      :bad_header(line_number) => "line {line_number}: this header is repeated or isn't one number"
      :missing(key) => "the header has no {key}"
      :bad_count => "ncols and nrows must be whole numbers from 1 to 4 billion"
      :bad_cell_size => "cellsize must be from 0.01 to 100,000 metres, in whole centimetres"
      :off_the_chart => "the grid must lie within 100,000 km of 0"
      :bad_depth(line_number) => "line {line_number}: expected depths from -20,000 to 20,000 metres"
      :wrong_depth_count(expected, found) => "expected {expected} depths, but found {found}"
    }
  }
}

type Key = ncols | nrows | xllcorner | yllcorner | xllcenter | yllcenter | cellsize | nodata_value

// A number in the header. `exact` is none if it's NaN or huge.
data Value { float: F64, exact: Exact? }

type Header = Map<Key, Value>

// The format's own default.
const usual_no_data = -9999.0

// `written_bounds` are the grid's edges as its header gives them, each to the nearest centimetre.
pub data GridFile { model: Grid, written_bounds: Bounds }

pub fn parse(bytes: [u8]) -> GridFile {
  var header = Header(), depths = List<Depth?>(), line_number = 0
  for line in (bytes.strip_prefix("\u{feff}") else bytes).split('\n') {
    line_number += 1
    if depths.is_empty() and header_key(line) is some(key) {
      [_, value] = line.words().list() else fail GridError.bad_header(line_number)
      if header.has(key) { fail GridError.bad_header(line_number) }
      header[key] = parse_value(value) else fail GridError.bad_header(line_number)
      continue
    }

    // Programs that keep depths in single precision may print the header to other digits.
    no_data = F32(header.get(:nodata_value)?.float else usual_no_data)
    for word in line.words() {
      metres = parse_number(word) else fail GridError.bad_depth(line_number)
      if F32(metres) == no_data or metres.is_nan() {
        depths.push(none)
      } else {
        depths.push(to_depth(metres) else fail GridError.bad_depth(line_number))
      }
    }
  }

  layout = layout_of(header)
  if layout.cell_count() != i128(depths.size) {
    fail GridError.wrong_depth_count(layout.cell_count(), depths.size)
  }

  GridFile { model: Grid { layout, depths }, written_bounds: written_bounds(header, layout) }
}

fn header_key(line: [u8]) -> Key? {
  word = try line.words().first()
  Key.from_name((try word.utf8()).lower_ascii())
}

fn parse_value(word: [u8]) -> Value? {
  Value { float: try parse_number(word), exact: chart.read_exact(try word.utf8()) }
}

// C's printf writes a NaN with its sign.
fn parse_number(word: [u8]) -> F64? {
  unsigned = word.strip_prefix("-") else word.strip_prefix("+") else word
  if unsigned.equals_no_case_ascii("nan") { F64.nan() } else { word.to_float() }
}

// Rounds toward the surface, which is the safe side.
fn to_depth(metres: F64) -> Depth? { Depth.of((try Metres.from_float(metres, :floor)).units) }

fn layout_of(header: Header) -> Layout {
  columns = count(header, :ncols)
  rows = count(header, :nrows)
  cell_size = whole_centimetres(required(header, :cellsize)) else fail GridError.bad_cell_size
  south_west = corner_at(header, cell_size * chart.centimetre, 0, 0)
  Layout.of(south_west, cell_size, columns, rows) else fail GridError.off_the_chart
}

fn written_bounds(header: Header, layout: Layout) -> Bounds {
  size = required(header, :cellsize).exact else panic("the layout was made from it")
  Bounds {
    south_west: corner_at(header, size, 0, 0),
    north_east: corner_at(header, size, layout.columns, layout.rows),
  }
}

// Returns the corner that's this many cells from the grid's south-west one.
fn corner_at(header: Header, cell_size: Exact, columns: Size, rows: Size) -> Point {
  Point {
    east: edge(header, :xllcorner, :xllcenter, cell_size, columns),
    north: edge(header, :yllcorner, :yllcenter, cell_size, rows),
  }
}

fn required(header: Header, key: Key) -> Value {
  header.get(key) else fail GridError.missing(key.name)
}

fn count(header: Header, key: Key) -> CellCount {
  number = required(header, key).float
  if number != number.floor() { fail GridError.bad_count }
  CellCount.of(number.to_int() else fail GridError.bad_count) else fail GridError.bad_count
}

// A cell size isn't rounded like a position, since the error would add up across the grid. It may
// only be off by the noise that other programs' arithmetic leaves.
fn whole_centimetres(metres: Value) -> CellSize? {
  rounded = try CellSize.of(try chart.coordinate(try metres.exact))
  if (F64(rounded) - metres.float * 100.0).abs() < 1e-7 { rounded } else { none }
}

// The header places the south-west cell by either its corner or its centre.
fn edge(
  header: Header,
  corner: Key,
  centre: Key,
  cell_size: Exact,
  cells: Size,
) -> chart.Coordinate {
  value = header.get(corner) else header.get(centre) else fail GridError.missing(corner.name)
  given = value.exact else fail GridError.off_the_chart
  first = if header.has(corner) { given } else { given - cell_size / 2 }
  chart.coordinate(first + cells * cell_size) else fail GridError.off_the_chart
}

// Passes the file to `add`, a piece at a time.
pub fn write<E>(model: Grid, add: fn([u8]) fails E) {
  layout = model.layout
  add("ncols {layout.columns}\nnrows {layout.rows}\n")
  add("xllcorner {chart.metres(layout.bounds.south_west.east)}\n")
  add("yllcorner {chart.metres(layout.bounds.south_west.north)}\n")

  // This is outside the range of depths, so it can't be mistaken for one.
  no_data = "-99999"
  add("cellsize {chart.metres(layout.cell_size)}\nNODATA_value {no_data}\n")
  for row in model.depths.chunks(layout.columns) {
    add(row.map(depth => depth.map(known => chart.metres(known)) else no_data).join(" ") + "\n")
  }
}
