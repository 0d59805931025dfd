// The polygon to survey.
import vectors { vec3 }
import extra/space
import extra/space/bvh
import ./chart { Bounds, Point }

// Its outline never touches itself, so it has an inside.
pub type Area { pub readonly edges: List<Edge>, pub readonly bounds: Bounds }
  claim every edge in @edges { @bounds.has(edge.start) and @bounds.has(edge.end) }

pub data Edge { start: Point, end: Point }

pub type AreaError =
  | bad_corner(line_number: Int)
  | second_outline(blank_line: Int)
  | too_few_corners
  | crosses_itself(near: Point)

pub AreaError is Shown {
  fn text(self) -> Text {
    match self {
      :bad_corner(line_number) =>
        "line {line_number}: expected an easting and a northing in metres, within 100,000 km of 0"
      :second_outline(blank_line) =>
        "line {blank_line}: a blank line is between corners, but a file holds only one outline"
      :too_few_corners => "the polygon needs at least three corners"
      :crosses_itself(near) => "the outline meets itself on the edge from {chart.metres(near.east)} {chart.metres(near.north)}"
    }
  }
}

// Reads a corner from each line, as "EASTING NORTHING" or "EASTING,NORTHING". A # starts a comment.
// A blank line ends the outline.
pub fn parse(text: Str) -> Area {
  var corners = List<Point>()
  var ended_at: Int? = none
  for index, line in text.trim_prefix("\u{feff}").lines() {
    if line.is_blank() and corners.size > 0 and ended_at is none { ended_at = index + 1 }

    (content, _) = line.cut('#')
    if content.is_blank() { continue }
    corners.push(parse_corner(content) else fail AreaError.bad_corner(index + 1))
    if ended_at is some(blank_line) { fail AreaError.second_outline(blank_line) }
  }

  Area(corners)
}

fn parse_corner(text: Str) -> Point? {
  fields = if text.has(',') { text.split(',').list() } else { text.words().list() }
  [east, north] = fields else return none
  Point {
    east: try chart.read_coordinate(east.trim()),
    north: try chart.read_coordinate(north.trim()),
  }
}

// The corners may go either way round, and the first may be repeated at the end.
pub fn Area.new(corners: [Point]) -> Area {
  var edges = List<Edge>()
  for index, start in corners {
    invariant every edge in edges { corners.has(edge.start) and corners.has(edge.end) }

    end = corners[(index + 1) % corners.size]
    if start != end { edges.push(Edge { start, end }) }
  }

  if edges.size < 3 { fail AreaError.too_few_corners }
  if find_crossing(edges) is some(edge) { fail AreaError.crosses_itself(edge.start) }

  var bounds = Bounds { south_west: corners[0], north_east: corners[0] }
  for index, corner in corners {
    invariant every done in corners[..index] { bounds.has(done) }

    bounds = bounds.joined(Bounds { south_west: corner, north_east: corner })
  }

  Area { edges, bounds }
}

// Returns an edge that meets another, other than at the corner where one leads on to the next.
fn find_crossing(edges: [Edge]) -> Edge? {
  // An edge only has to be tried against those whose boxes touch its own.
  boxes = edges.map(edge => edge.box())
  tree = bvh.new(boxes)
  var near = List<Int>()
  for first, a in edges {
    tree.query_box(boxes[first], edit near)
    for second in near {
      if second <= first { continue }
      b = edges[second]
      are_joined = second - first == 1 or second - first == edges.size - 1
      is_crossing = if are_joined { a.doubles_back_on(b) } else { a.meets(b) }
      if is_crossing { return a }
    }
  }

  none
}

// A float holds any Coordinate exactly.
fn Edge.box(self) -> space.Bounds<F64> {
  space.Bounds.from_points([@start, @end].map(end => vec3(F64(end.east), F64(end.north), 0.0)))
}

pub fn Edge.south(self) -> Int { min(@start.north, @end.north) }
pub fn Edge.north(self) -> Int { max(@start.north, @end.north) }

// Returns 1 for a point to the left of the edge's line, -1 for one to its right, or else 0.
fn Edge.side(self, point: Point) -> Int {
  left = i128(@end.east - @start.east) * i128(point.north - @start.north)
  right = i128(@end.north - @start.north) * i128(point.east - @start.east)
  if left > right { 1 } else if left < right { -1 } else { 0 }
}

fn Edge.has(self, point: Point) -> Bool {
  @side(point) == 0
    and @south() <= point.north <= @north()
    and min(@start.east, @end.east) <= point.east <= max(@start.east, @end.east)
}

fn Edge.straddles(self, other: Edge) -> Bool { other.side(@start) * other.side(@end) < 0 }

fn Edge.meets(self, other: Edge) -> Bool {
  (@straddles(other) and other.straddles(self))
    or @has(other.start)
    or @has(other.end)
    or other.has(@start)
    or other.has(@end)
}

// Two edges that share a corner meet elsewhere only if one lies along the other.
fn Edge.doubles_back_on(self, other: Edge) -> Bool {
  (@has(other.start) and @has(other.end)) or (other.has(@start) and other.has(@end))
}
