// The chart as it's seen along a heading. `along` runs ahead and `across` runs to starboard, both
// in centimetres from the grid's south-west corner.
import vectors { vec2 }
import extra/space
import ./grid { Cell, Layout }
import ./sonar { Degrees }

// Clockwise from grid north.
pub type Heading = Degrees where 0 <= it < 360, "must be at least 0 and under 360 degrees"

// This is more than the diagonal of the chart.
pub type Offset = Int where -30_000_000_000 <= it <= 30_000_000_000

// The centimetres from `low` up to, but not including, `high`.
pub data Span { low: Offset, high: Offset } where low < high

pub fn Span.holds(self, other: Span) -> Bool { @low <= other.low and other.high <= @high }

pub fn Span.meets(self, other: Span) -> Bool { @low < other.high and other.low < @high }

pub fn Span.joined(self, other: Span) -> Span {
  Span { low: min(@low, other.low), high: max(@high, other.high) }
}

// A rectangle whose sides run across and along the heading.
pub data Footprint { across: Span, along: Span }

pub fn Footprint.meets(self, other: Footprint) -> Bool {
  @across.meets(other.across) and @along.meets(other.along)
}

pub type Frame { pub readonly layout: Layout, rotation: space.Mat3<F64>, half_footprint: F64 }

pub fn Frame.new(layout: Layout, heading: Heading) -> Frame {
  // A heading goes clockwise, so turning the chart anticlockwise by as much points it straight up.
  turn = space.direction_from_degrees(F64(heading.units) / 100.0)
  Frame {
    layout,
    rotation: space.Mat3.affine_2d(vec2(1.0, 1.0), turn, vec2(0.0, 0.0)),
    half_footprint: F64(layout.cell_size) * (turn.x.abs() + turn.y.abs()) / 2.0,
  }
}

// Returns the smallest footprint that holds the whole of the cell.
pub fn Frame.footprint(self, cell: Cell) -> Footprint {
  size = F64(@layout.cell_size)
  centre = vec2((F64(cell.column) + 0.5) * size, (F64(cell.row) + 0.5) * size)
  turned = rotate(@rotation, centre)
  Footprint { across: around(turned.x, @half_footprint), along: around(turned.y, @half_footprint) }
}

// Returns the place on the chart, to the nearest centimetre.
pub fn Frame.position(self, across: Offset, along: Offset) -> Position {
  turned = rotate(@rotation.transpose(), vec2(F64(across), F64(along)))
  origin = @layout.bounds.south_west
  Position {
    east: origin.east + whole(turned.x.round()),
    north: origin.north + whole(turned.y.round()),
  }
}

// Unlike a `chart.Point`, this may be off the chart, as the end of a line may be.
pub data Position { east: Int, north: Int }

fn rotate(rotation: space.Mat3<F64>, point: vectors.Vec2<F64>) -> vectors.Vec2<F64> {
  rotation.apply(vectors.Vec3.of(point, 1.0)).xy()
}

fn around(centre: F64, half: F64) -> Span {
  Span { low: whole((centre - half).floor()), high: whole((centre + half).ceil()) }
}

fn whole(centimetres: F64) -> Int { centimetres.to_int() else panic("the chart is finite") }
