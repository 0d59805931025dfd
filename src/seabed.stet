// Makes up a seabed from a seed, for practice and testing.
import parallel
import random
import vectors { Vec2, vec2 }
import extra/perlin { Noise }
import extra/space
import ./chart { Bounds, Metres, Point }
import ./grid { CellSize, Grid, Layout }
import ./sonar { Depth }

// The deepest water is under twice this, so it's always a Depth.
pub type TypicalDepth = Metres where 0 < it <= 10_000, "must be from 0.01 to 10,000 metres"

// Planning this many takes a few gigabytes. More is likely to be a mistyped corner or cell size.
const max_cells = 100_000_000

pub type SeabedError = too_many_cells | off_the_chart

pub SeabedError is Shown {
  fn text(self) -> Text {
    match self {
      :too_many_cells => "the seabed would have over {max_cells.with_commas()} cells"
      :off_the_chart => "the seabed's cells would reach beyond 100,000 km from 0"
    }
  }
}

// Returns a grid that holds `bounds`. A seed is one endless seabed, so areas that overlap agree.
pub fn generate(bounds: Bounds, seed: u64, cell_size: CellSize, typical: TypicalDepth) -> Grid {
  layout = layout_around(bounds, cell_size)
  terrain = Terrain(seed)
  origin = layout.bounds.south_west
  depths = parallel.filled_by<Depth?>(layout.columns * layout.rows, index => {
    (column, row) = (index % layout.columns, layout.rows - 1 - index / layout.columns)
    corner = vec2(F64(origin.east + column * cell_size), F64(origin.north + row * cell_size))
    centre = (corner + vec2(0.5, 0.5) * F64(cell_size)) / 100.0
    (terrain.relative_depth(centre) * F64(typical.units)).floor().to_int()
      else panic("the noise is finite on the chart")
  })

  Grid { layout, depths }
}

// The cells' edges are at multiples of their size.
fn layout_around(bounds: Bounds, size: CellSize) -> Layout {
  (west, south) = (bounds.south_west.east.floor_div(size), bounds.south_west.north.floor_div(size))
  columns = bounds.north_east.east.ceil_div(size) - west
  rows = bounds.north_east.north.ceil_div(size) - south
  if i128(columns) * i128(rows) > max_cells { fail SeabedError.too_many_cells }

  corner = Point {
    east: chart.Coordinate.of(west * size) else fail SeabedError.off_the_chart,
    north: chart.Coordinate.of(south * size) else fail SeabedError.off_the_chart,
  }

  Layout.of(corner, size, columns, rows) else fail SeabedError.off_the_chart
}

// The layers of a sandy, tidal approach. Their spacings are in metres.
type Terrain { basins: Noise, ridges: Noise, banks: Noise, roughness: Noise, tide: Vec2<F64> }

fn Terrain.new(seed: u64) -> Terrain {
  var rng = random.new(seed)
  Terrain {
    basins: Noise { grid_spacing: 2500.0, seed: rng.next(), octaves: 3 },
    ridges: Noise { grid_spacing: 550.0, seed: rng.next(), octaves: 2, gain: 0.25 },
    banks: Noise { grid_spacing: 1200.0, seed: rng.next(), octaves: 3, gain: 0.35 },
    roughness: Noise { grid_spacing: 60.0, seed: rng.next(), octaves: 3 },
    tide: space.direction_from_degrees(180.0 * rng.float()),
  }
}

// Returns the depth as a multiple of the typical depth, from a little under 0 to under 2.
fn Terrain.relative_depth(self, at: Vec2<F64>) -> F64 {
  floor = 1.1 + 0.6 * @basins.sample(at.x, at.y)

  // Ridges are drawn out along the tide, with their crests where the noise crosses 0.
  stream = at.rotate(@tide)
  crest = (1.0 - @ridges.sample(stream.x / 5.0, stream.y).abs()).powi(4)

  // Only the highest parts of this layer become shoals, and a few of those dry.
  bank = smooth_step((@banks.sample(at.x, at.y) - 0.18) / 0.7)
  floor * (1.0 - 0.3 * crest) * (1.0 - 1.03 * bank) + 0.02 * @roughness.sample(at.x, at.y)
}

// Rises smoothly from 0 to 1, and is level outside that range.
fn smooth_step(x: F64) -> F64 {
  t = x.clamp(0.0, 1.0)
  t * t * (3.0 - 2.0 * t)
}
