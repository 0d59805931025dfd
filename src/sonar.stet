// How wide a strip of seabed the sonar sees.
import extra/space

// Centimetres below the surface. Land and drying ground are negative.
pub type Depth = Int where -2_000_000 <= it <= 2_000_000

// A width in centimetres.
pub type Width = Int where 0 <= it <= 10_000_000

pub type Degrees = Decimal(2)

// The angle between the outermost beams.
pub type SwathAngle = Degrees where 0 < it < 180, "must be over 0 and under 180 degrees"

// Swath width per unit of depth, in millionths. The widest angle gives about 23,000 depths.
type Spread = Int where 0 <= it <= 25_000_000_000

const million = 1_000_000

pub type Sonar { pub readonly spread: Spread, pub readonly max_width: Width }

pub fn Sonar.new(angle: SwathAngle, max_width: Width) -> Sonar {
  claim result.max_width == max_width

  // Unlike `tan`, this is exact for a swath of 90 degrees.
  outer_beam = space.direction_from_degrees(F64(angle.units) / 200.0)
  spread = (2.0 * outer_beam.y / outer_beam.x * F64(million)).floor().to_int()
    else panic("the tangent of an angle under 90 degrees is finite")
  Sonar { spread, max_width }
}

// Returns 2 × depth × tan(angle / 2), rounded down and held to the sonar's limit.
pub fn Sonar.swath_width(self, depth: Depth) -> Width {
  claim result <= @max_width
  claim if depth <= 0 { result == 0 }

  // It's never more than the beams reach, and is only short of that by the limit or by rounding.
  claim if depth > 0 { result * million <= depth * @spread }
  claim result == @max_width or (result + 1) * million > depth * @spread

  min(max(depth, 0) * @spread / million, @max_width)
}

pub proof fn deeper_is_never_narrower(sonar: Sonar, shallow: Depth, deep: Depth) {
  require shallow <= deep

  claim sonar.swath_width(shallow) <= sonar.swath_width(deep)
}

// How far a swath extends to each side of its line, in centimetres.
pub type Reach = Int where 0 <= it <= max_reach
pub const max_reach = 5_000_000

// The percentage of each swath that its neighbour has to cover again.
pub type Overlap = Int where 0 <= it <= 99, "must be from 0 to 99 percent"
