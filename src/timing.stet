// How long a plan takes to sail.
import ./plan { Plan }

pub type Knots = Decimal(2) where 0 < it, "must be over 0 knots"

// The turn time is for coming about, and is on top of the run from one line to the next.
pub data Pace { speed: Knots, turn_time: Duration }

const centimetres_per_nautical_mile = 185_200.0

pub fn Pace.seconds(self, route: Plan) -> F64 {
  miles = F64(route.whole_distance()) / centimetres_per_nautical_mile
  3600.0 * miles / (F64(@speed.units) / 100.0) + F64(route.turns.size) * @turn_time.float_seconds()
}
