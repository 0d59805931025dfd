// The seabed as it's seen end on, down the length of the lines.
import ./frame { Frame, Offset, Span }
import ./grid { CellSize }
import ./site { Target }
import ./sonar { Reach }

// A strip that runs along the heading, with the least reach of the cells in it.
pub data Band { across: Span, along: Span, reach: Reach }

pub fn Band.of(view: Frame, target: Target) -> Band {
  footprint = view.footprint(target.cell)
  Band { across: footprint.across, along: footprint.along, reach: target.reach }
}

// Whatever surveys this band surveys the other too.
pub spec fn Band.holds(self, other: Band) -> Bool {
  @across.holds(other.across) and @along.holds(other.along) and @reach <= other.reach
}

// Bands overlap when the heading is oblique to the grid.
pub type Profile { pub readonly bands: List<Band>, thickest: Int }
  claim every i in 0..@bands.size {
    every j in i..@bands.size { @bands[i].across.low <= @bands[j].across.low }
  }
  claim every band in @bands { band.across.high - band.across.low <= @thickest }

pub fn Profile.new(take bands: List<Band>) -> Profile {
  claim every band in old bands { result.bands.has(band) }
  claim every band in result.bands { (old bands).has(band) }

  bands.sort_by(band => band.across.low)
  var thickest = 0
  for band in bands { thickest = max(thickest, band.across.high - band.across.low) }
  Profile { bands, thickest }
}

// Cells whose edges are within this fraction of a cell share a band. That makes lines quick to
// place however many cells there are, and can only make a swath a little narrower than it need be.
const bands_per_cell = 16

// The cell's port edge is less than a sixteenth of a cell from the band's.
pub spec fn Band.is_beside(self, cell: Band, cell_size: CellSize) -> Bool {
  16 * (cell.across.low - @across.low).abs() < cell_size
}

pub fn gather(view: Frame, targets: [Target]) -> Profile {
  claim every target in targets {
    any band in result.bands { band.holds(Band.of(view, target)) }
  }

  // A band takes its reach and its width from cells beside it, and from none further off.
  claim every band in result.bands {
    any target in targets {
      target.reach == band.reach and band.is_beside(Band.of(view, target), view.layout.cell_size)
    }
  }

  claim every band in result.bands {
    any target in targets {
      cell = Band.of(view, target)
      cell.across.high == band.across.high and band.is_beside(cell, view.layout.cell_size)
    }
  }

  step = view.layout.cell_size.ceil_div(bands_per_cell)
  var bands = Map<Int, Band>()
  for index, target in targets {
    invariant every done in targets[..index] { is_filed(bands, step, Band.of(view, done)) }
    invariant every key, band in bands { key_of(band, step) == key }
    invariant every key, band in bands {
      any done in targets {
        done.reach == band.reach and key_of(Band.of(view, done), step) == key
      }
    }

    invariant every key, band in bands {
      any done in targets {
        cell = Band.of(view, done)
        cell.across.high == band.across.high and key_of(cell, step) == key
      }
    }

    file(edit bands, step, Band.of(view, target))
  }

  Profile(bands.values())
}

spec fn key_of(band: Band, step: CellSize) -> Int { band.across.low.floor_div(step) }

spec fn is_filed(bands: Map<Int, Band>, step: CellSize, cell: Band) -> Bool {
  bands.get(key_of(cell, step)) is some(band) and band.holds(cell)
}

fn file(edit bands: Map<Int, Band>, step: CellSize, cell: Band) {
  claim is_filed(bands, step, cell)
  claim every other: Band {
    if is_filed(old bands, step, other) { is_filed(bands, step, other) }
  }

  edit band = bands.get_or_insert(cell.across.low.floor_div(step), cell)
  band = Band {
    across: band.across.joined(cell.across),
    along: band.along.joined(cell.along),
    reach: min(band.reach, cell.reach),
  }
}

// Returns the same seabed for a sonar that reaches no further than `most`.
pub fn Profile.limited_to(self, most: Reach) -> Profile {
  claim every band in result.bands { band.reach <= most }
  claim every band in @bands {
    any limited in result.bands { limited.holds(band) }
  }

  Profile(@bands.map(band => Band { ..band, reach: min(band.reach, most) }))
}

// Returns how far the bands extend across the heading, or none if there aren't any.
pub fn Profile.across(self) -> Span? {
  var across = (try @bands.first()).across
  for band in @bands { across = across.joined(band.across) }
  across
}

// How far to look on each side of a line.
type Distance = Offset where 0 <= it

// Whether a line's swath takes in any of the band.
pub fn Band.is_within(self, reach: Distance, centre: Offset) -> Bool {
  @across.low < centre + reach and centre - reach < @across.high
}

// Returns every band that's within `reach` of a line, and perhaps a few more.
fn Profile.near(self, centre: Offset, reach: Distance) -> [Band] {
  claim every band in result { @bands.has(band) }
  claim every band in @bands {
    if band.is_within(reach, centre) { result.has(band) }
  }

  first = @bands.partition_point(band => band.across.low + @thickest <= centre - reach)
  end = @bands.partition_point(band => band.across.low < centre + reach)
  @bands[first..end]
}

// Returns the reach of the narrowest swath along a line, up to `most`. That's the widest swath that
// takes in no band whose own reach is less.
pub fn Profile.reach_at(self, centre: Offset, most: Reach) -> Reach {
  claim result <= most
  claim every band in @bands {
    if band.is_within(result, centre) { result <= band.reach }
  }

  // A centimetre more would take in a band that doesn't allow it.
  claim result == most or any band in @bands {
    band.reach <= result
      and band.across.low <= centre + result
      and centre - result <= band.across.high
  }

  // Starting with a band that's close by keeps the search to about the width of the swath.
  var reach = most
  if @bands.get(@bands.partition_point(band => band.across.high < centre)) is some(band) {
    reach = band.limit(reach, centre)
  }

  for band in @near(centre, reach) { reach = band.limit(reach, centre) }
  reach
}

// A swath has to be within the band's reach, or else stop short of the band.
fn Band.limit(self, reach: Reach, centre: Offset) -> Reach {
  distance = max(@across.low - centre, centre - @across.high)
  min(reach, max(distance, @reach))
}

// Each end of the span is an end of some band that the swath takes in.
pub spec fn Profile.ends_at(self, along: Span, centre: Offset, reach: Distance) -> Bool {
  @bands.any(band => band.is_within(reach, centre) and band.along.low == along.low)
    and @bands.any(band => band.is_within(reach, centre) and band.along.high == along.high)
}

// Returns how far a line has to run to pass all that its swath takes in, or none if that's nothing.
pub fn Profile.length_at(self, centre: Offset, reach: Distance) -> Span? {
  claim if result is not none { @bands.any(band => band.is_within(reach, centre)) }
  claim every band in @bands {
    if band.is_within(reach, centre) { result is some(along) and along.holds(band.along) }
  }

  // It runs no further than it has to.
  claim if result is some(along) { @ends_at(along, centre, reach) }

  var along: Span? = none
  for band in @near(centre, reach) {
    if band.is_within(reach, centre) { along = band.along.joined(along else band.along) }
  }

  along
}
