// Holds swaths to the water outside the area that's being planned, which is the polygon or a block
// of infill. Lines run over that water to cross a bay in the area's outline, and to come abeam of
// an edge that's oblique to them.
import ./frame { Footprint, Frame, Offset, Span }
import ./grid { Cell, CellSize, Grid }
import ./obstacles { Obstacles }
import ./profile { Band, Profile }
import ./site { Requirements, Target }
import ./sonar { Reach, max_reach }

// A line in this strip may have a swath of up to `reach`. With a reach of up to `measured`, it
// runs no further than `along`.
type Strip { across: Span, reach: Reach, measured: Reach, along: Span? }

// The strips are a cell wide, and lie side by side across the whole area.
pub type Limits { size: CellSize, first: Int, strips: List<Strip> }
  claim every i, strip in @strips {
    strip.across.low == (@first + i) * @size and strip.across.high == strip.across.low + @size
  }

// A swath from somewhere in the strip may take in the band.
spec fn Strip.sees(self, band: Band, reach: Reach) -> Bool {
  band.across.low < @across.high + reach and @across.low - reach < band.across.high
}

spec fn Strip.is_measured(self, seabed: Profile) -> Bool {
  @measured * 15 / 16 <= @reach <= @measured and every band in seabed.bands {
    if @sees(band, @measured) { @along is some(along) and along.holds(band.along) }
  }
}

// The strip's swaths suit the cell, or else all that they take in is on one side of it.
spec fn Strip.heeds(self, seabed: Profile, cell: Band) -> Bool {
  @reach <= cell.reach
    or (every band in seabed.bands {
      if @sees(band, @reach) { band.along.high <= cell.along.low }
    })
    or (every band in seabed.bands {
      if @sees(band, @reach) { cell.along.high <= band.along.low }
    })
}

pub spec fn Limits.is_measured(self, seabed: Profile) -> Bool {
  every strip in @strips { strip.is_measured(seabed) }
}

// No line that keeps to these limits runs through the cell with too wide a swath.
pub spec fn Limits.heed(self, seabed: Profile, cell: Band) -> Bool {
  every strip in @strips {
    if strip.across.meets(cell.across) { strip.heeds(seabed, cell) }
  }
}

// A line with this reach keeps to the limit of a strip that it's in.
pub spec fn Limits.allow(self, centre: Offset, reach: Reach) -> Bool {
  any strip in @strips {
    strip.across.low <= centre <= strip.across.high and reach <= strip.reach
  }
}

// The widest reach that this strip leaves a line, which may be outside it.
spec fn Strip.leaves(self, centre: Offset) -> Int {
  @reach + max(max(@across.low - centre, centre - @across.high), 0)
}

// The reach is within what every strip leaves the line.
pub spec fn Limits.leave(self, centre: Offset, reach: Int) -> Bool {
  every strip in @strips { reach <= strip.leaves(centre) }
}

// `waters` are cells outside the area that could be surveyed.
pub fn Limits.narrowed_for(self, seabed: Profile, view: Frame, waters: [Target]) -> Limits {
  proved require @is_measured(seabed)
  claim every water in waters { Band.of(view, water) returns _ }
  claim every water in waters { result.heed(seabed, Band.of(view, water)) }
  claim every other: Band {
    if @heed(seabed, other) { result.heed(seabed, other) }
  }

  var found = self
  for water in waters { found.add(seabed, Band.of(view, water)) }

  found
}

// Returns the water outside a block of infill that may narrow these limits. The block's cells go
// row by row from the south-west. Only the water in `shallows` can narrow its swaths. There may be
// thousands of blocks, so each just looks up what's under its lines.
pub fn Limits.waters_near(
  self,
  seabed: Profile,
  block: [Target],
  shallows: Obstacles,
  model: Grid,
  needs: Requirements,
) -> List<Target> {
  proved require @is_measured(seabed)
  claim every water in result {
    shallows.has(water.cell) and needs.allows(water.reach, model.depth(water.cell))
  }

  claim every water: Target {
    if is_shallow_water_outside(water, block, shallows, model, needs) {
      result.has(water) or @heed(seabed, Band.of(shallows.view, water))
    }
  }

  areas = @areas()
  prove every cell: Band {
    if areas.all(other => not (other.across.meets(cell.across) and other.along.meets(cell.along))) {
      @heed(seabed, cell)
    }
  }

  var found = List<Target>()
  for index, area in areas {
    invariant every water in found {
      shallows.has(water.cell) and needs.allows(water.reach, model.depth(water.cell))
    }

    invariant every water: Target {
      if is_shallow_water_outside(water, block, shallows, model, needs)
          and areas[..index].any(done => shallows.view.footprint(water.cell).meets(done)) {
        found.has(water) or @heed(seabed, Band.of(shallows.view, water))
      }
    }

    found.append(@waters_in(seabed, area, block, shallows, model, needs))
  }

  found
}

// It's a shallow cell outside the block, where the boat can sail.
pub spec fn is_shallow_water_outside(
  water: Target,
  block: [Target],
  shallows: Obstacles,
  model: Grid,
  needs: Requirements,
) -> Bool {
  shallows.has(water.cell)
    and needs.allows(water.reach, model.depth(water.cell))
    and block.all(target => target.cell != water.cell)
}

fn Limits.waters_in(
  self,
  seabed: Profile,
  area: Footprint,
  block: [Target],
  shallows: Obstacles,
  model: Grid,
  needs: Requirements,
) -> List<Target> {
  claim every water in result {
    shallows.has(water.cell) and needs.allows(water.reach, model.depth(water.cell))
  }

  claim every water: Target {
    if is_shallow_water_outside(water, block, shallows, model, needs)
        and shallows.view.footprint(water.cell).meets(area) {
      result.has(water) or @heed(seabed, Band.of(shallows.view, water))
    }
  }

  cells = shallows.within(area)
  var found = List<Target>()
  for index, cell in cells {
    invariant every water in found {
      shallows.has(water.cell) and needs.allows(water.reach, model.depth(water.cell))
    }

    invariant every done: Target {
      if is_shallow_water_outside(done, block, shallows, model, needs)
          and cells[..index].has(done.cell) {
        found.has(done) or @heed(seabed, Band.of(shallows.view, done))
      }
    }

    reach = needs.reach_in(model.depth(cell)) else continue
    water = Target { cell, reach }
    if @may_exceed(Band.of(shallows.view, water)) and not is_in(block, cell) { found.push(water) }
  }

  found
}

// One rectangle round a long, slanting block would be mostly empty, and one for each strip is slow
// to look up.
const strips_per_area = 32

// Returns rectangles that hold every line.
fn Limits.areas(self) -> List<Footprint> {
  claim every strip in @strips {
    if strip.along is some(along) {
      any area in result { area.across.holds(strip.across) and area.along.holds(along) }
    }
  }

  var areas = List<Footprint>()
  for index, strip in @strips {
    along = strip.along else continue
    if index % strips_per_area > 0 and edit areas.last() is some(area) {
      area = Footprint { across: area.across.joined(strip.across), along: area.along.joined(along) }
    } else {
      areas.push(Footprint { across: strip.across, along })
    }
  }

  areas
}

// Whether a line that's level with the cell, across the heading, may have more than its reach.
fn Limits.may_exceed(self, cell: Band) -> Bool {
  claim result
    == any strip in @strips { strip.across.meets(cell.across) and cell.reach < strip.reach }

  (first, end) = @between(cell.across.low, cell.across.high)
  first < end and @strips[first..end].any(strip => cell.reach < strip.reach)
}

fn is_in(block: [Target], cell: Cell) -> Bool {
  claim if result { block.any(target => target.cell == cell) }

  at = block.partition_point(target => target.cell.place() < cell.place())
  block.get(at)?.cell == cell
}

// Starts each strip at a reach that the area's own cells already hold its lines to.
pub fn Limits.new(seabed: Profile, size: CellSize) -> Limits {
  claim result.is_measured(seabed)

  across = seabed.across() else return Limits { size, first: 0, strips: [] }
  first = across.low.floor_div(size)
  strips = List.filled_by(across.high.ceil_div(size) - first, index => {
    low = (first + index) * size
    reach = min(seabed.reach_at(low, max_reach) + size, max_reach)
    measure(seabed, Span { low, high: low + size }, reach)
  })

  Limits { size, first, strips }
}

fn measure(seabed: Profile, across: Span, reach: Reach) -> Strip {
  claim result.across == across and result.reach == reach and result.is_measured(seabed)

  half = (across.high - across.low).ceil_div(2)
  Strip { across, reach, measured: reach, along: seabed.length_at(across.low + half, reach + half) }
}

// Returns the positions of the strips that lie between two offsets, wholly or in part.
fn Limits.between(self, low: Int, high: Int) -> (Int, Int) {
  claim result.0 >= 0 and result.1 <= @strips.size
  claim every i, strip in @strips {
    (result.0 <= i < result.1) == (low < strip.across.high and strip.across.low < high)
  }

  (max(low.floor_div(@size) - @first, 0), min(high.ceil_div(@size) - @first, @strips.size))
}

fn Limits.add(edit self, seabed: Profile, cell: Band) {
  proved require @is_measured(seabed)
  claim @is_measured(seabed) and @heed(seabed, cell)
  claim every other: Band {
    if (old self).heed(seabed, other) { @heed(seabed, other) }
  }

  (first, end) = @between(cell.across.low, cell.across.high)
  for index in first..end { @strips[index].narrow_for(seabed, cell) }
}

// A narrower swath takes in less, so its line may stop short of the cell. Measuring a line is slow,
// so that's only tried at each sixteenth that the swath narrows by.
fn Strip.narrow_for(edit self, seabed: Profile, cell: Band) {
  proved require @is_measured(seabed)
  claim @is_measured(seabed) and @heeds(seabed, cell)
  claim @across == old @across and min(cell.reach, old @reach) <= @reach <= old @reach

  while cell.reach < @reach and @along is some(along) and along.meets(cell.along) {
    next = @measured * 15 / 16
    if next < cell.reach { @reach = cell.reach } else { self = measure(seabed, @across, next) }
  }
}

// Returns the widest reach that a line may have, up to `most`. It widens no faster than the line
// moves away from a narrow strip, so that neighbouring swaths can still overlap.
pub fn Limits.reach_at(self, centre: Offset, most: Reach) -> Reach {
  require @first * @size <= centre <= (@first + @strips.size) * @size and @strips.size > 0
  claim result <= most and @allow(centre, result)
  claim @leave(centre, result) and (result == most or not @leave(centre, result + 1))

  var reach = most
  (first, end) = @between(centre - most - 1, centre + most + 1)

  // This is a strip that the line is in.
  spec own = min(centre.floor_div(@size) - @first, @strips.size - 1)
  prove @strips[own].across.low <= centre <= @strips[own].across.high and first <= own < end

  for index in first..end {
    invariant reach <= most and if own < index { reach <= @strips[own].reach }

    strip = @strips[index]
    distance = max(max(strip.across.low - centre, centre - strip.across.high), 0)
    reach = min(reach, strip.reach + distance)
  }

  reach
}
