// Places the lines of one heading, from port to starboard.
import ./frame { Offset, Span }
import ./outside { Limits }
import ./profile { Band, Profile }
import ./sonar { Overlap, Reach, max_reach }

// Where a line lies across the heading, and how far its narrowest swath reaches to each side.
pub data Track { centre: Offset, reach: Reach }

pub fn Track.left(self) -> Int { @centre - @reach }
pub fn Track.right(self) -> Int { @centre + @reach }

// The rectangle of seabed that one line is sure to see.
pub data Swath { track: Track, along: Span }

// The swath runs the whole length of the band, and is no wider than the band's depth allows.
pub spec fn Swath.suits(self, band: Band) -> Bool {
  @along.low <= band.along.low and band.along.high <= @along.high and @track.reach <= band.reach
}

pub spec fn Track.takes_in(self, across: Int) -> Bool {
  @centre - @reach <= across < @centre + @reach
}

// The width of the strip that both swaths take in. It's negative if they don't meet.
pub spec fn shared_width(port: Track, starboard: Track) -> Int {
  min(port.centre + port.reach, starboard.centre + starboard.reach)
    - max(port.centre - port.reach, starboard.centre - starboard.reach)
}

// The swaths share the required percentage of each one's width.
pub spec fn share(port: Track, starboard: Track, overlap: Overlap) -> Bool {
  100 * shared_width(port, starboard) >= overlap * 2 * max(port.reach, starboard.reach)
}

// The swaths don't meet, or else they share enough.
pub spec fn are_good_neighbours(port: Track, starboard: Track, overlap: Overlap) -> Bool {
  port.centre < starboard.centre
    and (shared_width(port, starboard) < 0 or share(port, starboard, overlap))
}

// Neither edge of the swath goes back to port.
pub spec fn are_in_order(port: Track, starboard: Track) -> Bool {
  port.left() <= starboard.left() and port.right() <= starboard.right()
}

pub fn space(seabed: Profile, limits: Limits, overlap: Overlap) -> List<Swath> {
  claim every band in seabed.bands {
    every across in band.across.low..band.across.high {
      any swath in result { swath.track.takes_in(across) }
    }
  }

  claim every swath in result {
    is_sound(seabed, swath) and keeps_within(seabed, limits, swath)
  }

  claim every i in 1..result.size {
    are_good_neighbours(result[i - 1].track, result[i].track, overlap)
  }

  claim every i in 1..result.size { are_in_order(result[i - 1].track, result[i].track) }

  runs = find_runs(seabed)
  var swaths = List<Swath>()
  for index, run in runs {
    invariant every done in runs[..index] { is_covered(done, swaths) }

    // The swaths so far stop at the last wall, so they can't meet those of the next run.
    invariant if swaths.last() is some(last) {
      index > 0 and last.track.right() <= right_wall(runs, index - 1)
    }

    left = if index == 0 { run.low - max_reach } else { right_wall(runs, index - 1) + 1 }
    swaths.append(
      cover(seabed, limits, Lane { run, left, right: right_wall(runs, index) }, overlap)
    )
  }

  swaths
}

// The swath takes in some band, and suits every one that it takes in.
pub spec fn is_sound(seabed: Profile, swath: Swath) -> Bool {
  track = swath.track
  seabed.bands.any(band => band.is_within(track.reach, track.centre))
    and every band in seabed.bands {
      if band.is_within(track.reach, track.centre) { swath.suits(band) }
    }
}

// The swath is one that the limits allow, and runs no further than the bands that it takes in.
pub spec fn keeps_within(seabed: Profile, limits: Limits, swath: Swath) -> Bool {
  track = swath.track
  limits.allow(track.centre, track.reach) and seabed.ends_at(swath.along, track.centre, track.reach)
}

spec fn is_covered(run: Span, swaths: [Swath]) -> Bool {
  every across in run.low..run.high {
    any swath in swaths { swath.track.takes_in(across) }
  }
}

// Returns the unbroken stretches of seabed across the heading. There's more than one if a bar of
// flagged cells runs the whole length of the area. A gap of one centimetre has no middle for the
// swaths to stop at, so it doesn't count.
pub fn find_runs(seabed: Profile) -> List<Span> {
  claim every band in seabed.bands {
    any run in result { run.holds(band.across) }
  }

  claim every i in 1..result.size { result[i - 1].high + 1 < result[i].low }

  var runs = List<Span>()
  for index, band in seabed.bands {
    // The runs so far are apart.
    invariant every i in 1..runs.size { runs[i - 1].high + 1 < runs[i].low }

    // They hold the bands so far.
    invariant every done in seabed.bands[..index] {
      any run in runs { run.holds(done.across) }
    }

    // Bands come in order, so the next can only extend the last run to starboard.
    invariant if runs.last() is some(last) {
      index > 0 and last.low <= seabed.bands[index - 1].across.low
    }

    if edit runs.last() is some(run) and band.across.low <= run.high + 1 {
      run.high = max(run.high, band.across.high)
    } else {
      runs.push(band.across)
    }
  }

  runs
}

// No swath is counted on past the middle of a bar, so each side is surveyed from its own side.
fn right_wall(runs: [Span], index: Int) -> Int {
  high = runs[index].high
  if index + 1 < runs.size { (high + runs[index + 1].low).floor_div(2) } else { high + max_reach }
}

// A run, and the walls that its swaths stay between.
data Lane { run: Span, left: Int, right: Int } where left <= run.low, run.high <= right

// Each line goes as far to starboard as it can, which takes the fewest lines. But it goes no
// further than the middle of what's left, which keeps the last one inside the area.
fn cover(seabed: Profile, limits: Limits, lane: Lane, overlap: Overlap) -> List<Swath> {
  claim is_covered(lane.run, result)
  claim every swath in result {
    is_sound(seabed, swath) and keeps_within(seabed, limits, swath)
  }

  claim every swath in result {
    lane.left <= swath.track.left() and swath.track.right() <= lane.right
  }

  claim every i in 1..result.size {
    are_good_neighbours(result[i - 1].track, result[i].track, overlap)
  }

  claim every i in 1..result.size { are_in_order(result[i - 1].track, result[i].track) }

  run = lane.run
  var track = furthest(
    seabed,
    limits,
    lane,
    track_at(seabed, limits, lane, run.low),
    run.low,
    first => first.left() <= run.low,
  )
  var swaths: List<Swath> = [swath_of(seabed, track)]
  while track.right() < run.high {
    invariant swaths.size > 0 and swaths[swaths.size - 1].track == track
    invariant every across in run.low..track.right() {
      any swath in swaths { swath.track.takes_in(across) }
    }

    previous = track
    track = furthest(
      seabed,
      limits,
      lane,
      previous,
      previous.right(),
      next => previous.overlaps(next, overlap),
    )
    if track.centre == previous.centre { panic("cells that leave no room for a line are flagged") }
    swaths.push(swath_of(seabed, track))
  }

  swaths
}

fn Track.overlaps(self, next: Track, overlap: Overlap) -> Bool {
  shared = min(@right(), next.right()) - max(@left(), next.left())
  50 * shared >= overlap * max(@reach, next.reach)
}

// Returns the last acceptable track from `start` to the middle of what's still uncovered. A reach
// changes no faster than its line moves, so once a track is unacceptable, all later ones are too.
inline fn furthest(
  seabed: Profile,
  limits: Limits,
  lane: Lane,
  start: Track,
  uncovered: Int,
  is_acceptable: pure fn(Track) -> Bool,
) -> Track {
  proved require is_acceptable(start) and fits(seabed, limits, lane, start)
  proved require is_widest(seabed, limits, lane, start)

  var best = start, last = (uncovered + lane.run.high).ceil_div(2)
  while best.centre < last {
    invariant is_acceptable(best)
      and start.centre <= best.centre
      and fits(seabed, limits, lane, best)
      and is_widest(seabed, limits, lane, best)

    trial = track_at(seabed, limits, lane, (best.centre + last).ceil_div(2))
    if is_acceptable(trial) { best = trial } else { last = trial.centre - 1 }
  }

  best
}

spec fn fits(seabed: Profile, limits: Limits, lane: Lane, track: Track) -> Bool {
  lane.left <= track.left()
    and track.right() <= lane.right
    and limits.allow(track.centre, track.reach)
    and limits.leave(track.centre, track.reach)
    and every band in seabed.bands {
      if band.is_within(track.reach, track.centre) { track.reach <= band.reach }
    }
}

// No swath that fits goes past this one on both sides.
spec fn is_widest(seabed: Profile, limits: Limits, lane: Lane, track: Track) -> Bool {
  every other: Track {
    if fits(seabed, limits, lane, other) {
      other.reach <= track.reach + (other.centre - track.centre).abs()
    }
  }
}

fn track_at(seabed: Profile, limits: Limits, lane: Lane, centre: Offset) -> Track {
  require lane.left <= centre <= lane.right
  claim result.centre == centre and fits(seabed, limits, lane, result)
  claim is_widest(seabed, limits, lane, result)

  room = min(min(centre - lane.left, lane.right - centre), max_reach)
  Track { centre, reach: limits.reach_at(centre, seabed.reach_at(centre, room)) }
}

fn swath_of(seabed: Profile, track: Track) -> Swath {
  along = seabed.length_at(track.centre, track.reach) else panic("every line is over some band")
  Swath { track, along }
}
