// Finds the seabed that shoals and unknown depths keep the sonar from seeing.
import parallel
import ./frame { Span }
import ./grid { Cell }
import ./obstacles { Obstacles }
import ./plan { Line }
import ./profile { Band }
import ./site { Target }
import ./spacing

// The line is warned of the obstacle, or else the obstacle is on the path from the line to the
// centimetre that starts at `across`.
pub spec fn is_in_the_way(obstacle: Span, line: Line, across: Int) -> Bool {
  centre = line.track.centre
  obstacle.low <= centre <= obstacle.high
    or (obstacle.low < max(centre, across + 1) and min(centre, across) < obstacle.high)
}

// The square centimetre is in the line's swath, and nothing that's level with it is in the way.
pub spec fn sees(line: Line, across: Int, along: Int, unsafe: Obstacles) -> Bool {
  line.track.takes_in(across)
    and min(line.start, line.end) <= along < max(line.start, line.end)
    and not any cell: Cell {
      unsafe.has(cell)
        and unsafe.view.footprint(cell).along.low <= along < unsafe.view.footprint(cell).along.high
        and is_in_the_way(unsafe.view.footprint(cell).across, line, across)
    }
}

pub spec fn is_seen_across(cell: Span, along: Int, lines: [Line], unsafe: Obstacles) -> Bool {
  opaque
  every across in cell.low..cell.high {
    any line in lines { sees(line, across, along, unsafe) }
  }
}

// Every part of the cell is seen by some line.
pub spec fn is_covered(cell: Band, lines: [Line], unsafe: Obstacles) -> Bool {
  opaque
  every along in cell.along.low..cell.along.high {
    is_seen_across(cell.across, along, lines, unsafe)
  }
}

// Returns the targets that aren't covered, in the same order.
pub fn unseen(targets: [Target], lines: [Line], unsafe: Obstacles) -> List<Target> {
  proved require plan.go_to_starboard(lines)
  proved require every target in targets {
    if Band.of(unsafe.view, target) returns band { plan.surveys(lines, band) }
  }

  claim result.size <= targets.size
  claim every target in targets { Band.of(unsafe.view, target) returns _ }
  claim every target in result { targets.has(target) }
  claim every target in targets {
    result.has(target) != is_covered(Band.of(unsafe.view, target), lines, unsafe)
  }

  seen = parallel.map(targets, target => is_seen(Band.of(unsafe.view, target), lines, unsafe))
  prove every i, target in targets {
    seen[i] == is_covered(Band.of(unsafe.view, target), lines, unsafe)
  }

  var found = List<Target>()
  for index, target in targets {
    if not seen[index] { found.push(target) }
  }

  found
}

pub fn is_seen(cell: Band, lines: [Line], unsafe: Obstacles) -> Bool {
  proved require plan.go_to_starboard(lines) and plan.surveys(lines, cell)
  claim result == is_covered(cell, lines, unsafe)

  (first, second) = corridors(lines, cell.across)
  prove every along in cell.along.low..cell.along.high {
    is_seen_across(cell.across, along, lines, unsafe)
      != (unsafe.block(first, along) and unsafe.block(second, along))
  } by {
    proof corridors_decide(first, second, cell, along, lines, unsafe)
  }

  var along = cell.along.low
  while along < cell.along.high {
    var next = unsafe.clear_to(first, along)
    if next == along { next = unsafe.clear_to(second, along) }
    if next == along { return false }
    along = next
  }

  true
}

proof fn corridors_decide(
  first: Span,
  second: Span,
  cell: Band,
  along: Int,
  lines: [Line],
  unsafe: Obstacles,
) {
  require plan.surveys(lines, cell), cell.along.low <= along < cell.along.high
  require are_corridors(first, second, cell.across, lines)
  claim is_seen_across(cell.across, along, lines, unsafe)
    != (unsafe.block(first, along) and unsafe.block(second, along))
}

// Either one is enough to see the cell from side to side, and an obstacle in each hides some of it.
spec fn are_corridors(first: Span, second: Span, cell: Span, lines: [Line]) -> Bool {
  is_enough(first, cell, lines) and is_enough(second, cell, lines) and every a: Span {
    every b: Span {
      if a.low < first.high and first.low < a.high and b.low < second.high and second.low < b.high {
        hide(a, b, nearest(a, cell), lines) or hide(a, b, nearest(b, cell), lines)
      }
    }
  }
}

spec fn is_swept(cell: Span, lines: [Line]) -> Bool {
  every across in cell.low..cell.high {
    any line in lines { line.track.takes_in(across) }
  }
}

// The corridor holds the cell, and all the way to some line that takes in each part of it.
spec fn is_enough(corridor: Span, cell: Span, lines: [Line]) -> Bool {
  corridor.low <= cell.low and cell.high <= corridor.high and every across in cell.low..cell.high {
    any line in lines {
      line.track.takes_in(across) and corridor.low < line.track.centre < corridor.high
    }
  }
}

// One obstacle or the other is in the way of each line that takes in this centimetre.
spec fn hide(a: Span, b: Span, across: Int, lines: [Line]) -> Bool {
  every line in lines {
    if line.track.takes_in(across) {
      is_in_the_way(a, line, across) or is_in_the_way(b, line, across)
    }
  }
}

// The centimetre of the cell that's nearest to the obstacle's port side.
spec fn nearest(obstacle: Span, cell: Span) -> Int {
  min(max(obstacle.low, cell.low), cell.high - 1)
}

// Returns two strips, which may be the same. A cell is seen from side to side wherever either one
// is clear. Only the nearest line on each side of it matters, since a further one reaches no
// further and looks past more. So the work is the same however close the lines are.
fn corridors(lines: [Line], cell: Span) -> (Span, Span) {
  proved require plan.go_to_starboard(lines)
  claim if is_swept(cell, lines) { are_corridors(result.0, result.1, cell, lines) }

  prove every i in 0..lines.size {
    every j in i..lines.size {
      lines[i].track.centre <= lines[j].track.centre
        and spacing.are_in_order(lines[i].track, lines[j].track)
    }
  }

  // These are the lines that run through the cell.
  first = lines.partition_point(line => line.track.centre <= cell.low)
  end = lines.partition_point(line => line.track.centre < cell.high)

  // A corridor goes a centimetre past its line, which is warned of a shoal that it runs alongside.
  port = if first > 0 { lines[first - 1].track.centre - 1 } else { cell.low }
  starboard = if end < lines.size { lines[end].track.centre + 1 } else { cell.high }

  needs_port = first == lines.size or cell.low < lines[first].track.left()
  needs_starboard = end == 0 or lines[end - 1].track.right() < cell.high
  if first == end and not needs_port and not needs_starboard {
    return (Span { low: port, high: cell.high }, Span { low: cell.low, high: starboard })
  }

  only = Span {
    low: if needs_port { port } else { cell.low },
    high: if needs_starboard { starboard } else { cell.high },
  }

  (only, only)
}
