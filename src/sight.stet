// Finds the seabed that shoals and unknown depths keep the sonar from seeing.
import parallel
import ./frame { Footprint, Frame, Span }
import ./grid { Grid }
import ./obstacles { Obstacles }
import ./plan { Line, Plan }
import ./site { Requirements, Target }

// Returns the targets that have some part that no line sees, in the same order.
pub fn unseen(route: Plan, targets: [Target], model: Grid, needs: Requirements) -> List<Target> {
  view = Frame(model.layout, route.heading)
  in_the_way = obstacles.find(model, needs, view)
  parallel.filter(targets, target => not is_seen(route, in_the_way, view.footprint(target.cell)))
}

fn is_seen(route: Plan, in_the_way: Obstacles, cell: Footprint) -> Bool {
  (first, second) = corridors(route.lines, cell.across)
  var along = cell.along.low
  while along < cell.along.high {
    var next = in_the_way.clear_to(first, along)
    if next == along { next = in_the_way.clear_to(second, along) }
    if next == along { return false }
    along = next
  }

  true
}

// Returns two strips, which may be the same. A cell is seen from side to side wherever either one
// is clear. Only the nearest line on each side of it matters, since a further one reaches no
// further and looks past more. So the work is the same however close the lines are.
fn corridors(lines: [Line], cell: Span) -> (Span, Span) {
  // These are the lines that run through the cell.
  first = lines.partition_point(line => line.track.centre <= cell.low)
  end = lines.partition_point(line => line.track.centre < cell.high)

  // A corridor goes a centimetre past its line, which is warned of a shoal that it runs alongside.
  port = if first > 0 { lines[first - 1].track.centre - 1 } else { cell.low }
  starboard = if end < lines.size { lines[end].track.centre + 1 } else { cell.high }

  needs_port = first == lines.size or cell.low < lines[first].track.left()
  needs_starboard = end == 0 or lines[end - 1].track.right() < cell.high
  if first == end and not needs_port and not needs_starboard {
    return (Span { low: port, high: cell.high }, Span { low: cell.low, high: starboard })
  }

  only = Span {
    low: if needs_port { port } else { cell.low },
    high: if needs_starboard { starboard } else { cell.high },
  }

  (only, only)
}
