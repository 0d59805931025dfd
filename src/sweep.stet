// Plans a heading's lines from port to starboard, and decides whether outside water narrows them.
// That's water that could be surveyed, but isn't in the polygon or the block that's being planned.
import ./frame { Frame, Heading }
import ./grid { Layout }
import ./outside { Limits }
import ./plan { Line, Plan, go_to_starboard, heeds, surveys }
import ./profile { Band, Profile }
import ./site { Target }
import ./sonar { Overlap }
import ./spacing

// `waters` are the cells outside the polygon that could be surveyed.
pub fn for_heading(
  layout: Layout,
  targets: [Target],
  waters: [Target],
  heading: Heading,
  overlap: Overlap,
) -> Plan {
  require targets.size > 0
  claim result.heading == heading and not result.has_infill
  claim go_to_starboard(result.lines)
  claim every target in targets {
    surveys(result.lines, Band.of(Frame(layout, heading), target))
  }

  claim every target in targets { heeds(result.lines, Band.of(Frame(layout, heading), target)) }
  claim every water in waters { heeds(result.lines, Band.of(Frame(layout, heading), water)) }
  claim every i in 1..result.lines.size {
    spacing.are_good_neighbours(result.lines[i - 1].track, result.lines[i].track, overlap)
  }

  // No line is over empty seabed, where nothing would limit its swath.
  claim every line in result.lines {
    any target in targets { line.track.reach <= target.reach }
  }

  // Outside water changes nothing unless a line would otherwise cross it with too wide a swath.
  claim if profile.gather(Frame(layout, heading), targets) returns bands {
    unnarrowed = within_limits(heading, bands, Limits(bands, layout.cell_size), overlap)
    if waters.all(water => heeds(unnarrowed.lines, Band.of(Frame(layout, heading), water))) {
      result == unnarrowed
    }
  }

  view = Frame(layout, heading)
  seabed = profile.gather(view, targets)
  planned =
    narrowed_if_needed(heading, seabed, Limits(seabed, layout.cell_size), view, waters, overlap)

  // Each cell is held by a band, which is what `narrowed_if_needed` goes by.
  prove every target in targets { seabed.bands.any(band => band.holds(Band.of(view, target))) }

  planned
}

// Plans the lines as if there were no outside water. Only if one of them crosses some of the waters
// with too wide a swath are they planned again, with the limits narrowed for all of the waters.
pub fn narrowed_if_needed(
  heading: Heading,
  seabed: Profile,
  unnarrowed_limits: Limits,
  view: Frame,
  waters: [Target],
  overlap: Overlap,
) -> Plan {
  proved require unnarrowed_limits.is_measured(seabed)
  claim result.heading == heading and not result.has_infill
  claim go_to_starboard(result.lines)
  claim every cell: Band {
    if seabed.bands.any(band => band.holds(cell)) {
      surveys(result.lines, cell) and heeds(result.lines, cell)
    }
  }

  claim every water in waters { heeds(result.lines, Band.of(view, water)) }
  claim every cell: Band {
    if unnarrowed_limits.heed(seabed, cell) { heeds(result.lines, cell) }
  }

  claim every i in 1..result.lines.size {
    spacing.are_good_neighbours(result.lines[i - 1].track, result.lines[i].track, overlap)
  }

  claim every line in result.lines {
    any band in seabed.bands { line.track.reach <= band.reach }
  }

  spec unnarrowed_plan = within_limits(heading, seabed, unnarrowed_limits, overlap)
  claim if waters.all(water => heeds(unnarrowed_plan.lines, Band.of(view, water))) {
    result == unnarrowed_plan
  }

  unnarrowed = within_limits(heading, seabed, unnarrowed_limits, overlap)

  // With `any` in place of this loop, the claims that call this function can't be proved.
  for water in waters {
    if cross_too_widely(unnarrowed.lines, Band.of(view, water)) {
      narrowed_limits = unnarrowed_limits.narrowed_for(seabed, view, waters)
      return within_limits(heading, seabed, narrowed_limits, overlap)
    }
  }

  unnarrowed
}

// Some line goes inside the cell, and not just along its side, with a wider swath than it allows.
fn cross_too_widely(lines: [Line], cell: Band) -> Bool {
  proved require go_to_starboard(lines)
  claim result == not heeds(lines, cell)

  first = lines.partition_point(line => line.track.centre <= cell.across.low)
  end = lines.partition_point(line => line.track.centre < cell.across.high)
  lines[first..end].any(line => {
    cell.reach < line.track.reach
      and min(line.start, line.end) < cell.along.high
      and cell.along.low < max(line.start, line.end)
  })
}

// Plans lines that keep to these limits, whether or not outside water has narrowed them.
pub fn within_limits(heading: Heading, seabed: Profile, limits: Limits, overlap: Overlap) -> Plan {
  claim result.heading == heading and not result.has_infill
  claim go_to_starboard(result.lines)
  claim every cell: Band {
    if seabed.bands.any(band => band.holds(cell)) {
      surveys(result.lines, cell) and heeds(result.lines, cell)
    }
  }

  claim every cell: Band {
    if limits.heed(seabed, cell) { heeds(result.lines, cell) }
  }

  claim every i in 1..result.lines.size {
    spacing.are_good_neighbours(result.lines[i - 1].track, result.lines[i].track, overlap)
  }

  claim every line in result.lines {
    any band in seabed.bands { line.track.reach <= band.reach }
  }

  plan.route(heading, spacing.space(seabed, limits, overlap))
}
