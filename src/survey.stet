// Plans a whole survey, from the polygon and the depth model.
import parallel
import ./area { Area }
import ./frame { Frame, Heading }
import ./grid { Cell, Grid }
import ./infill { Ground }
import ./model_edge
import ./obstacles
import ./plan { Plan, RunInLength }
import ./profile { Band }
import ./raster
import ./sight
import ./site { Requirements, Site, Target }
import ./sonar { Depth }
import ./spacing
import ./sweep
import ./ranking

pub type Headings = List<Heading> where it.size > 0

// `tried` has a plan for each heading. If every cell is flagged, it's empty and nothing is chosen.
// `unseen` has the targets that the chosen plan doesn't see all of, and `bars` has the positions of
// its lines that have a bar between them and the next.
pub data Survey {
  site: Site,
  tried: List<Plan>,
  chosen: Plan?,
  unseen: List<Target>,
  bars: List<Int>,
}

pub fn make(
  polygon: Area,
  model: Grid,
  needs: Requirements,
  headings: Headings,
  infill_depth: Depth? = none,
  run_in_length: RunInLength? = none,
) -> Survey {
  require if infill_depth is some(depth) { needs.reach_in(depth) is not none }
  proved require model_edge.is_on(polygon, model.layout.bounds)

  // Every cell inside the polygon is flagged, or else is a target of the chosen plan.
  claim every cell in raster.cells_inside(polygon, model.layout) {
    result.site.flags.any(flag => flag.cell == cell)
      or (result.chosen is not none and result.site.targets.any(target => target.cell == cell))
  }

  // No other cell is counted, and there's a plan whenever there's something to survey.
  claim if raster.cells_inside(polygon, model.layout) returns inside {
    result.site.targets.size + result.site.flags.size == inside.size
      and result.site.targets.all(target => inside.has(target.cell))
      and result.site.flags.all(flag => inside.has(flag.cell))
  }

  claim (result.chosen is none) == result.site.targets.is_empty()

  // Each flag's reason is true, and each cell that has such a reason is flagged.
  claim every flag in result.site.flags { needs.justifies(flag.reason, model.depth(flag.cell)) }

  claim every target in result.site.targets { needs.allows(target.reach, model.depth(target.cell)) }

  // Water that's deep enough, and gives a swath of 2 m, is never flagged.
  claim every flag in result.site.flags {
    if model.depth(flag.cell) is some(depth) {
      depth < needs.min_depth or needs.sonar.swath_width(depth) < 200
    }
  }

  // The plan surveys each target, with swaths that the sonar can give at that target's depth.
  claim every target in result.site.targets {
    model.depth(target.cell) is some(depth) and 2 * target.reach <= needs.sonar.swath_width(depth)
  }

  claim if infill_depth is none and result.chosen is some(chosen) {
    every target in result.site.targets {
      plan.surveys(chosen.lines, Band.of(Frame(model.layout, chosen.heading), target))
    }
  }

  claim if infill_depth is none and result.chosen is some(chosen) {
    every i in 1..chosen.lines.size {
      spacing.are_good_neighbours(chosen.lines[i - 1].track, chosen.lines[i].track, needs.overlap)
    }
  }

  // A target is unseen just when no line sees some part of it, past the model's unsafe cells.
  claim if infill_depth is none and result.chosen is some(chosen) {
    view = Frame(model.layout, chosen.heading)
    unsafe = obstacles.find(model, needs, view)
    every target in result.site.targets {
      result.unseen.has(target) != sight.is_covered(Band.of(view, target), chosen.lines, unsafe)
    }
  }

  claim result.unseen.all(target => result.site.targets.has(target))

  // Consecutive swaths overlap by the percentage, except just where a bar is listed.
  claim if infill_depth is none and result.chosen is some(chosen) {
    every i in 1..chosen.lines.size {
      spacing.share(chosen.lines[i - 1].track, chosen.lines[i].track, needs.overlap)
        != result.bars.has(i - 1)
    }
  }

  // No line's swath is wider than the water under it gives, inside the polygon or outside it.
  claim if infill_depth is none {
    every other in result.tried {
      every water: Target {
        if water.cell.column < model.layout.columns
            and water.cell.row < model.layout.rows
            and needs.allows(water.reach, model.depth(water.cell)) {
          plan.heeds(other.lines, Band.of(Frame(model.layout, other.heading), water))
        }
      }
    }
  }

  // No line's swath is wider than the sonar's limit.
  claim every other in result.tried {
    every line in other.lines { 2 * line.track.reach <= needs.sonar.max_width }
  }

  // Each plan that it's compared with is that heading's own, and keeps the same rules.
  claim if infill_depth is none and result.chosen is not none {
    waters = site.waters_outside(model, raster.cells_inside(polygon, model.layout), needs)
    result.tried.size == headings.size and every i in 0..headings.size {
      own = sweep.for_heading(model.layout, result.site.targets, waters, headings[i], needs.overlap)
      result.tried[i] == own.with_run_in(run_in_length)
    }
  }

  claim if infill_depth is none {
    every other in result.tried {
      every target in result.site.targets {
        plan.surveys(other.lines, Band.of(Frame(model.layout, other.heading), target))
      }
    }
  }

  claim if infill_depth is none {
    every other in result.tried {
      every i in 1..other.lines.size {
        spacing.are_good_neighbours(other.lines[i - 1].track, other.lines[i].track, needs.overlap)
      }
    }
  }

  // With infill, each plan is that heading's own draft, whose claims are the rules for its lines.
  claim if infill_depth is some(depth) and result.chosen is some(chosen) {
    inside = raster.cells_inside(polygon, model.layout)
    ground = Ground(model, needs, depth, inside, result.site.targets)
    (every other in result.tried {
      other == ground.draft(other.heading).route.with_run_in(run_in_length)
    })
      and result.unseen == ground.unseen(ground.draft(chosen.heading))
      and result.bars == ground.bars(chosen)
  }

  claim if succeeds {
    result.tried.all(other => other.has_infill == (infill_depth is not none))
  }

  // Every heading's lines have the run-in that was asked for.
  claim if succeeds {
    result.tried.all(other => other.run_in_length == run_in_length)
  }

  // Every heading is tried, and none has fewer lines than the chosen one.
  claim if result.chosen is some(chosen) {
    result.tried.has(chosen)
      and result.tried.size == headings.size
      and every i in 0..headings.size {
        result.tried[i].heading == headings[i] and chosen.lines.size <= result.tried[i].lines.size
      }
  }

  // No heading with as few lines leaves fewer cells unseen.
  claim if infill_depth is none and result.chosen is some(chosen) {
    every other in result.tried {
      if other.lines.size == chosen.lines.size {
        unsafe = obstacles.find(model, needs, Frame(model.layout, other.heading))
        result.unseen.size <= sight.unseen(result.site.targets, other.lines, unsafe).size
      }
    }
  }

  claim if infill_depth is some(depth) and result.chosen is some(chosen) {
    inside = raster.cells_inside(polygon, model.layout)
    ground = Ground(model, needs, depth, inside, result.site.targets)
    every other in result.tried {
      if other.lines.size == chosen.lines.size {
        result.unseen.size <= ground.unseen(ground.draft(other.heading)).size
      }
    }
  }

  // The rest of a tie goes to the shortest route, and then to the heading that was listed first.
  claim if infill_depth is none and result.chosen is some(chosen) {
    chosen == result.tried[choose(result.tried, result.site.targets, model, needs)]
  }

  claim if infill_depth is some(depth) and result.chosen is some(chosen) {
    inside = raster.cells_inside(polygon, model.layout)
    ground = Ground(model, needs, depth, inside, result.site.targets)
    chosen == result.tried[choose_with_infill(result.tried, ground)]
  }

  inside = raster.cells_inside(polygon, model.layout)
  cells = site.classify(model, inside, needs)
  if cells.targets.is_empty() {
    return Survey { site: cells, tried: [], chosen: none, unseen: [], bars: [] }
  }

  if infill_depth is some(depth) {
    ground = Ground(model, needs, depth, inside, cells.targets)
    tried = plan.with_run_ins(ground.routes(headings), run_in_length)
    chosen = tried[choose_with_infill(tried, ground)]

    // Keeping every heading's blocks would take far more memory than finding the chosen ones again.
    unseen = ground.unseen(ground.draft(chosen.heading))
    prove unseen.size == ground.count_unseen(chosen.heading)
    bars = ground.bars(chosen)
    return Survey { site: cells, chosen, tried, unseen, bars }
  }

  waters = site.waters_outside(model, inside, needs)
  routes = sweep.for_headings(model.layout, cells.targets, waters, headings, needs.overlap)
  prove every target in cells.targets { 2 * target.reach <= needs.sonar.max_width }
  prove every route in routes {
    every line in route.lines { 2 * line.track.reach <= needs.sonar.max_width }
  }

  tried = plan.with_run_ins(routes, run_in_length)
  chosen = tried[choose(tried, cells.targets, model, needs)]
  unseen = unseen_by(chosen, cells.targets, model, needs)
  prove unseen.size == count_unseen(chosen, cells.targets, model, needs)
  bars = plan.gaps(chosen.lines)
  Survey { site: cells, chosen, tried, unseen, bars }
}

// The route's lines go from port to starboard, and their swaths take in every target.
spec fn sweeps(route: Plan, targets: [Target], model: Grid) -> Bool {
  plan.go_to_starboard(route.lines) and every target in targets {
    if Band.of(Frame(model.layout, route.heading), target) returns band {
      plan.surveys(route.lines, band)
    }
  }
}

fn unseen_by(route: Plan, targets: [Target], model: Grid, needs: Requirements) -> List<Target> {
  proved require sweeps(route, targets, model)

  unsafe = obstacles.find(model, needs, Frame(model.layout, route.heading))
  sight.unseen(targets, route.lines, unsafe)
}

fn count_unseen(route: Plan, targets: [Target], model: Grid, needs: Requirements) -> Int {
  proved require sweeps(route, targets, model)

  unseen_by(route, targets, model, needs).size
}

// Returns the position of the best plan. Counting unseen cells is slow, so it's only done for the
// plans that tie for the fewest lines.
fn choose(tried: [Plan], targets: [Target], model: Grid, needs: Requirements) -> Size {
  require tried.size > 0
  proved require every route in tried { sweeps(route, targets, model) }
  claim result < tried.size and tried.all(other => tried[result].lines.size <= other.lines.size)
  claim every i, other in tried {
    if i != result and other.lines.size == tried[result].lines.size {
      own = count_unseen(tried[result], targets, model, needs)
      ranking.wins_tie(
        tried[result],
        own,
        other,
        count_unseen(other, targets, model, needs),
        result < i,
      )
    }
  }

  tie = ranking.tied_lines(tried)
  ranking.choose(tried, parallel.map(tried, route => {
    if route.lines.size == tie { count_unseen(route, targets, model, needs) } else { 0 }
  }))
}

// The same with infill, where each of the tied plans has its blocks found again.
fn choose_with_infill(tried: [Plan], ground: Ground) -> Size {
  require tried.size > 0
  claim result < tried.size and tried.all(other => tried[result].lines.size <= other.lines.size)
  claim every i, other in tried {
    if i != result and other.lines.size == tried[result].lines.size {
      own = ground.count_unseen(tried[result].heading)
      ranking.wins_tie(tried[result], own, other, ground.count_unseen(other.heading), result < i)
    }
  }

  tie = ranking.tied_lines(tried)
  ranking.choose(tried, parallel.map(tried, route => {
    if route.lines.size == tie { ground.count_unseen(route.heading) } else { 0 }
  }))
}
