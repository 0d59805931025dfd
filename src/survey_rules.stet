// The rules that `survey.make` is proved to keep. None of this is run.
import ./frame { Frame, Heading }
import ./grid { Cell, Grid }
import ./infill { Ground }
import ./obstacles
import ./plan { Plan, RunInLength }
import ./planner { Planner }
import ./profile { Band }
import ./ranking
import ./sight
import ./site { Requirements, Site, Target }
import ./spacing
import ./survey { Choice }
import ./sweep

// Every cell inside the polygon is flagged or is a target, and no other cell is counted.
pub spec fn counts_each_cell(cells: Site, inside: [Cell]) -> Bool {
  (every cell in inside {
    cells.flags.any(flag => flag.cell == cell) or cells.targets.any(target => target.cell == cell)
  })
    and cells.targets.size + cells.flags.size == inside.size
    and cells.targets.all(target => inside.has(target.cell))
    and cells.flags.all(flag => inside.has(flag.cell))
}

// Each flag's reason is true, so water that's deep enough and gives a swath of 2 m is never
// flagged. No target has such a reason, and its reach is one that the sonar gives at its depth.
pub spec fn flags_truly(cells: Site, model: Grid, needs: Requirements) -> Bool {
  (every flag in cells.flags {
    needs.justifies(flag.reason, model.depth(flag.cell))
      and if model.depth(flag.cell) is some(depth) {
        depth < needs.min_depth or needs.sonar.swath_width(depth) < 200
      }
  })
    and every target in cells.targets {
      needs.allows(target.reach, model.depth(target.cell))
        and model.depth(target.cell) is some(depth)
        and 2 * target.reach <= needs.sonar.swath_width(depth)
    }
}

// Each heading has a plan, with the infill and run-ins that were asked for. No line's swath is
// wider than the sonar's limit.
pub spec fn are_as_asked(
  tried: [Plan],
  headings: [Heading],
  needs: Requirements,
  has_infill: Bool,
  run_in_length: RunInLength?,
) -> Bool {
  tried.size == headings.size and every i, route in tried {
    route.heading == headings[i]
      and route.has_infill == has_infill
      and route.run_in_length == run_in_length
      and every line in route.lines { 2 * line.track.reach <= needs.sonar.max_width }
  }
}

// Without infill, a heading's plan is the one that it would have by itself.
pub spec fn is_own_sweep(
  route: Plan,
  model: Grid,
  needs: Requirements,
  targets: [Target],
  waters: [Target],
) -> Bool {
  own = sweep.for_heading(model.layout, targets, waters, route.heading, needs.overlap)
  route == own.with_run_in(route.run_in_length)
}

// Its swaths take in each target, and overlap enough where they meet. None is wider than the water
// under its line gives, inside the polygon or outside it.
pub spec fn sweeps_soundly(
  route: Plan,
  model: Grid,
  needs: Requirements,
  targets: [Target],
) -> Bool {
  view = Frame(model.layout, route.heading)
  (every target in targets { plan.surveys(route.lines, Band.of(view, target)) })
    and (every i in 1..route.lines.size {
      spacing.are_good_neighbours(route.lines[i - 1].track, route.lines[i].track, needs.overlap)
    })
    and every water: Target {
      if water.cell.column < model.layout.columns
          and water.cell.row < model.layout.rows
          and needs.allows(water.reach, model.depth(water.cell)) {
        plan.heeds(route.lines, Band.of(view, water))
      }
    }
}

// With infill, a heading's plan is its own draft, whose claims are the rules for its lines.
pub spec fn is_own_draft(route: Plan, ground: Ground) -> Bool {
  route == ground.draft(route.heading).route.with_run_in(route.run_in_length)
}

// No plan has fewer lines than the chosen one. A tie goes to the fewest unseen cells, then to the
// shortest route, and then to the heading that was listed first.
pub spec fn is_best(choice: Choice, planner: Planner) -> Bool {
  Choice { tried, chosen, unseen, .. } = choice
  tried.all(other => chosen.lines.size <= other.lines.size) and any best in 0..tried.size {
    tried[best] == chosen and every i, other in tried {
      if i != best and other.lines.size == chosen.lines.size {
        ranking.wins_tie(chosen, unseen.size, other, planner.count_unseen(other), best < i)
      }
    }
  }
}

// Without infill, a target is unseen just when no line sees some part of it, past the model's
// unsafe cells.
pub spec fn lists_unseen(
  choice: Choice,
  model: Grid,
  needs: Requirements,
  targets: [Target],
) -> Bool {
  view = Frame(model.layout, choice.chosen.heading)
  unsafe = obstacles.find(model, needs, view)
  every target in targets {
    choice.unseen.has(target)
      != sight.is_covered(Band.of(view, target), choice.chosen.lines, unsafe)
  }
}

// Without infill, consecutive swaths overlap by the percentage except just where a bar is listed.
pub spec fn lists_bars(choice: Choice, needs: Requirements) -> Bool {
  lines = choice.chosen.lines
  every i in 1..lines.size {
    spacing.share(lines[i - 1].track, lines[i].track, needs.overlap) != choice.bars.has(i - 1)
  }
}
