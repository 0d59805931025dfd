// The rules that a survey is proved to keep, as survey.stet and planner.stet claim them. None of
// this is run.
import ./frame { Frame, Heading }
import ./grid { Cell, Grid }
import ./infill { Ground }
import ./obstacles
import ./plan { Plan, RunInLength }
import ./planner { Planner, Seabed }
import ./profile { Band }
import ./ranking
import ./sight
import ./site { Requirements, Site, Target }
import ./spacing
import ./survey { Choice }
import ./sweep

// Every cell inside the polygon is flagged or is a target, and no other cell is counted.
pub spec fn counts_each_cell(cells: Site, inside: [Cell]) -> Bool {
  (every cell in inside {
    cells.flags.any(flag => flag.cell == cell) or cells.targets.any(target => target.cell == cell)
  })
    and cells.targets.size + cells.flags.size == inside.size
    and cells.targets.all(target => inside.has(target.cell))
    and cells.flags.all(flag => inside.has(flag.cell))
}

// Each flag's reason is true, so water that's deep enough and gives a swath of 2 m is never
// flagged. No target has such a reason, and its reach is one that the sonar gives at its depth.
pub spec fn flags_truly(cells: Site, model: Grid, needs: Requirements) -> Bool {
  (every flag in cells.flags {
    needs.justifies(flag.reason, model.depth(flag.cell))
      and if model.depth(flag.cell) is some(depth) {
        depth < needs.min_depth or needs.sonar.swath_width(depth) < 200
      }
  })
    and every target in cells.targets {
      needs.allows(target.reach, model.depth(target.cell))
        and model.depth(target.cell) is some(depth)
        and 2 * target.reach <= needs.sonar.swath_width(depth)
    }
}

// Each heading has a plan, with the run-ins that were asked for.
pub spec fn tries_each_heading(
  choice: Choice,
  headings: [Heading],
  run_in_length: RunInLength?,
) -> Bool {
  choice.tried.size == headings.size and every i, route in choice.tried {
    route.heading == headings[i] and route.run_in_length == run_in_length
  }
}

// The plan is the one that its heading would have by itself, and no swath is wider than the sonar's
// limit. With infill, the rest of the rules for its lines are the claims of `Ground.draft`.
pub spec fn is_planned(route: Plan, planner: Planner) -> Bool {
  opaque
  match planner {
    :one_sweep(seabed) => not route.has_infill
      and is_own_sweep(route, seabed)
      and sweeps_soundly(route, seabed)
      and is_within_limit(route, seabed.needs)
    :with_infill(ground) => route.has_infill
      and is_own_draft(route, ground)
      and plan.go_to_starboard(route.main_lines())
      and is_within_limit(route, ground.needs)
  }
}

spec fn is_within_limit(route: Plan, needs: Requirements) -> Bool {
  every line in route.lines { 2 * line.track.reach <= needs.sonar.max_width }
}

spec fn is_own_sweep(route: Plan, seabed: Seabed) -> Bool {
  Seabed { model, needs, targets, waters } = seabed
  if sweep.for_heading(model.layout, targets, waters, route.heading, needs.overlap) returns own {
    is_led_in(route, own)
  }
}

spec fn is_own_draft(route: Plan, ground: Ground) -> Bool {
  if ground.draft(route.heading) returns draft { is_led_in(route, draft.route) }
}

// The route is the other one, with its run-ins added.
spec fn is_led_in(route: Plan, other: Plan) -> Bool {
  if other.with_run_in(route.run_in_length) returns led_in { route == led_in }
}

// The swaths take in each target, and overlap enough where they meet. None is wider than the water
// under its line gives, inside the polygon or outside it.
spec fn sweeps_soundly(route: Plan, seabed: Seabed) -> Bool {
  Seabed { model, needs, targets, .. } = seabed
  (lines, view) = (route.lines, Frame(model.layout, route.heading))
  plan.go_to_starboard(lines)
    and (every target in targets {
      if Band.of(view, target) returns band { plan.surveys(lines, band) }
    })
    and (every i in 1..lines.size {
      spacing.are_good_neighbours(lines[i - 1].track, lines[i].track, needs.overlap)
    })
    and every water: Target {
      if site.is_surveyable(water, model, needs) and Band.of(view, water) returns band {
        plan.heeds(lines, band)
      }
    }
}

// No plan has fewer lines than the chosen one. A tie goes to the fewest unseen cells, then to the
// shortest route, and then to the heading that was listed first.
pub spec fn chooses_best(choice: Choice, planner: Planner) -> Bool {
  Choice { tried, chosen, unseen, .. } = choice
  tried.all(other => chosen.lines.size <= other.lines.size) and any best in 0..tried.size {
    tried[best] == chosen and every i, other in tried {
      if i != best
          and other.lines.size == chosen.lines.size
          and is_planned(other, planner)
          and planner.unseen(other) returns other_unseen {
        ranking.wins_tie(chosen, unseen.size, other, other_unseen.size, best < i)
      }
    }
  }
}

// Without infill, a target is unseen just when no line sees some part of it, past the model's
// unsafe cells. With infill, the rule is the claim of `Ground.unseen`.
pub spec fn are_unseen(unseen: [Target], route: Plan, planner: Planner) -> Bool {
  opaque
  match planner {
    :one_sweep(Seabed { model, needs, targets, .. }) => {
      view = Frame(model.layout, route.heading)
      unsafe = obstacles.find(model, needs, view)
      unseen == sight.unseen(targets, route.lines, unsafe)
        and unseen.all(target => targets.has(target))
        and every target in targets {
          unseen.has(target) != sight.is_covered(Band.of(view, target), route.lines, unsafe)
        }
    }
    :with_infill(ground) => unseen == ground.unseen(ground.draft(route.heading))
      and unseen.all(target => ground.targets.has(target))
  }
}

// Without infill, consecutive swaths overlap by the percentage except just where a bar is listed.
pub spec fn are_bars(bars: [Int], route: Plan, planner: Planner) -> Bool {
  opaque
  match planner {
    :one_sweep(seabed) => every i in 1..route.lines.size {
      spacing.share(route.lines[i - 1].track, route.lines[i].track, seabed.needs.overlap)
        != bars.has(i - 1)
    }
    :with_infill(ground) => bars == ground.bars(route)
  }
}
