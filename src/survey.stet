// Plans a whole survey, from the polygon and the depth model.
import parallel
import ./area { Area }
import ./frame { Heading }
import ./grid { Grid }
import ./model_edge
import ./plan { Plan, RunInLength }
import ./planner { Planner }
import ./ranking
import ./raster
import ./site { Requirements, Site, Target }
import ./sonar { Depth }
import ./survey_rules as rules

pub type Headings = List<Heading> where it.size > 0

// If every cell is flagged, there's no choice to make.
pub data Survey { site: Site, choice: Choice? }

// `tried` has a plan for each heading. `unseen` has the targets that the chosen plan doesn't see
// all of, and `bars` has the positions of its lines that have a bar between them and the next.
pub data Choice { tried: List<Plan>, chosen: Plan, unseen: List<Target>, bars: List<Int> }

pub fn make(
  polygon: Area,
  model: Grid,
  needs: Requirements,
  headings: Headings,
  infill_depth: Depth? = none,
  run_in_length: RunInLength? = none,
) -> Survey {
  require if infill_depth is some(depth) { needs.reach_in(depth) is not none }
  proved require model_edge.is_on(polygon, model.layout.bounds)

  // The cells.
  spec inside_cells = raster.cells_inside(polygon, model.layout)
  claim rules.counts_each_cell(result.site, inside_cells)
  claim rules.flags_truly(result.site, model, needs)
  claim (result.choice is none) == result.site.targets.is_empty()

  // The plans, whose rules are the claims of `choose`.
  claim if result.choice is some(choice) {
    planner = Planner(model, needs, inside_cells, result.site.targets, infill_depth)
    choice == choose(planner, headings, run_in_length)
  }

  inside = raster.cells_inside(polygon, model.layout)
  cells = site.classify(model, inside, needs)
  choice: Choice? = if cells.targets.is_empty() {
    none
  } else {
    planner = Planner(model, needs, inside, cells.targets, infill_depth)
    choose(planner, headings, run_in_length)
  }

  Survey { site: cells, choice }
}

// Plans every heading, and finds the best plan with its unseen cells and its bars.
fn choose(planner: Planner, headings: Headings, run_in_length: RunInLength?) -> Choice {
  claim rules.tries_each_heading(result, headings, run_in_length)
  claim result.tried.all(route => rules.is_planned(route, planner))
  claim rules.chooses_best(result, planner)
  claim rules.are_unseen(result.unseen, result.chosen, planner)
  claim rules.are_bars(result.bars, result.chosen, planner)

  tried = parallel.map(headings, heading => planner.route(heading, run_in_length))
  chosen = tried[find_best(tried, planner)]
  Choice { unseen: planner.unseen(chosen), bars: planner.bars(chosen), chosen, tried }
}

// Returns the position of the best plan. Counting unseen cells is slow, so it's only done for the
// plans that tie for the fewest lines.
fn find_best(tried: [Plan], planner: Planner) -> Size {
  require tried.size > 0
  proved require every route in tried { rules.is_planned(route, planner) }
  claim result < tried.size and tried.all(other => tried[result].lines.size <= other.lines.size)
  claim every i, other in tried {
    if i != result and other.lines.size == tried[result].lines.size {
      own = planner.count_unseen(tried[result])
      ranking.wins_tie(tried[result], own, other, planner.count_unseen(other), result < i)
    }
  }

  tie = ranking.tied_lines(tried)
  ranking.choose(tried, parallel.map(tried, route => {
    if route.lines.size == tie { planner.count_unseen(route) } else { 0 }
  }))
}
