// Plans a whole survey, from the polygon and the depth model.
import parallel
import ./area { Area }
import ./frame { Heading }
import ./grid { Grid }
import ./infill { Ground }
import ./model_edge
import ./plan { Plan, RunInLength }
import ./planner { Planner }
import ./ranking
import ./raster
import ./site { Requirements, Site, Target }
import ./sonar { Depth }
import ./survey_rules as rules

pub type Headings = List<Heading> where it.size > 0

// If every cell is flagged, there's no choice to make.
pub data Survey { site: Site, choice: Choice? }

// `tried` has a plan for each heading. `unseen` has the targets that the chosen plan doesn't see
// all of, and `bars` has the positions of its lines that have a bar between them and the next.
pub data Choice { tried: List<Plan>, chosen: Plan, unseen: List<Target>, bars: List<Int> }

pub fn make(
  polygon: Area,
  model: Grid,
  needs: Requirements,
  headings: Headings,
  infill_depth: Depth? = none,
  run_in_length: RunInLength? = none,
) -> Survey {
  require if infill_depth is some(depth) { needs.reach_in(depth) is not none }
  proved require model_edge.is_on(polygon, model.layout.bounds)

  // The cells.
  spec inside_cells = raster.cells_inside(polygon, model.layout)
  claim rules.counts_each_cell(result.site, inside_cells)
  claim rules.flags_truly(result.site, model, needs)
  claim (result.choice is none) == result.site.targets.is_empty()

  // The plan of every heading.
  claim if result.choice is some(choice) {
    rules.are_as_asked(choice.tried, headings, needs, infill_depth is not none, run_in_length)
  }

  claim if result.choice is some(choice) and infill_depth is none {
    waters = site.waters_outside(model, inside_cells, needs)
    every route in choice.tried {
      rules.is_own_sweep(route, model, needs, result.site.targets, waters)
        and rules.sweeps_soundly(route, model, needs, result.site.targets)
    }
  }

  claim if result.choice is some(choice) and infill_depth is some(depth) {
    ground = Ground(model, needs, depth, inside_cells, result.site.targets)
    every route in choice.tried { rules.is_own_draft(route, ground) }
  }

  // The chosen plan, and what it misses.
  claim if result.choice is some(choice) {
    choice.unseen.all(target => result.site.targets.has(target))
  }

  claim if result.choice is some(choice) {
    rules.is_best(choice, Planner(model, needs, inside_cells, result.site.targets, infill_depth))
  }

  claim if result.choice is some(choice) and infill_depth is none {
    rules.lists_unseen(choice, model, needs, result.site.targets)
      and rules.lists_bars(choice, needs)
  }

  claim if result.choice is some(choice) and infill_depth is some(depth) {
    ground = Ground(model, needs, depth, inside_cells, result.site.targets)
    choice.unseen == ground.unseen(ground.draft(choice.chosen.heading))
      and choice.bars == ground.bars(choice.chosen)
  }

  inside = raster.cells_inside(polygon, model.layout)
  cells = site.classify(model, inside, needs)
  choice: Choice? = if cells.targets.is_empty() {
    none
  } else {
    choose(Planner(model, needs, inside, cells.targets, infill_depth), headings, run_in_length)
  }

  Survey { site: cells, choice }
}

fn choose(planner: Planner, headings: Headings, run_in_length: RunInLength?) -> Choice {
  tried = plan.with_run_ins(planner.routes(headings), run_in_length)
  chosen = tried[find_best(tried, planner)]
  Choice { unseen: planner.unseen(chosen), bars: planner.bars(chosen), chosen, tried }
}

// Returns the position of the best plan. Counting unseen cells is slow, so it's only done for the
// plans that tie for the fewest lines.
fn find_best(tried: [Plan], planner: Planner) -> Size {
  require tried.size > 0
  proved require every route in tried { planner.suits(route) }
  claim result < tried.size and tried.all(other => tried[result].lines.size <= other.lines.size)
  claim every i, other in tried {
    if i != result and other.lines.size == tried[result].lines.size {
      own = planner.count_unseen(tried[result])
      ranking.wins_tie(tried[result], own, other, planner.count_unseen(other), result < i)
    }
  }

  tie = ranking.tied_lines(tried)
  ranking.choose(tried, parallel.map(tried, route => {
    if route.lines.size == tie { planner.count_unseen(route) } else { 0 }
  }))
}
