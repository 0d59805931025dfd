// Plans the headings with infill or without, so that the rest of a survey is the same either way.
import ./frame { Frame, Heading }
import ./grid { Cell, Grid }
import ./infill { Ground }
import ./obstacles
import ./plan { Plan, RunInLength }
import ./sight
import ./site { Requirements, Target }
import ./sonar { Depth }
import ./survey_rules as rules
import ./sweep

pub type Planner = one_sweep(Seabed) | with_infill(Ground)

// What a plan without infill starts from. `targets` are the polygon's unflagged cells, and `waters`
// are the cells outside it that could be surveyed.
pub type Seabed {
  pub readonly model: read Grid,
  pub readonly needs: Requirements,
  pub readonly targets: [Target],
  pub readonly waters: List<Target>,
}
  claim @targets.size > 0
  claim every target in @targets { 2 * target.reach <= @needs.sonar.max_width }
  claim every water: Target {
    if site.is_surveyable(water, @model, @needs) { @targets.has(water) or @waters.has(water) }
  }

// `inside` is large, so it's taken and freed before the headings are planned.
pub fn Planner.new(
  model: Grid,
  needs: Requirements,
  take inside: List<Cell>,
  targets: [Target],
  infill_depth: Depth?,
) -> Planner {
  require targets.size > 0
  proved require every target in targets {
    inside.has(target.cell) and needs.allows(target.reach, model.depth(target.cell))
  }

  proved require every water: Target {
    if inside.has(water.cell) and site.is_surveyable(water, model, needs) { targets.has(water) }
  }

  claim if infill_depth is some(depth) {
    result is :with_infill(ground) and ground == Ground(model, needs, depth, inside, targets)
  } else {
    result is :one_sweep(seabed)
      and seabed.model == model
      and seabed.needs == needs
      and seabed.targets == targets
      and seabed.waters == site.waters_outside(model, inside, needs)
  }

  if infill_depth is some(depth) {
    return :with_infill(Ground(model, needs, depth, inside, targets))
  }

  :one_sweep(Seabed { model, needs, targets, waters: site.waters_outside(model, inside, needs) })
}

pub fn Planner.route(self, heading: Heading, run_in_length: RunInLength?) -> Plan {
  claim result.heading == heading and result.run_in_length == run_in_length
  claim rules.is_planned(result, self)

  route = match self {
    :one_sweep(Seabed { model, needs, targets, waters }) =>
      sweep.for_heading(model.layout, targets, waters, heading, needs.overlap)
    :with_infill(ground) => ground.draft(heading).route
  }

  route.with_run_in(run_in_length)
}

// Returns the targets that the route doesn't see all of.
pub fn Planner.unseen(self, route: Plan) -> List<Target> {
  proved require rules.is_planned(route, self)
  claim rules.are_unseen(result, route, self)

  match self {
    :one_sweep(Seabed { model, needs, targets, .. }) => {
      unsafe = obstacles.find(model, needs, Frame(model.layout, route.heading))
      sight.unseen(targets, route.lines, unsafe)
    }

    // Keeping every heading's blocks would take far more memory than finding a few of them again.
    :with_infill(ground) => ground.unseen(ground.draft(route.heading))
  }
}

pub fn Planner.count_unseen(self, route: Plan) -> Int {
  proved require rules.is_planned(route, self)

  @unseen(route).size
}

// Returns the positions of the lines that have a bar between them and the next.
pub fn Planner.bars(self, route: Plan) -> List<Int> {
  proved require rules.is_planned(route, self)
  claim rules.are_bars(result, route, self)

  match self {
    :one_sweep(_) => plan.gaps(route.lines)
    :with_infill(ground) => ground.bars(route)
  }
}
