// Plans the headings with infill or without, so that the rest of a survey is the same either way.
import ./frame { Frame, Heading }
import ./grid { Cell, Grid }
import ./infill { Ground }
import ./obstacles
import ./plan { Plan }
import ./profile { Band }
import ./sight
import ./site { Requirements, Target }
import ./sonar { Depth }
import ./sweep

pub type Planner = one_sweep(Seabed) | with_infill(Ground)

// `targets` are the polygon's unflagged cells, and `waters` are those outside it.
pub data Seabed { model: read Grid, needs: Requirements, targets: [Target], waters: List<Target> }

pub fn Planner.new(
  model: Grid,
  needs: Requirements,
  inside: [Cell],
  targets: [Target],
  infill_depth: Depth?,
) -> Planner {
  proved require every target in targets {
    inside.has(target.cell) and needs.allows(target.reach, model.depth(target.cell))
  }

  if infill_depth is some(depth) {
    return :with_infill(Ground(model, needs, depth, inside, targets))
  }

  :one_sweep(Seabed { model, needs, targets, waters: site.waters_outside(model, inside, needs) })
}

// Returns a plan for each heading, in the same order.
pub fn Planner.routes(self, headings: [Heading]) -> List<Plan> {
  claim result.all(route => @suits(route))

  match self {
    :one_sweep(Seabed { model, needs, targets, waters }) =>
      sweep.for_headings(model.layout, targets, waters, headings, needs.overlap)
    :with_infill(ground) => ground.routes(headings)
  }
}

// The route's main lines go from port to starboard. Without infill, they take in every target.
pub spec fn Planner.suits(self, route: Plan) -> Bool {
  match self {
    :one_sweep(seabed) => plan.go_to_starboard(route.lines) and every target in seabed.targets {
      if Band.of(Frame(seabed.model.layout, route.heading), target) returns band {
        plan.surveys(route.lines, band)
      }
    }
    :with_infill(_) => plan.go_to_starboard(route.main_lines())
  }
}

// Returns the targets that the route doesn't see all of.
pub fn Planner.unseen(self, route: Plan) -> List<Target> {
  proved require @suits(route)

  match self {
    :one_sweep(Seabed { model, needs, targets, .. }) => {
      unsafe = obstacles.find(model, needs, Frame(model.layout, route.heading))
      sight.unseen(targets, route.lines, unsafe)
    }

    // Keeping every heading's blocks would take far more memory than finding a few of them again.
    :with_infill(ground) => ground.unseen(ground.draft(route.heading))
  }
}

pub fn Planner.count_unseen(self, route: Plan) -> Int {
  proved require @suits(route)

  @unseen(route).size
}

// Returns the positions of the lines that have a bar between them and the next.
pub fn Planner.bars(self, route: Plan) -> List<Int> {
  proved require @suits(route)

  match self {
    :one_sweep(_) => plan.gaps(route.lines)
    :with_infill(ground) => ground.bars(route)
  }
}
