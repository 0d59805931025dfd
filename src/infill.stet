// Spaces the main lines for deep water, and goes back over the rest with blocks of infill.
import parallel
import ./blocks
import ./frame { Frame, Heading }
import ./grid { Cell, Grid }
import ./obstacles { Obstacles }
import ./outside
import ./plan { Line, Plan }
import ./profile { Band }
import ./sight
import ./site { Requirements, Target }
import ./sonar { Depth, Width }
import ./spacing
import ./tour

// What the plan of every heading starts from. `targets` are all the polygon's unflagged cells. The
// main lines are planned for `deep_targets` and `deep_waters`, which are at least `depth` deep.
pub type Ground {
  model: read Grid,
  needs: Requirements,
  depth: Depth,
  targets: [Target],
  deep_targets: List<Target>,
  deep_waters: List<Target>,
}

pub fn Ground.new(
  model: Grid,
  needs: Requirements,
  depth: Depth,
  inside: [Cell],
  targets: [Target],
) -> Ground {
  require needs.reach_in(depth) is not none, targets.size > 0

  deep_needs = Requirements { ..needs, min_depth: depth }
  deep_targets = site.classify(model, inside, deep_needs).targets
  deep_waters = site.waters_outside(model, inside, deep_needs)
  Ground { model, needs, depth, targets, deep_targets, deep_waters }
}

fn Ground.width_limit(self) -> Width { @needs.sonar.swath_width(@depth) }

// A heading's route, and the cells of each block in the order run. `shallows` has the cells that
// are shallower than the infill depth, or have no depth.
pub data Draft { route: Plan, blocks: List<List<Target>>, shallows: Obstacles }

pub fn Ground.draft(self, heading: Heading) -> Draft {
  layout = @model.layout
  deep_needs = Requirements { ..@needs, min_depth: @depth }
  shallows = obstacles.find(@model, deep_needs, Frame(layout, heading))
  main = @main_lines(heading)

  is_left_over = parallel.map(@targets, target => @is_left_over(target, main, shallows))
  steps = (@needs.overlap * @width_limit()).ceil_div(100 * layout.cell_size)
  var found = blocks.find(layout, @targets, is_left_over, steps)
  lines = parallel.map(found, block => @block_lines(block, heading, shallows))

  order = tour.order(main, lines)
  Draft {
    route: plan.join(heading, main, order.map(block => lines[block])),
    blocks: order.map(block => replace(edit found[block], [])),
    shallows,
  }
}

fn Ground.main_lines(self, heading: Heading) -> List<Line> {
  if @deep_targets.is_empty() { return [] }
  plan.for_heading(@model.layout, @deep_targets, @deep_waters, heading, @needs.overlap).lines
}

fn Ground.is_left_over(self, target: Target, main: [Line], shallows: Obstacles) -> Bool {
  is_deep = @model.depth(target.cell) is some(depth) and depth >= @depth
  not (is_deep and sight.is_seen(Band.of(shallows.view, target), main, shallows))
}

fn Ground.block_lines(self, block: [Target], heading: Heading, shallows: Obstacles) -> List<Line> {
  seabed = profile.gather(shallows.view, block).limited_to(@width_limit() / 2)
  limits = outside.limits_of_block(seabed, block, shallows, @model, @needs)
  plan.over(heading, seabed, limits, @needs.overlap).lines
}

// Returns the left-over cells that their own blocks' lines don't see all of, row by row from the
// south-west.
pub fn Ground.unseen(self, draft: Draft) -> List<Target> {
  unsafe = obstacles.find(@model, @needs, draft.shallows.view)
  var found = List<Target>()
  for index, block in draft.blocks {
    for target in sight.unseen(block, draft.route.block_lines(index), unsafe) {
      if @is_left_over(target, draft.route.main_lines(), draft.shallows) { found.push(target) }
    }
  }

  found.sort_by(target => target.cell.place())
  found
}

// Returns the positions of the main lines that have a bar of flagged cells between them and the
// next. Their swaths also part at a bank, but the infill covers that.
pub fn Ground.bars(self, route: Plan) -> List<Int> {
  main = route.main_lines()
  runs = spacing.find_runs(profile.gather(Frame(@model.layout, route.heading), @targets))
  plan.gaps(main).filter(index => {
    own = runs[runs.partition_point(run => run.high < main[index].track.centre)]
    own.high < main[index + 1].track.centre
  })
}
