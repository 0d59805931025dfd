// Spaces the main lines for deep water, and goes back over the rest with blocks of infill.
import parallel
import ./blocks
import ./frame { Frame, Heading }
import ./grid { Cell, Grid }
import ./obstacles { Obstacles }
import ./outside { Limits }
import ./plan { Line, Plan }
import ./profile { Band }
import ./sight
import ./site { Requirements, Target }
import ./sonar { Depth, Width }
import ./spacing
import ./sweep
import ./tour

// What the plan of every heading starts from. `targets` are all the polygon's unflagged cells. The
// main lines are planned for `deep_targets` and `deep_waters`, which are at least `depth` deep.
pub type Ground {
  pub readonly model: read Grid,
  pub readonly needs: Requirements,
  pub readonly depth: Depth,
  pub readonly targets: [Target],
  deep_targets: List<Target>,
  deep_waters: List<Target>,
}
  claim @depth > 0 and @depth >= @needs.min_depth
  claim every target in @targets { @needs.allows(target.reach, @model.depth(target.cell)) }
  claim every target in @targets {
    if @model.depth(target.cell) is some(depth) and depth >= @depth { @deep_targets.has(target) }
  }

  claim every target in @deep_targets { 2 * target.reach <= @needs.sonar.max_width }

pub fn Ground.new(
  model: Grid,
  needs: Requirements,
  depth: Depth,
  inside: [Cell],
  targets: [Target],
) -> Ground {
  from model, targets
  require needs.reach_in(depth) is not none, targets.size > 0
  proved require every target in targets {
    inside.has(target.cell) and needs.allows(target.reach, model.depth(target.cell))
  }

  claim result.model == model and result.needs == needs
  claim result.depth == depth and result.targets == targets

  // These are just what a plan with that minimum depth would start from.
  claim result.deep_targets
    == site.classify(model, inside, Requirements { ..needs, min_depth: depth }).targets
  claim result.deep_waters
    == site.waters_outside(model, inside, Requirements { ..needs, min_depth: depth })

  deep_needs = Requirements { ..needs, min_depth: depth }
  deep_targets = site.classify(model, inside, deep_needs).targets
  deep_waters = site.waters_outside(model, inside, deep_needs)
  Ground { model, needs, depth, targets, deep_targets, deep_waters }
}

fn Ground.width_limit(self) -> Width { @needs.sonar.swath_width(@depth) }

// A heading's route, and the cells of each block in the order run. `shallows` has the cells that
// are shallower than the infill depth, or have no depth.
pub data Draft { route: Plan, blocks: List<List<Target>>, shallows: Obstacles }

// `shallows` has just the cells that are shallower than the infill depth or have no depth.
spec fn Ground.has_shallows(self, shallows: Obstacles) -> Bool {
  every cell: Cell {
    shallows.has(cell)
      == obstacles.is_obstacle(cell, @model, Requirements { ..@needs, min_depth: @depth })
  }
}

spec fn are_surveyed(targets: [Target], lines: [Line], view: Frame) -> Bool {
  every target in targets {
    if Band.of(view, target) returns band { plan.surveys(lines, band) }
  }
}

// The rules for a block's lines.
pub spec fn Ground.is_infilled(self, block: [Target], lines: [Line], view: Frame) -> Bool {
  opaque
  plan.go_to_starboard(lines)
    and are_surveyed(block, lines, view)
    and (every i in 1..lines.size {
      spacing.are_good_neighbours(lines[i - 1].track, lines[i].track, @needs.overlap)
    })
    and (every line in lines { 2 * line.track.reach <= @needs.sonar.swath_width(@depth) })
    and @heed_all_water(lines, view)
}

spec fn Ground.heed_all_water(self, lines: [Line], view: Frame) -> Bool {
  every water: Target {
    if site.is_surveyable(water, @model, @needs) and Band.of(view, water) returns band {
      plan.heeds(lines, band)
    }
  }
}

// The main lines survey the deep targets, and each block's lines survey its own.
pub spec fn Ground.is_drafted(self, draft: Draft) -> Bool {
  (main, view) = (draft.route.main_lines(), draft.shallows.view)
  @has_shallows(draft.shallows)
    and plan.go_to_starboard(main)
    and are_surveyed(@deep_targets, main, view)
    and draft.blocks.size == draft.route.block_starts.size
    and every k, block in draft.blocks {
      @targets_have(block) and @is_infilled(block, draft.route.block_lines(k), view)
    }
}

spec fn Ground.targets_have(self, block: [Target]) -> Bool {
  every target in block { @targets.has(target) }
}

pub fn Ground.draft(self, heading: Heading) -> Draft {
  claim result.route.heading == heading and result.route.main_lines() == @main_lines(heading)
  claim result.route.has_infill
  claim identical(result.shallows.view, Frame(@model.layout, heading))
  claim @is_drafted(result)
  claim every line in result.route.lines { 2 * line.track.reach <= @needs.sonar.max_width }

  // Whatever the main lines don't cover is in a block, and no cell is in two.
  claim every target in @targets {
    @is_covered_by_main(target, result.route.main_lines(), result.shallows)
      or result.blocks.any(block => block.has(target))
  }

  claim blocks.are_apart(result.blocks)

  deep_needs = Requirements { ..@needs, min_depth: @depth }
  shallows = obstacles.find(@model, deep_needs, Frame(@model.layout, heading))
  main = @main_lines(heading)
  found = @find_blocks(main, shallows)
  lines = parallel.map(found, block => @block_lines(block, heading, shallows))
  prove every k, block in found { @is_infilled(block, lines[k], shallows.view) }

  order = tour.order(main, lines)
  in_order = order.map(block => lines[block])
  route = plan.join(heading, main, in_order)
  prove route.main_lines() == main
  prove every block in in_order {
    every line in block { 2 * line.track.reach <= @needs.sonar.max_width }
  }

  prove every k in 0..order.size {
    @is_infilled(found[order[k]], route.block_lines(k), shallows.view)
  } by {
    proof @either_way(found[order[k]], lines[order[k]], route.block_lines(k), shallows.view)
  }

  spec before = found
  cells = blocks.rearranged(found, order)
  prove every at in 0..before.size { cells.has(before[at]) }
  prove every k, block in cells {
    @targets_have(block) and @is_infilled(block, route.block_lines(k), shallows.view)
  }

  Draft { route, blocks: cells, shallows }
}

proof fn Ground.either_way(self, block: [Target], lines: [Line], turned: [Line], view: Frame) {
  require @is_infilled(block, lines, view) and plan.are_alike(turned, lines)
  claim @is_infilled(block, turned, view)

  plan.alike_lines_do_the_same(turned, lines)
}

fn Ground.find_blocks(self, main: [Line], shallows: Obstacles) -> List<List<Target>> {
  proved require plan.go_to_starboard(main)
  proved require are_surveyed(@deep_targets, main, shallows.view)
  claim blocks.are_apart(result) and every block in result { @targets_have(block) }
  claim every target in @targets {
    @is_covered_by_main(target, main, shallows) or result.any(block => block.has(target))
  }

  is_left_over = parallel.map(@targets, target => @is_left_over(target, main, shallows))
  steps = (@needs.overlap * @width_limit()).ceil_div(100 * @model.layout.cell_size)
  blocks.find(@model.layout, @targets, is_left_over, steps)
}

fn Ground.main_lines(self, heading: Heading) -> List<Line> {
  claim if @deep_targets.is_empty() {
    result.is_empty()
  } else {
    result
      == sweep.for_heading(
        @model.layout, @deep_targets, @deep_waters, heading, @needs.overlap,
      ).lines
  }

  claim plan.go_there_and_back(result) and plan.go_to_starboard(result)
  claim are_surveyed(@deep_targets, result, Frame(@model.layout, heading))
  claim every i in 1..result.size {
    spacing.are_good_neighbours(result[i - 1].track, result[i].track, @needs.overlap)
  }

  claim every line in result { 2 * line.track.reach <= @needs.sonar.max_width }

  if @deep_targets.is_empty() { return [] }
  sweep.for_heading(@model.layout, @deep_targets, @deep_waters, heading, @needs.overlap).lines
}

// The cell is deep enough, and the main lines see all of it without crossing or looking over any
// that isn't.
pub spec fn Ground.is_covered_by_main(
  self,
  target: Target,
  main: [Line],
  shallows: Obstacles,
) -> Bool {
  @model.depth(target.cell) is some(depth)
    and depth >= @depth
    and Band.of(shallows.view, target) returns _
    and sight.is_covered(Band.of(shallows.view, target), main, shallows)
}

fn Ground.is_left_over(self, target: Target, main: [Line], shallows: Obstacles) -> Bool {
  proved require @targets.has(target) and plan.go_to_starboard(main)
  proved require are_surveyed(@deep_targets, main, shallows.view)
  claim result == not @is_covered_by_main(target, main, shallows)

  is_deep = @model.depth(target.cell) is some(depth) and depth >= @depth
  not (is_deep and sight.is_seen(Band.of(shallows.view, target), main, shallows))
}

fn Ground.block_lines(self, block: [Target], heading: Heading, shallows: Obstacles) -> List<Line> {
  proved require @has_shallows(shallows) and @targets_have(block)
  claim @is_infilled(block, result, shallows.view)
  claim every line in result { 2 * line.track.reach <= @needs.sonar.max_width }

  // Water outside the block changes nothing unless a line would otherwise cross it too widely.
  claim if profile.gather(shallows.view, block).limited_to(@width_limit() / 2) returns bands {
    unnarrowed = sweep.within_limits(
      heading,
      bands,
      Limits(bands, shallows.view.layout.cell_size),
      @needs.overlap,
    )
    if @heed_all_water(unnarrowed.lines, shallows.view) { result == unnarrowed.lines }
  }

  seabed = profile.gather(shallows.view, block).limited_to(@width_limit() / 2)
  unnarrowed_limits = Limits(seabed, shallows.view.layout.cell_size)
  waters = unnarrowed_limits.waters_near(seabed, block, shallows, @model, @needs)
  lines = sweep.narrowed_if_needed(
    heading, seabed, unnarrowed_limits, shallows.view, waters, @needs.overlap,
  ).lines
  prove every target in block {
    seabed.bands.any(band => band.holds(Band.of(shallows.view, target)))
  }

  // Only the shallows need looking at, since deeper water gives at least the width limit.
  prove every water: Target {
    if site.is_surveyable(water, @model, @needs) {
      @width_limit() / 2 <= water.reach
        or block.has(water)
        or outside.is_shallow_water_outside(water, block, shallows, @model, @needs)
    }
  }

  lines
}

// Returns the left-over cells that their own blocks' lines don't see all of, row by row from the
// south-west.
pub fn Ground.unseen(self, draft: Draft) -> List<Target> {
  proved require @is_drafted(draft)
  claim every target in result { @targets.has(target) }
  claim every target in @targets {
    unsafe = obstacles.find(@model, @needs, draft.shallows.view)
    result.has(target) == any k in 0..draft.blocks.size { @is_missed(target, k, draft, unsafe) }
  }

  unsafe = obstacles.find(@model, @needs, draft.shallows.view)
  var found = List<Target>()
  for index in 0..draft.blocks.size {
    invariant every target: Target {
      found.has(target) == any k in 0..index { @is_missed(target, k, draft, unsafe) }
    }

    found.append(@missed_by(index, draft, unsafe))
  }

  found.sort_by(target => target.cell.place())
  found
}

// The cell is left over and in this block, and the block's lines don't see all of it.
pub spec fn Ground.is_missed(
  self,
  target: Target,
  block: Int,
  draft: Draft,
  unsafe: Obstacles,
) -> Bool {
  draft.blocks[block].has(target)
    and not @is_covered_by_main(target, draft.route.main_lines(), draft.shallows)
    and Band.of(unsafe.view, target) returns _
    and not sight.is_covered(Band.of(unsafe.view, target), draft.route.block_lines(block), unsafe)
}

fn Ground.missed_by(self, block: Size, draft: Draft, unsafe: Obstacles) -> List<Target> {
  proved require @is_drafted(draft) and identical(unsafe.view, draft.shallows.view)
  claim every target: Target {
    result.has(target) == @is_missed(target, block, draft, unsafe)
  }

  hidden = sight.unseen(draft.blocks[block], draft.route.block_lines(block), unsafe)
  prove every target in hidden { draft.blocks[block].has(target) and @targets.has(target) }
  prove every target in hidden { Band.of(unsafe.view, target) returns _ }
  prove every target in hidden {
    not sight.is_covered(Band.of(unsafe.view, target), draft.route.block_lines(block), unsafe)
  }

  var missed = List<Target>()
  for index, target in hidden {
    invariant every other: Target {
      missed.has(other)
        == (hidden[..index].has(other)
          and not @is_covered_by_main(other, draft.route.main_lines(), draft.shallows))
    }

    if @is_left_over(target, draft.route.main_lines(), draft.shallows) { missed.push(target) }
  }

  missed
}

// Returns the positions of the main lines that have a bar of flagged cells between them and the
// next. Their swaths also part at a bank, but the infill covers that.
pub fn Ground.bars(self, route: Plan) -> List<Int> {
  proved require plan.go_to_starboard(route.main_lines())

  main = route.main_lines()
  runs = spacing.find_runs(profile.gather(Frame(@model.layout, route.heading), @targets))
  plan.gaps(main).filter(index => {
    own = runs[runs.partition_point(run => run.high < main[index].track.centre)]
    own.high < main[index + 1].track.centre
  })
}
