// Sorts the cells inside the polygon into those to survey and those to flag.
import ./grid { Cell, Grid }
import ./sonar { Depth, Overlap, Reach, Sonar }

pub data Requirements { sonar: Sonar, overlap: Overlap, min_depth: Depth }

// Why coverage can't be reached.
pub table Reason | label: Str {
  no_depth       | "no depth"
  too_shallow    | "too shallow"
  too_narrow     | "swath too narrow"
}

// A cell to survey, and how far from it a line may pass.
pub data Target { cell: Cell, reach: Reach }
pub data Flag { cell: Cell, reason: Reason }
pub data Site { targets: List<Target>, flags: List<Flag> }

type Verdict = survey(Reach) | flag(Reason)

pub fn Requirements.is_too_shallow(self, depth: Depth) -> Bool { depth <= 0 or depth < @min_depth }

fn Requirements.judge(self, sounding: Depth?) -> Verdict {
  depth = sounding else return :flag(:no_depth)
  if @is_too_shallow(depth) { return :flag(:too_shallow) }

  // Lines are at least a centimetre apart, and a swath has to have that to spare on each side.
  reach = @sonar.swath_width(depth) / 2
  if reach * (100 - @overlap) < 100 { :flag(:too_narrow) } else { :survey(reach) }
}

// Returns the reach in this depth of water, or none if a cell there would be flagged.
pub fn Requirements.reach_in(self, sounding: Depth?) -> Reach? {
  claim every reach: Reach { (result == reach) == @allows(reach, sounding) }

  :survey(reach) = @judge(sounding) else return none
  reach
}

// The boat can sail here, and the reach is half the sonar's swath, with room for the next line.
pub spec fn Requirements.allows(self, reach: Reach, sounding: Depth?) -> Bool {
  sounding is some(depth)
    and depth > 0
    and depth >= @min_depth
    and 2 * reach <= @sonar.swath_width(depth) <= 2 * reach + 1
    and @leaves_room(reach)
}

// It's a cell of the depth model that could be surveyed, inside the polygon or outside it.
pub spec fn is_surveyable(water: Target, model: Grid, needs: Requirements) -> Bool {
  water.cell.column < model.layout.columns
    and water.cell.row < model.layout.rows
    and needs.allows(water.reach, model.depth(water.cell))
}

// The reason is true of a cell with this sounding.
pub spec fn Requirements.justifies(self, reason: Reason, sounding: Depth?) -> Bool {
  depth = sounding else return reason == :no_depth
  if depth <= 0 or depth < @min_depth { return reason == :too_shallow }
  reason == :too_narrow and not @leaves_room(@sonar.swath_width(depth) / 2)
}

// The overlap leaves a centimetre of the reach.
pub spec fn Requirements.leaves_room(self, reach: Int) -> Bool {
  @overlap * reach <= 100 * (reach - 1)
}

pub fn classify(model: Grid, inside: [Cell], needs: Requirements) -> Site {
  // No cell is dropped, and none is added.
  claim every cell in inside {
    result.targets.any(target => target.cell == cell) or result.flags.any(flag => flag.cell == cell)
  }

  claim result.targets.size + result.flags.size == inside.size
  claim every target in result.targets { inside.has(target.cell) }
  claim every flag in result.flags { inside.has(flag.cell) }

  claim every target in result.targets { needs.allows(target.reach, model.depth(target.cell)) }
  claim every flag in result.flags { needs.justifies(flag.reason, model.depth(flag.cell)) }

  // A target is deep enough for the boat, and its reach is within the sonar's swath at that depth.
  claim every target in result.targets {
    model.depth(target.cell) is some(depth)
      and depth >= needs.min_depth
      and 2 * target.reach <= needs.sonar.swath_width(depth)
  }

  // Water that's deep enough, and gives a swath of 2 m, is never flagged.
  claim every flag in result.flags {
    if model.depth(flag.cell) is some(depth) {
      depth < needs.min_depth or needs.sonar.swath_width(depth) < 200
    }
  }

  // Each cell that can be surveyed is a target.
  claim every water: Target {
    if inside.has(water.cell) and needs.allows(water.reach, model.depth(water.cell)) {
      result.targets.has(water)
    }
  }

  var targets = List<Target>(), flags = List<Flag>()
  for cell in inside {
    match needs.judge(model.depth(cell)) {
      :survey(reach) => targets.push(Target { cell, reach })
      :flag(reason) => flags.push(Flag { cell, reason })
    }
  }

  Site { targets, flags }
}

// Returns the rest of the cells that could be surveyed, which a line may run over on its way.
// `inside` goes row by row from the south, and from the west in each row.
pub fn waters_outside(model: Grid, inside: [Cell], needs: Requirements) -> List<Target> {
  claim every water: Target {
    if water.cell.column < model.layout.columns
        and water.cell.row < model.layout.rows
        and needs.allows(water.reach, model.depth(water.cell)) {
      inside.has(water.cell) or result.has(water)
    }
  }

  var waters = List<Target>(), next = 0
  for row in 0..model.layout.rows {
    for column in 0..model.layout.columns {
      cell = Cell { column: u32(column), row: u32(row) }
      if inside.get(next) == cell {
        next += 1
      } else if needs.judge(model.depth(cell)) is :survey(reach) {
        waters.push(Target { cell, reach })
      }
    }
  }

  waters
}
