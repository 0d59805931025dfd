// Chooses the order in which the blocks are run.
import vectors { Vec3, vec3 }
import extra/space
import extra/space/bvh
import ./frame { Offset }
import ./plan { Line }

// Returns the positions of the blocks, in the order run. The next is the one whose first line
// starts nearest to the boat. A tie goes to the earliest, and so does the start of a plan with no
// main lines.
pub fn order(main: [Line], blocks: [List<Line>]) -> List<Size> {
  // Each block is run just once.
  claim result.size == blocks.size and every block in result { block < blocks.size }
  claim every block in 0..blocks.size {
    any at in 0..result.size { result[at] == block }
  }

  claim every a in 0..result.size {
    every b in 0..a { result[a] != result[b] }
  }

  // Where a block starts depends on whether an even or an odd number of lines come before it.
  entrances = [Entrances(blocks, 0), Entrances(blocks, 1)]
  var found = List<Size>(), is_run = List.filled(blocks.size, false)
  var line_count = main.size, boat = end_of(main, line_count)
  while found.size < blocks.size {
    invariant is_run.size == blocks.size and is_run.count(has_run => has_run) == found.size
    invariant every block in found { block < blocks.size and is_run[block] }
    invariant every block in 0..blocks.size {
      if is_run[block] {
        any at in 0..found.size { found[at] == block }
      }
    }

    invariant if boat is none { found.is_empty() }

    next = if boat is some(from) { entrances[line_count % 2].nearest(from, is_run) } else { 0 }
    is_run[next] = true
    found.push(next)
    line_count += blocks[next].size
    boat = end_of(blocks[next], line_count)
  }

  found
}

// Returns where these lines leave the boat, if they bring the route to `line_count` lines.
fn end_of(lines: [Line], line_count: Size) -> Vec3<F64>? {
  last = (try lines.last()).at_position(line_count - 1)
  place(last.track.centre, last.end)
}

// A float holds any Offset exactly.
fn place(across: Offset, along: Offset) -> Vec3<F64> { vec3(F64(across), F64(along), 0.0) }

// Where each block starts. A rough seabed has too many blocks to try them all at each turn.
type Entrances { starts: List<Vec3<F64>>, tree: bvh.Tree }

fn Entrances.new(blocks: [List<Line>], lines_before: Size) -> Entrances {
  starts =
    blocks.map(block => place(block[0].track.centre, block[0].at_position(lines_before).start))
  Entrances { tree: bvh.new(starts.map(start => space.Bounds.from_points([start]))), starts }
}

fn Entrances.nearest(self, boat: Vec3<F64>, is_run: [Bool]) -> Size {
  // Nothing can be taken out of the tree, so a block that's been run counts as infinitely far off.
  far = F64.infinity()
  found = @tree.nearest(boat, far, block => if is_run[block] {
    vec3(0.0, 0.0, far)
  } else {
    @starts[block]
  })

  if found is some(nearest) and not is_run[nearest.item] { return nearest.item }
  panic("some block hasn't been run")
}
