// Joins a heading's lines into a route.
import ./frame { Heading, Offset }
import ./profile { Band }
import ./spacing { Swath, Track }

// `start` and `end` are measured along the plan's heading.
pub data Line { track: Track, start: Offset, end: Offset }

pub fn Line.length(self) -> Int { (@end - @start).abs() }
pub fn Line.runs_ahead(self) -> Bool { @start < @end }

// In centimetres.
pub type RunInLength = Int where 0 <= it <= 1_000_000

// Returns the straight stretch that leads up to the line. The sonar isn't counted on along it.
pub fn Line.run_in(self, length: RunInLength) -> Line {
  claim result.track == @track and result.end == @start
  claim (result.end - result.start).abs() == length

  // The boat doesn't have to turn round at the start of the line.
  claim if @start < @end { result.start <= result.end } else { result.start >= result.end }

  start = if @runs_ahead() { @start - length } else { @start + length }
  Line { track: @track, start, end: @start }
}

// `distance` is in centimetres, straight from the end of one line to where the next one's run-in
// begins.
pub data Turn { distance: Int }

// The main lines come first, and then any blocks of infill. `block_starts` has the position of each
// block's first line. A plan with infill may need no blocks. If run-ins were asked for, every line
// has one of the same length, which may be 0.
pub type Plan {
  pub readonly heading: Heading,
  pub readonly lines: List<Line>,
  pub readonly turns: List<Turn>,
  pub readonly has_infill: Bool,
  pub readonly block_starts: List<Size>,
  pub readonly run_in_length: RunInLength? = none,
}
  claim @turns.size == @lines.size - 1
  claim go_there_and_back(@lines)
  claim every i in 1..@lines.size {
    (@lines[i - 1].start < @lines[i - 1].end and @lines[i].start > @lines[i].end)
      or (@lines[i - 1].start > @lines[i - 1].end and @lines[i].start < @lines[i].end)
  }

  claim every i in 1..@lines.size {
    @turns[i - 1] == turn_between(@lines[i - 1], @lines[i].run_in(@run_in_length else 0))
  }

  claim @has_infill or @block_starts.is_empty()
  claim every start in @block_starts { start < @lines.size }
  claim every k in 1..@block_starts.size { @block_starts[k - 1] < @block_starts[k] }

pub fn Plan.main_lines(self) -> [Line] { @lines[..(@block_starts.first() else @lines.size)] }

// Blocks count from 0 here, in the order that they're run.
pub fn Plan.block_lines(self, block: Size) -> [Line] {
  @lines[@block_starts[block]..(@block_starts.get(block + 1) else @lines.size)]
}

// Returns the run-in to one of the lines. In a plan without run-ins, it has no length.
pub fn Plan.run_in(self, line: Line) -> Line {
  claim result.track == line.track and result.end == line.start
  claim (if line.start < line.end { result.end - result.start } else { result.start - result.end })
    == (@run_in_length else 0)

  line.run_in(@run_in_length else 0)
}

// The first line runs on the heading, the second back again, and so on.
pub spec fn go_there_and_back(lines: [Line]) -> Bool {
  every i, line in lines {
    if i % 2 == 0 { line.start < line.end } else { line.start > line.end }
  }
}

// The lines are in order from port to starboard.
pub spec fn go_to_starboard(lines: [Line]) -> Bool {
  every i in 1..lines.size {
    lines[i - 1].track.centre < lines[i].track.centre
      and spacing.are_in_order(lines[i - 1].track, lines[i].track)
  }
}

pub fn Plan.line_distance(self) -> Int { @lines.sum(line => line.length()) }
pub fn Plan.turn_distance(self) -> Int { @turns.sum(turn => turn.distance) }
pub fn Plan.run_in_distance(self) -> Int { @lines.size * (@run_in_length else 0) }

pub fn Plan.whole_distance(self) -> Int { @line_distance() + @turn_distance() + @run_in_distance() }

// Returns the same lines, each with a run-in of this length, or else with none.
pub fn Plan.with_run_in(self, length: RunInLength?) -> Plan {
  claim result.run_in_length == length and result.heading == @heading
  claim result.lines == @lines and result.block_starts == @block_starts
  claim result.has_infill == @has_infill

  Plan { ..self, run_in_length: length, turns: turns_between(@lines, length else 0) }
}

// Returns the positions of the lines whose swaths don't meet the next one's.
pub fn gaps(lines: [Line]) -> List<Int> {
  proved require go_to_starboard(lines)
  claim every index in result { 0 <= index < lines.size - 1 }
  claim every i in 1..lines.size {
    result.has(i - 1) == (spacing.shared_width(lines[i - 1].track, lines[i].track) < 0)
  }

  var found = List<Int>()
  for index in 1..lines.size {
    if lines[index - 1].track.right() < lines[index].track.left() { found.push(index - 1) }
  }

  found
}

// The line runs the whole length of the cell, and its swath is no wider than the cell allows.
spec fn Line.suits(self, cell: Band) -> Bool {
  min(@start, @end) <= cell.along.low
    and cell.along.high <= max(@start, @end)
    and @track.reach <= cell.reach
}

// Every centimetre across the cell is in some swath, and every swath that takes in any of the cell
// suits it.
pub spec fn surveys(lines: [Line], cell: Band) -> Bool {
  every across in cell.across.low..cell.across.high {
    (any line in lines { line.track.takes_in(across) }) and every line in lines {
      if line.track.takes_in(across) { line.suits(cell) }
    }
  }
}

// Every line that runs through the cell has a swath that's no wider than the cell allows.
pub spec fn heeds(lines: [Line], cell: Band) -> Bool {
  opaque
  every line in lines {
    if cell.across.low < line.track.centre < cell.across.high
        and min(line.start, line.end) < cell.along.high
        and cell.along.low < max(line.start, line.end) {
      line.track.reach <= cell.reach
    }
  }
}

// Runs the first line on the heading, the second back again, and so on.
pub fn route(heading: Heading, swaths: [Swath]) -> Plan {
  require swaths.size > 0
  claim result.heading == heading and result.lines.size == swaths.size
  claim not result.has_infill
  claim every i in 0..swaths.size { result.lines[i] == line_over(swaths[i], i % 2 == 0) }

  lines = List.filled_by(swaths.size, i => line_over(swaths[i], i % 2 == 0))
  Plan { heading, turns: turns_between(lines), lines, has_infill: false, block_starts: [] }
}

// Runs the main lines and then each block, turning lines round so that each runs the opposite way
// to the one before.
pub fn join(heading: Heading, main: [Line], blocks: [List<Line>]) -> Plan {
  require main.size + blocks.size > 0, blocks.all(block => block.size > 0)
  claim result.heading == heading and result.has_infill and result.block_starts.size == blocks.size
  claim if go_there_and_back(main) { result.main_lines() == main }
  claim every k in 0..blocks.size { are_alike(result.block_lines(k), blocks[k]) }
  claim every line in result.lines { comes_from(line, main, blocks) }

  var lines = List<Line>(), block_starts = List<Size>()
  add_lines(edit lines, main)
  for index, block in blocks {
    invariant go_there_and_back(lines) and block_starts.size == index

    block_starts.push(lines.size)
    add_lines(edit lines, block)
  }

  Plan { heading, turns: turns_between(lines), lines, has_infill: true, block_starts }
}

pub spec fn comes_from(line: Line, main: [Line], blocks: [List<Line>]) -> Bool {
  main.any(other => other.track == line.track)
    or blocks.any(block => block.any(other => other.track == line.track))
}

fn add_lines(edit lines: List<Line>, more: [Line]) {
  proved require go_there_and_back(lines)
  claim go_there_and_back(lines) and lines.size == old lines.size + more.size
  claim lines[..old lines.size] == old lines and are_alike(lines[old lines.size..], more)

  for line in more { lines.push(line.at_position(lines.size)) }
}

// They're the same lines, whichever way each is run.
pub spec fn are_alike(lines: [Line], others: [Line]) -> Bool {
  lines.size == others.size and every i in 0..lines.size {
    (line, other) = (lines[i], others[i])
    line.track == other.track
      and min(line.start, line.end) == min(other.start, other.end)
      and max(line.start, line.end) == max(other.start, other.end)
  }
}

pub proof fn alike_lines_do_the_same(lines: [Line], others: [Line]) {
  require are_alike(lines, others)
  claim every cell: Band {
    if surveys(others, cell) { surveys(lines, cell) }
  }

  claim every cell: Band {
    if heeds(others, cell) { heeds(lines, cell) }
  }
}

// Returns the line as it's run when this many come before it.
pub fn Line.at_position(self, position: Size) -> Line {
  along = frame.Span { low: min(@start, @end), high: max(@start, @end) }
  line_over(Swath { track: @track, along }, position % 2 == 0)
}

fn turns_between(lines: [Line], run_in_length: RunInLength = 0) -> List<Turn> {
  List.filled_by(lines.size - 1, i => turn_between(lines[i], lines[i + 1].run_in(run_in_length)))
}

fn line_over(swath: Swath, runs_ahead: Bool) -> Line {
  (low, high) = (swath.along.low, swath.along.high)
  (start, end) = if runs_ahead { (low, high) } else { (high, low) }
  Line { track: swath.track, start, end }
}

fn turn_between(before: Line, after: Line) -> Turn {
  distance = F64(after.track.centre - before.track.centre).hypot(F64(after.start - before.end))
  Turn { distance: distance.round().to_int() else panic("the chart is finite") }
}
