import ./spacing { Track }

fn line(centre: Offset, start: Offset, end: Offset) -> Line {
  Line { track: Track { centre, reach: 5 }, start, end }
}

test "the next block is the one whose first line starts nearest, the way that it will be run" {
  blocks: List<List<Line>> = [[line(0, 40, 50)], [line(0, -10, 110)]]
  expect order([line(0, 0, 100)], blocks) == [1, 0]
  expect order([line(-1, 0, 100), line(0, 100, 35)], blocks) == [0, 1]
}

test "a tie goes to the earlier block, and so does the start of a plan with no main lines" {
  (port, starboard) = (line(-30, 0, 140), line(50, 0, 100))
  expect order([line(0, 0, 100)], each([[port], [starboard]], [[starboard], [port]])) == [0, 1]
  expect order([], [[line(900, 0, 9)], [line(0, 0, 9)], [line(800, 0, 9)]]) == [0, 2, 1]
}

// There are few places, so that there are many ties.
type Place = Int where -3 <= it <= 3
type Length = Int where 1 <= it <= 3
type Sketch = (Place, Place, Length)

fn sketched(sketch: Sketch, shift: Int) -> Line {
  line(shift + sketch.0, shift + sketch.1, shift + sketch.1 + sketch.2)
}

test "the order is what trying every block at each turn gives" (
  main_sketches: List<Sketch>,
  block_sketches: [(Sketch, Sketch?); 24],
  is_far_off: Bool,
) {
  shift = if is_far_off { -29_000_000_000 } else { 0 }
  main = main_sketches.map(sketch => sketched(sketch, shift))
  blocks = block_sketches.map(((first, second)) => {
    var lines: List<Line> = [sketched(first, shift)]
    if second is some(sketch) { lines.push(sketched(sketch, shift)) }
    lines
  })

  var run = List<Size>(), waiting = List.filled_by<Size>(blocks.size, index => index)
  while waiting.find_min_by(block => {
    if main.is_empty() and run.is_empty() { return 0 }
    route = plan.join(0, main, (run + [block]).map(index => blocks[index]))
    at = route.block_starts[run.size]
    (before, after) = (route.lines[at - 1], route.lines[at])
    (after.track.centre - before.track.centre).pow(2) + (after.start - before.end).pow(2)
  }) is some(best) {
    run.push(waiting.remove(best))
  }

  expect order(main, blocks) == run
}
