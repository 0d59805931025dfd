fn band(low: Offset, high: Offset, reach: Reach) -> Band {
  Band { across: Span { low, high }, along: Span { low: 0, high: 100 }, reach }
}

fn tracks(bands: List<Band>, overlap: Overlap) -> List<(Int, Int)> {
  seabed = Profile(bands)
  space(seabed, Limits(seabed, 10), overlap).map(swath => (swath.track.centre, swath.track.reach))
}

test "on a flat bottom, lines are a swath apart, less the overlap" {
  expect tracks([band(0, 300, 50)], 0) == [(50, 50), (150, 50), (250, 50)]
  expect tracks([band(0, 300, 50)], 20) == [(50, 50), (130, 50), (210, 50), (280, 50)]
}

test "one line down the middle does for an area that's narrower than the swath" {
  expect tracks([band(0, 31, 500)], 50) == [(16, 500)]
}

test "lines close up over a ridge" {
  expect tracks([band(0, 200, 100), band(200, 240, 10), band(240, 440, 100)], 0)
    == [(100, 100), (210, 10), (230, 10), (340, 100)]
}

test "no line runs down a bar, and the swaths on its two sides don't meet" {
  expect tracks([band(0, 100, 500), band(140, 200, 500)], 20) == [(50, 70), (170, 49)]
}

test "a gap of two centimetres is a bar, and one of a centimetre isn't" {
  expect tracks([band(0, 100, 500), band(102, 200, 500)], 20) == [(50, 51), (151, 49)]
  expect tracks([band(0, 100, 500), band(101, 200, 500)], 20) == [(100, 500)]
}

test "no seabed needs no lines" { expect tracks([], 20) == [] }

type Small = Int where 0 <= it <= 12

// The least reach that isn't flagged.
fn least_reach(overlap: Overlap) -> Int { 100.ceil_div(100 - overlap) }

// Returns bands that may overlap, or have bars between them.
fn scattered(shapes: [(u8, Small, u8)], overlap: Overlap, shift: Int = 0) -> List<Band> {
  shapes.map(((low, size, extra)) => {
    band(shift + low, shift + low + size + 1, least_reach(overlap) + Int(extra) / 8)
  })
}

test "there's always room for the next line" (shapes: List<(u8, Small, u8)>, overlap: Overlap) {
  bands = scattered(shapes, overlap)
  placed = tracks(bands, overlap)
  for across in bands.flat_map(each_band => [each_band.across.low, each_band.across.high - 1]) {
    expect placed.any(((centre, reach)) => centre - reach <= across < centre + reach)
  }
}

// Offsets are negative on about half of the headings, where division rounds the other way.
test "moving the seabed moves the lines by as much" (
  shapes: List<(u8, Small, u8)>,
  overlap: Overlap,
  shift: i16,
) {
  moved =
    tracks(scattered(shapes, overlap), overlap).map(((centre, reach)) => (centre + shift, reach))
  expect tracks(scattered(shapes, overlap, shift), overlap) == moved
}

// Tries every position for every line. `reaches` has the reach of each centimetre.
fn fewest_lines(reaches: [Int], overlap: Overlap) -> Int? {
  widest = List.filled_by(reaches.size + 1, centre => {
    var reach = 0
    while reaches[max(centre - reach - 1, 0)..min(centre + reach + 1, reaches.size)].all(
      allowed => allowed > reach
    ) {
      reach += 1
    }

    reach
  })

  // For each position, the fewest lines that cover everything from port up to a line there.
  var counts = List<Int?>(), finished = List<Int>()
  for centre, reach in widest {
    var options: List<Int> = if centre <= reach { [1] } else { [] }
    for before, count in counts {
      shared = before + widest[before] - (centre - reach)
      if count is some(lines) and 100 * shared >= overlap * 2 * max(reach, widest[before]) {
        options.push(lines + 1)
      }
    }

    counts.push(options.min())
    if options.min() is some(lines) and centre + reach >= reaches.size { finished.push(lines) }
  }

  finished.min()
}

test "no other spacing has fewer lines" (strips: [(Small, Small); 8], overlap: Overlap) {
  var bands = List<Band>(), reaches = List<Int>()
  for (size, extra) in strips {
    reach = least_reach(overlap) + extra
    bands.push(band(reaches.size, reaches.size + size + 1, reach))
    reaches.grow_by(size + 1, reach)
  }

  expect tracks(bands, overlap).size == fewest_lines(reaches, overlap)
}
