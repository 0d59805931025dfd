test "corners are read in metres, with spaces or commas, comments and a closing corner" {
  area = parse("\u{feff}# approach\r\n\r\n0 0\r\n10.5, -2  # buoy\r\n4\t8.254\r\n0 0\r\n")
  expect area.edges.map(edge => (edge.start.east, edge.start.north))
    == [(0, 0), (1050, -200), (400, 825)]
  expect area.bounds == Bounds {
    south_west: Point { east: 0, north: -200 },
    north_east: Point { east: 1050, north: 825 },
  }
}

test "a line that isn't a corner is named" {
  line = each("1", "1 2 3", "a b", "1,,2", "1,5 2,5", "nan 0", "0 inf", "1e9 0")
  expect parse("0 0\n{line}\n5 5") fails AreaError.bad_corner(2)
}

// What a line of a file may hold, after its corner if it has one.
table Entry      | has_corner: Bool | is_blank: Bool | rest: Str {
  corner         | true             | false          | ""
  noted_corner   | true             | false          | " # buoy"
  comment        | false            | false          | "# 1 2"
  spaced_comment | false            | false          | " \t#"
  empty          | false            | true           | ""
  spaces         | false            | true           | "  "
  tabs           | false            | true           | "\t \t"
}

test "a file is read as one outline just when no blank line parts its corners" (
  entries: List<Entry>,
  has_returns: Bool,
) {
  // Corners on a parabola never make an outline that meets itself.
  var text = ""
  for index, entry in entries {
    if entry.has_corner { text.add("{index} {index * index}") }
    text.add(entry.rest + if has_returns { "\r\n" } else { "\n" })
  }

  partings = List.filled_by(entries.size, index => index).filter(index => {
    entries[index].is_blank
      and entries[..index].any(entry => entry.has_corner)
      and entries[index..].any(entry => entry.has_corner)
  })

  corners = entries.count(entry => entry.has_corner)
  outcome = "{parse(text).edges.size} edges" catch e { "{e}" }
  expect outcome
    == if partings.first() is some(index) {
      "line {index + 1}: a blank line is between corners, but a file holds only one outline"
    } else if corners < 3 {
      "the polygon needs at least three corners"
    } else {
      "{corners} edges"
    }
}

test "a polygon needs three different corners" {
  expect parse(each("", "1 1", "0 0\n5 5", "0 0\n5 5\n5 5\n0 0")) fails AreaError.too_few_corners
}

test "an outline that meets itself is refused" {
  bow_tie = "0 0\n9 9\n9 0\n0 9"
  flat = "0 0\n5 0\n9 0"
  spike = "0 0\n9 0\n9 9\n9 5"
  pinched = "0 0\n9 0\n9 9\n5 0\n0 9"
  expect parse(each(bow_tie, flat, spike, pinched)) fails AreaError.crosses_itself(_)
}

test "a concave outline, a corner on a straight side and the whole chart are accepted" {
  expect parse("0 0\n5 0\n9 0\n9 9\n5 1\n0 9").edges.size == 6
  expect parse("-1e8 -1e8\n1e8 -1e8\n1e8 1e8\n-1e8 1e8").edges.size == 4
}

// The model works with points in twelfths along each edge. Corners are at most 4 apart each way, so
// that takes in every corner that lies on an edge, and two points of any length that edges share.
fn twelfths(a: Point, b: Point) -> List<(Int, Int)> {
  List.filled_by(13, step => {
    (12 * a.east + step * (b.east - a.east), 12 * a.north + step * (b.north - a.north))
  })
}

// Solves for where the two edges' lines cross, and asks whether that's strictly inside both.
fn cross_midway(a: Point, b: Point, c: Point, d: Point) -> Bool {
  (run, rise) = (b.east - a.east, b.north - a.north)
  (other_run, other_rise) = (d.east - c.east, d.north - c.north)
  divisor = F64(run * other_rise - rise * other_run)
  first = F64((c.east - a.east) * other_rise - (c.north - a.north) * other_run) / divisor
  second = F64((c.east - a.east) * rise - (c.north - a.north) * run) / divisor
  divisor != 0.0 and 0.0 < first < 1.0 and 0.0 < second < 1.0
}

fn meets_itself(corners: [Point]) -> Bool {
  for i in 0..corners.size {
    for j in i + 1..corners.size {
      (a, b) = (corners[i], corners[i + 1])
      (c, d) = (corners[j], corners[(j + 1) % corners.size])
      theirs = twelfths(c, d)
      shared_corners = if j == i + 1 or j == i + corners.size - 1 { 1 } else { 0 }
      if cross_midway(a, b, c, d)
          or twelfths(a, b).count(point => theirs.has(point)) > shared_corners {
        return true
      }
    }
  }

  false
}

type Small = Int where -2 <= it <= 2

test "an outline is refused just when it meets itself" (points: [(Small, Small); 6]) {
  for count in 3..=6 {
    var corners = points[..count].map(((east, north)) => Point { east, north })
    corners.dedup()
    if corners.last() == corners.first() { corners.truncate(corners.size - 1) }
    if corners.size < 3 {
      expect Area(corners) fails AreaError.too_few_corners
    } else if meets_itself(corners) {
      expect Area(corners) fails AreaError.crosses_itself(_)
    } else {
      expect Area(corners).edges.map(edge => edge.start) == corners
    }
  }
}

test "a corner that touches another edge is refused, from any side and either way round" {
  var corners =
    [(0, 0), (9, 0), (9, 9), (5, 0), (0, 9)].map(((east, north)) => Point { east, north })
  for _ in 0..each(0..4) {
    corners = corners.map(old_one => Point { east: -old_one.north, north: old_one.east })
  }

  if each(false, true) { corners.reverse() }
  first = each(0..5)
  expect Area(corners[first..] + corners[..first]) fails AreaError.crosses_itself(_)
}

// Comparing every pair of these edges would take longer than a test is given.
test "a long, detailed outline is quick to check, whichever way it lies" {
  (east, north) = each((1, 0), (0, 1), (-1, 1), (20, 1))
  tooth = each(0, 100)
  shore = List.filled_by(60_000, i => (10 * i, i % 2 * tooth)) + [(600_000, -5000), (0, -5000)]
  corners = shore.map(((x, y)) => Point { east: x * east - y * north, north: x * north + y * east })
  expect Area(corners).edges.size == 60_002
}
