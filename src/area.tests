test "corners are read in metres, with spaces or commas, comments and a closing corner" {
  area = parse("\u{feff}# approach\r\n0 0\r\n\r\n10.5, -2  # buoy\r\n4\t8.254\r\n0 0\r\n")
  expect area.edges.map(edge => (edge.start.east, edge.start.north))
    == [(0, 0), (1050, -200), (400, 825)]
  expect area.bounds == Bounds {
    south_west: Point { east: 0, north: -200 },
    north_east: Point { east: 1050, north: 825 },
  }
}

test "a line that isn't a corner is named" {
  line = each("1", "1 2 3", "a b", "1,,2", "1,5 2,5", "nan 0", "0 inf", "1e9 0")
  expect parse("0 0\n{line}\n5 5") fails AreaError.bad_corner(2)
}

test "a polygon needs three different corners" {
  expect parse(each("", "1 1", "0 0\n5 5", "0 0\n5 5\n5 5\n0 0")) fails AreaError.too_few_corners
}

test "an outline that meets itself is refused" {
  bow_tie = "0 0\n9 9\n9 0\n0 9"
  flat = "0 0\n5 0\n9 0"
  spike = "0 0\n9 0\n9 9\n9 5"
  pinched = "0 0\n9 0\n9 9\n5 0\n0 9"
  expect parse(each(bow_tie, flat, spike, pinched)) fails AreaError.crosses_itself(_)
}

test "a concave outline, a corner on a straight side and the whole chart are accepted" {
  expect parse("0 0\n5 0\n9 0\n9 9\n5 1\n0 9").edges.size == 6
  expect parse("-1e8 -1e8\n1e8 -1e8\n1e8 1e8\n-1e8 1e8").edges.size == 4
}
