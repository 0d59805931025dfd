import ./chart

fn band(low: Offset, high: Offset, reach: Reach, length: Offset = 100) -> Band {
  Band { across: Span { low, high }, along: Span { low: 0, high: length }, reach }
}

test "cells in line with the heading share a band, which has their least reach" {
  layout = grid.Layout.of(chart.Point { east: 0, north: 0 }, 100, 2, 3) else panic("it's small")
  targets = [
    Target { cell: grid.Cell { column: 1, row: 0 }, reach: 900 },
    Target { cell: grid.Cell { column: 0, row: 0 }, reach: 500 },
    Target { cell: grid.Cell { column: 0, row: 2 }, reach: 300 },
  ]

  expect gather(Frame(layout, 0), targets).bands == [band(0, 100, 300, 300), band(100, 200, 900)]
}

test "a shallow cell narrows a swath only within a sixteenth of a cell of itself" (
  heading: frame.Heading,
  cell_size: CellSize,
  shallow: u8,
) {
  layout = grid.Layout.of(chart.Point { east: 0, north: 0 }, cell_size, 16, 16)
    else panic("it's on the chart")
  view = Frame(layout, heading)
  targets = List.filled_by(256, index => {
    cell = grid.Cell { column: u32(index % 16), row: u32(index / 16) }
    Target { cell, reach: if index == shallow { 100 } else { 900 } }
  })

  [narrow] = gather(view, targets).bands.filter(other => other.reach == 100)
    else panic("there's one shallow cell")
  own = view.footprint(targets[shallow].cell).across
  expect narrow.across.holds(own)

  // Footprints are rounded outward, so their widths can differ by a centimetre.
  expect 16 * (own.low - narrow.across.low) < cell_size
  expect 16 * (narrow.across.high - own.high - 1) < cell_size
}

test "a swath narrows as its line comes up to a shallow band" {
  ridge = Profile([band(0, 1000, 400), band(1000, 1100, 50, 700), band(1100, 2000, 400)])
  expect [0, 600, 700, 950, 1050, 1300].map(centre => ridge.reach_at(centre, 9999))
    == [400, 400, 300, 50, 50, 200]
  expect ridge.length_at(700, 300) == Span { low: 0, high: 100 }
  expect ridge.length_at(700, 301) == Span { low: 0, high: 700 }
  expect ridge.length_at(2100, 100) is none
}

test "a swath is the widest that takes in no band with a narrower one" (
  shapes: List<(u8, u8, u8)>,
  centre: u8,
  most: u8,
) {
  bands = shapes.map(((low, size, reach)) => band(low, Int(low) + Int(size) / 8 + 1, reach))
  allowed = List.filled_by(Int(most) + 1, reach => reach).filter(reach => {
    bands.all(other => {
      reach <= other.reach
        or other.across.high <= Int(centre) - reach
        or Int(centre) + reach <= other.across.low
    })
  })

  expect Profile(bands).reach_at(centre, most) == allowed.max()
}
