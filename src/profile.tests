import ./chart

fn band(low: Offset, high: Offset, reach: Reach, length: Offset = 100) -> Band {
  Band { across: Span { low, high }, along: Span { low: 0, high: length }, reach }
}

test "cells in line with the heading share a band, which has their least reach" {
  layout = grid.Layout.of(chart.Point { east: 0, north: 0 }, 100, 2, 3) else panic("it's small")
  targets = [
    Target { cell: grid.Cell { column: 1, row: 0 }, reach: 900 },
    Target { cell: grid.Cell { column: 0, row: 0 }, reach: 500 },
    Target { cell: grid.Cell { column: 0, row: 2 }, reach: 300 },
  ]

  expect gather(Frame(layout, 0), targets).bands == [band(0, 100, 300, 300), band(100, 200, 900)]
}

test "a swath narrows as its line comes up to a shallow band" {
  ridge = Profile([band(0, 1000, 400), band(1000, 1100, 50, 700), band(1100, 2000, 400)])
  expect [0, 600, 700, 950, 1050, 1300].map(centre => ridge.reach_at(centre, 9999))
    == [400, 400, 300, 50, 50, 200]
  expect ridge.length_at(700, 300) == Span { low: 0, high: 100 }
  expect ridge.length_at(700, 301) == Span { low: 0, high: 700 }
  expect ridge.length_at(2100, 100) is none
}

test "no wider swath would do" (shapes: List<(u8, u8, u8)>, centre: u8, most: u8) {
  bands = shapes.map(((low, size, reach)) => band(low, Int(low) + Int(size) / 8 + 1, reach))
  allowed = List.filled_by(Int(most) + 1, reach => reach).filter(reach => {
    bands.all(other => {
      reach <= other.reach
        or other.across.high <= Int(centre) - reach
        or Int(centre) + reach <= other.across.low
    })
  })

  expect Profile(bands).reach_at(centre, most) == allowed.max()
}
