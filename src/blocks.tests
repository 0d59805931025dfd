import ./chart

// Draws a block's cells with its number. In the picture, x is left over, . is covered and # is
// flagged.
fn drawn(picture: Str, steps: Int) -> Text {
  var rows = picture.lines().map(row => copy row.bytes)
  (width, height) = (rows[0].size, rows.size)
  layout = Layout.of(chart.Point { east: 0, north: 0 }, 100, width, height) else panic("it's small")
  var targets = List<Target>(), is_left_over = List<Bool>()
  for row in 0..height {
    for column, sign in rows[height - 1 - row] {
      if sign == '#' { continue }
      targets.push(Target { cell: Cell { column: u32(column), row: u32(row) }, reach: 100 })
      is_left_over.push(sign == 'x')
    }
  }

  for index, block in find(layout, targets, is_left_over, steps) {
    for target in block {
      rows[height - 1 - Int(target.cell.row)][target.cell.column] = '1' + u8(index)
    }
  }

  rows.map(row => row.utf8_lossy()).join("\n")
}

test "cells that touch by a side or a corner are a block, in order from the south-west" {
  expect drawn("x..x\n..x.\nx...", 0) == "3..2\n..2.\n1..."
}

test "each step adds the cells around, and blocks that come to touch are one" {
  picture = ".......\n.......\nx.....x"
  expect drawn(picture, 1) == ".......\n11...22\n11...22"
  expect drawn(picture, 2) == "111.222\n111.222\n111.222"
  expect drawn("x..x", 1) == "1111"
}

test "a block grows round flagged cells, and not through them" {
  expect drawn("x#..\n.#..\n....", 3) == "1#..\n1#1.\n111."
  expect drawn("x#.\n.#.", 10_000_000) == "1#.\n1#."
}

test "blocks are ordered by their first cells once they've grown" {
  expect drawn("x....\n....x\n....#", 0) == "2....\n....1\n....#"
  expect drawn("x....\n....x\n...##", 1) == "11.22\n11.22\n...##"
}

test "with nothing left over, there are no blocks" { expect drawn("..\n#.", 5) == "..\n#." }
