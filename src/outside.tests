import ./sonar { Overlap }
import ./spacing

fn band(across: (Offset, Offset), along: (Offset, Offset), reach: Reach) -> Band {
  Band {
    across: Span { low: across.0, high: across.1 },
    along: Span { low: along.0, high: along.1 },
    reach,
  }
}

// An L, with a long arm to port and a short one to starboard.
fn corner() -> Profile {
  Profile([band((0, 1000), (0, 9000), 400), band((1000, 3000), (0, 1000), 400)])
}

fn reaches(cell: Band, centres: [Offset]) -> List<Reach> {
  var found = Limits(corner(), 10)
  found.add(corner(), cell)
  centres.map(centre => found.reach_at(centre, 400))
}

test "a swath narrows as its line comes up to shallow water that it would cross" {
  expect reaches(band((500, 510), (4000, 4010), 50), [100, 400, 500, 505, 510, 511, 900])
    == [400, 150, 50, 50, 50, 51, 400]
}

test "water that's beside the polygon or beyond the ends of the lines narrows nothing" {
  (across, along) = each(
    ((-10, 0), (0, 10)),
    ((3000, 3010), (0, 10)),
    ((500, 510), (-10, 0)),
    ((500, 510), (9000, 9010)),
    ((1500, 1510), (1000, 1010)),
  )

  expect reaches(band(across, along, 50), [0, 505, 1505, 3000]) == [400, 400, 400, 400]
}

test "a swath narrows only until its line stops short of the shallow water" {
  // A line here is only long if its swath takes in the long arm, which is 300 away.
  reach = reaches(band((1300, 1310), (4000, 4010), 50), [1300])[0]
  expect 300 * 15 / 16 <= reach <= 300
}

type Across = Int where -50 <= it <= 3050
type Along = Int where -50 <= it <= 9050
type SmallCell = Int where 1 <= it <= 500

test "whatever water the lines cross, there's room for the next one" (
  cells: [(Across, Along, u8); 6],
  size: SmallCell,
  overlap: Overlap,
) {
  seabed = corner()
  var found = Limits(seabed, size)
  for (across, along, extra) in cells {
    least = 100.ceil_div(100 - overlap)
    found.add(seabed, band((across, across + size), (along, along + size), least + extra))
  }

  swaths = spacing.space(seabed, found, overlap)
  expect swaths[0].track.left() <= 0 and swaths[swaths.size - 1].track.right() >= 3000
}
