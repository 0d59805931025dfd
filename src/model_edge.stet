// Settles whether a polygon is on the depth model. One that's within the model as its files write
// them is never refused.
//
// Other programs leave noise in a cell size, such as 0.25000000000001, and the grid's cells drop
// it. With the noise, an edge of the grid may round to a centimetre beyond the cells, and so may a
// corner of the polygon that's on that edge. Such a corner is moved onto the cells.
import ./area { Area }
import ./chart { Bounds, Point }

pub type BeyondModel {}

pub BeyondModel is Shown {
  fn text(self) -> Text { "the polygon goes beyond the depth model" }
}

// Returns the polygon to plan. `cells` are the bounds of the model's cells, and `written` are those
// that its file gives. Moving a corner can spoil the outline, and that fails as `Area.new` does.
pub fn fit(take polygon: Area, cells: Bounds, written: Bounds) -> Area {
  claim (fails BeyondModel) == not cells.joined(written).holds((old polygon).bounds)
  claim if cells.holds((old polygon).bounds) { succeeds and result == old polygon }

  // No part of the polygon is left off the depth model, where it would have no cells.
  claim if succeeds { is_on(result, cells) }

  if cells.holds(polygon.bounds) { return polygon }
  if not cells.joined(written).holds(polygon.bounds) { fail BeyondModel {} }
  Area(polygon.edges.map(edge => nearest_within(cells, edge.start)))
}

pub spec fn is_on(polygon: Area, cells: Bounds) -> Bool {
  cells.holds(polygon.bounds)
    and every edge in polygon.edges { cells.has(edge.start) and cells.has(edge.end) }
}

fn nearest_within(bounds: Bounds, corner: Point) -> Point {
  (low, high) = (bounds.south_west, bounds.north_east)
  Point {
    east: corner.east.clamp(low.east, high.east),
    north: corner.north.clamp(low.north, high.north),
  }
}
