// Points, lines and boxes on the chart.

pub data Point { x: F64, y: F64 }

pub fn Point.plus(self, other: Point) -> Point { Point { x: @x + other.x, y: @y + other.y } }

pub fn Point.minus(self, other: Point) -> Point { Point { x: @x - other.x, y: @y - other.y } }

pub fn Point.times(self, factor: F64) -> Point { Point { x: @x * factor, y: @y * factor } }

pub fn Point.dot(self, other: Point) -> F64 { @x * other.x + @y * other.y }

pub fn Point.distance_to(self, other: Point) -> F64 {
  gap = other.minus(self)
  gap.dot(gap).sqrt()
}

// The point that's `share` of the way to `other`.
pub fn Point.toward(self, other: Point, share: F64) -> Point {
  @plus(other.minus(self).times(share))
}

pub data Line { from: Point, to: Point }

pub fn Line.length(self) -> F64 { @from.distance_to(@to) }

// Positive on one side of the line, and negative on the other.
fn Line.side_of(self, point: Point) -> F64 {
  (@to.x - @from.x) * (point.y - @from.y) - (@to.y - @from.y) * (point.x - @from.x)
}

pub fn Line.crosses(self, other: Line) -> Bool {
  @side_of(other.from) * @side_of(other.to) < 0.0
    and other.side_of(@from) * other.side_of(@to) < 0.0
}

pub fn Line.distance_to(self, point: Point) -> F64 {
  along = @to.minus(@from)
  share = point.minus(@from).dot(along) / max(along.dot(along), 1.0)
  @from.toward(@to, share.clamp(0.0, 1.0)).distance_to(point)
}

pub data Area { center: Point, width: F64, height: F64 }

pub fn Area.grown(self, margin: F64) -> Area {
  Area { center: @center, width: @width + 2.0 * margin, height: @height + 2.0 * margin }
}

// `across` and `down` run from -1 at one edge to 1 at the other.
pub fn Area.point_at(self, across: F64, down: F64) -> Point {
  @center.plus(Point { x: across * @width / 2.0, y: down * @height / 2.0 })
}

pub fn Area.contains(self, point: Point) -> Bool {
  (point.x - @center.x).abs() <= @width / 2.0 and (point.y - @center.y).abs() <= @height / 2.0
}

// Where the line from the center to a point outside leaves the box.
pub fn Area.edge_toward(self, point: Point) -> Point {
  offset = point.minus(@center)
  @center.toward(point, 0.5 / max(offset.x.abs() / @width, offset.y.abs() / @height))
}

// A line misses a box if they're apart across, apart down, or apart at right angles to the line.
pub fn Area.is_hit_by(self, line: Line) -> Bool {
  offset = line.from.toward(line.to, 0.5).minus(@center)
  (run, rise) = ((line.to.x - line.from.x).abs(), (line.to.y - line.from.y).abs())
  offset.x.abs() * 2.0 <= @width + run
    and offset.y.abs() * 2.0 <= @height + rise
    and line.side_of(@center).abs() * 2.0 <= @width * rise + @height * run
}

test "a line hits a box only if it passes through it" {
  box = Area { center: Point { x: 0.0, y: 0.0 }, width: 4.0, height: 2.0 }
  left = Point { x: -4.0, y: 0.0 }
  expect box.is_hit_by(Line { from: left, to: Point { x: 4.0, y: 1.0 } })
  expect not box.is_hit_by(Line { from: left, to: Point { x: -2.5, y: 0.0 } })
  expect not box.is_hit_by(Line { from: left, to: Point { x: 0.0, y: 2.5 } })
}
