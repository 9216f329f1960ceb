// The shape of an arrow on the chart.
import ./geometry { Line, Point }

const head_length = 17.0
const head_spread = 0.48
const knob_setback = 31.0
const least_knob_setback = 25.0
const knob_step = 2.0
const corner_radius = 46.0
const corner_steps = 8

// The points run from the tail to the tip, closely enough to look like a curve.
pub data Arrow { points: List<Point> } where points.size >= 2

// An arrow that follows these points, with the corners rounded off.
pub fn Arrow.through(points: [Point]) -> Arrow {
  require points.size >= 2

  var smooth: List<Point> = [points[0]]
  for at in 1..points.size - 1 {
    corner = points[at]
    (entry, exit) = (short_of(corner, points[at - 1]), short_of(corner, points[at + 1]))
    for step in 0..=corner_steps {
      share = F64(step) / F64(corner_steps)
      smooth.push(entry.toward(corner, share).toward(corner.toward(exit, share), share))
    }
  }

  smooth.push(points[points.size - 1])
  Arrow { points: smooth }
}

fn short_of(corner: Point, neighbor: Point) -> Point {
  corner.toward(neighbor, min(0.5, corner_radius / corner.distance_to(neighbor)))
}

pub fn Arrow.tip(self) -> Point { @points[@points.size - 1] }

// The player takes hold of an arrow by its knob, to redirect it. knobs.stet may slide the knob away
// from here.
pub fn Arrow.usual_knob_place(self) -> Point { @back_from_tip(knob_setback) }

// Every place for the knob between the head and the tail, starting with the nearest to its usual
// one.
pub fn Arrow.knob_places(self) -> List<Point> {
  length = lines_through(@points).sum(line => line.length())
  var setbacks = List<F64>(), setback = least_knob_setback
  while setback < length {
    setbacks.push(setback)
    setback += knob_step
  }

  setbacks.sorted_by(it => (it - knob_setback).abs()).map(it => @back_from_tip(it))
}

// All that's drawn: the shaft, and the edges of the head.
pub fn Arrow.lines(self) -> List<Line> {
  lines_through(@points) + lines_through(@head() + [@tip()])
}

pub fn Arrow.shaft_path(self) -> Text { path_through(@points) }

pub fn Arrow.head_path(self) -> Text { path_through(@head()) + "Z" }

fn Arrow.head(self) -> List<Point> {
  base = @back_from_tip(head_length)
  along = @tip().minus(base)
  wing = Point { x: -along.y, y: along.x }.times(head_spread)
  [@tip(), base.plus(wing), base.minus(wing)]
}

fn Arrow.back_from_tip(self, distance: F64) -> Point {
  var left = distance
  for at in reverse 1..@points.size {
    piece = Line { from: @points[at], to: @points[at - 1] }
    if piece.length() > left { return piece.from.toward(piece.to, left / piece.length()) }
    left -= piece.length()
  }

  @points[0]
}

fn lines_through(points: [Point]) -> List<Line> {
  List.filled_by(points.size - 1, at => Line { from: points[at], to: points[at + 1] })
}

fn path_through(points: [Point]) -> Text {
  "M" + points.map(point => "{point.x.to_fixed(1)} {point.y.to_fixed(1)}").join("L")
}
