// Where the rulings go on the chart. Time runs along its long side, and each court has a lane.
import ./cases { Court, Ruling, eras }
import ./geometry { Area, Point }

// The sizes are in the chart's own units. A gutter runs between the cards, and all round them.
pub table Layout | card_width: F64 | card_height: F64 | gutter: F64 {
  wide           | 164.0           | 136.0            | 62.0
  tall           | 164.0           | 176.0            | 54.0
}

fn Layout.columns(self) -> Int {
  if self == :wide { eras } else { Court.all.size }
}

fn Layout.rows(self) -> Int {
  if self == :wide { Court.all.size } else { eras }
}

pub fn Layout.width(self) -> F64 { F64(@columns()) * (@card_width + @gutter) + @gutter }

pub fn Layout.height(self) -> F64 { F64(@rows()) * (@card_height + @gutter) + @gutter }

pub fn Layout.cell(self, era: Int, court: Court) -> Area {
  (column, row) = if self == :wide { (era, Int(court)) } else { (Int(court), era) }
  center = @junction(column, row).toward(@junction(column + 1, row + 1), 0.5)
  Area { center, width: @card_width, height: @card_height }
}

pub fn Layout.cards(self, rulings: [Ruling]) -> List<Area> {
  rulings.map(ruling => @cell(ruling.era(), ruling.court))
}

// The points where two gutters cross.
pub fn Layout.junctions(self) -> List<Point> {
  var points = List<Point>()
  for row in 0..=@rows() {
    for column in 0..=@columns() { points.push(@junction(column, row)) }
  }

  points
}

fn Layout.junction(self, column: Int, row: Int) -> Point {
  Point {
    x: @gutter / 2.0 + F64(column) * (@card_width + @gutter),
    y: @gutter / 2.0 + F64(row) * (@card_height + @gutter),
  }
}
