// Where each seat is in the picture of the stadium.
import math { tau }
import ./paint { Point }
import ./seats { Seat, column_count, row_count, section_width }

pub const width = 1280.0
pub const height = 720.0
pub const middle = Point { x: 640.0, y: 366.0 }

// These measure the middle row, from the center of the pitch.
const half_length = 535.0
const half_breadth = 272.0

const row_depth = 9.2

// Each row is higher than the one in front, which tilts the picture a little.
const row_rise = 1.0

// Where the edge between two columns crosses the middle row, and a step of length 1 to the back.
data Spoke { at: Point, outward: Point }

pub type Bowl { spokes: List<Spoke> }

// Spaces the columns evenly round a rounded shape, with the middle of section 0 at the top.
pub fn Bowl.new(squareness: F64) -> Bowl {
  outline = List.filled_by(4001, i => on_outline(F64(i) / 4000.0 * tau, squareness))
  var lengths: List<F64> = [0.0]
  for i in 1..outline.size {
    lengths.push(
      lengths[i - 1] + (outline[i].x - outline[i - 1].x).hypot(outline[i].y - outline[i - 1].y)
    )
  }

  points = List.filled_by(column_count, column => {
    along = lengths[4000] * F64(seats.wrap(column - section_width / 2)) / F64(column_count)
    after = max(lengths.partition_point(length => length <= along), 1)
    outline[after - 1].toward(
      outline[after],
      (along - lengths[after - 1]) / (lengths[after] - lengths[after - 1]),
    )
  })

  Bowl { spokes: List.filled_by(column_count, column => spoke_at(points, column)) }
}

// A superellipse, going clockwise from the top.
fn on_outline(angle: F64, squareness: F64) -> Point {
  (across, up) = (angle.sin(), angle.cos())
  radius = (across.abs().pow(squareness) + up.abs().pow(squareness)).pow(-1.0 / squareness)
  middle.moved(half_length * radius * across, -half_breadth * radius * up)
}

fn spoke_at(points: [Point], column: Int) -> Spoke {
  (before, after) = (points[seats.wrap(column - 1)], points[seats.wrap(column + 1)])
  (x, y) = (after.x - before.x, after.y - before.y)
  Spoke { at: points[column], outward: Point { x: y / x.hypot(y), y: -x / x.hypot(y) } }
}

// The point where a column's anticlockwise edge meets the front of a row. Rows below 0 are on the
// track.
pub fn Bowl.corner(self, column: Int, row: F64) -> Point {
  spoke = @spokes[seats.wrap(column)]
  rows_back = row - F64(row_count) / 2.0
  depth = rows_back * row_depth
  spoke.at.moved(spoke.outward.x * depth, spoke.outward.y * depth - rows_back * row_rise)
}

// A step of length 1 from a column toward the pitch.
pub fn Bowl.inward(self, column: Int) -> Point {
  outward = @spokes[seats.wrap(column)].outward
  Point { x: -outward.x, y: -outward.y }
}

pub fn Bowl.at(self, column: Int, row: F64) -> Point {
  @corner(column, row).toward(@corner(column + 1, row), 0.5)
}

pub fn Bowl.seat(self, seat: Seat) -> Point { @at(seat.column, F64(seat.row) + 0.5) }

// A line along one row, over `count` columns.
pub fn Bowl.arc(self, first: Int, count: Int, row: F64) -> List<Point> {
  List.filled_by(count + 1, i => @corner(first + i, row))
}

pub fn Bowl.ring(self, row: F64) -> List<Point> { @arc(0, column_count, row) }

// The closed outline of a block of seats.
pub fn Bowl.patch(self, first: Int, count: Int, front: F64, back: F64) -> List<Point> {
  @arc(first, count, front) + @arc(first, count, back).reversed() + [@corner(first, front)]
}
