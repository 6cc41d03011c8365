// The seating plan, which every stadium shares: a ring of columns, numbered clockwise, each of
// which runs from the front row to the back.

pub const section_count = 12
pub const section_width = 18
pub const column_count = section_count * section_width
pub const row_count = 14
pub const seat_count = column_count * row_count

// A spectator notices people up to this many seats away.
pub const reach = 2

// The player's twelve fans sit together, in four columns and three rows.
pub const first_fan_column = 7
pub const last_fan_column = 10
pub const first_fan_row = 5
pub const last_fan_row = 7

pub type Column = Int where 0 <= it < column_count
pub type Row = Int where 0 <= it < row_count

pub data Seat { column: Column, row: Row }

pub const captain = Seat { column: first_fan_column, row: first_fan_row }

// Where this seat comes in a list of all the seats.
pub fn Seat.index(self) -> Int { @column * row_count + @row }

pub proof fn no_two_seats_share_an_index(a: Seat, b: Seat) {
  claim 0 <= a.index() < seat_count and (a.index() == b.index()) == (a == b)
}

pub fn Seat.section(self) -> Int { @column / section_width }

pub fn Seat.is_fan(self) -> Bool {
  first_fan_column <= @column <= last_fan_column and first_fan_row <= @row <= last_fan_row
}

// A fixed number that looks random, which makes each spectator a little different from the next.
pub fn Seat.quirk(self) -> Int {
  claim 0 <= result < 100

  index = @index()
  (index * index * 31 + index * 7919) % 10_007 % 100
}

// Goes on round the ring, in either direction.
pub fn wrap(column: Int) -> Column { column.floor_mod(column_count) }

// How many columns `to` is clockwise of `from`, by the shorter way. It's negative for
// anticlockwise.
pub fn offset(from: Column, to: Column) -> Int {
  claim (from + result).floor_mod(column_count) == to and result.abs() <= column_count / 2

  ahead = to - from
  if ahead > column_count / 2 { return ahead - column_count }
  if ahead <= -column_count / 2 { return ahead + column_count }
  ahead
}

// The twelve fans act as one, so they all see what any of them can.
pub spec fn can_see(seat: Seat, other: Seat) -> Bool {
  if seat.is_fan() {
    not other.is_fan()
      and first_fan_column - reach <= other.column <= last_fan_column + reach
      and first_fan_row - reach <= other.row <= last_fan_row + reach
  } else {
    seat != other
      and offset(seat.column, other.column).abs() <= reach
      and (seat.row - other.row).abs() <= reach
  }
}

pub fn Seat.neighbors(self) -> List<Seat> {
  claim every other in result { can_see(self, other) }
  claim has_no_repeats(result)

  if @is_fan() {
    seats_around(first_fan_column, last_fan_column, first_fan_row, last_fan_row)
  } else {
    seats_around(@column, @column, @row, @row)
  }
}

spec fn has_no_repeats(seats: [Seat]) -> Bool {
  every later in 0..seats.size {
    every earlier in 0..later { seats[earlier] != seats[later] }
  }
}

// The seats that are within reach of a block, leaving out the block itself.
fn seats_around(left: Column, right: Column, front: Row, back: Row) -> List<Seat> {
  var around = List<Seat>()
  for column in left - reach..right + reach + 1 {
    for row in max(front - reach, 0)..min(back + reach + 1, row_count) {
      if left <= column <= right and front <= row <= back { continue }
      around.push(Seat { column: wrap(column), row })
    }
  }

  around
}

pub fn all_seats() -> List<Seat> {
  List.filled_by(seat_count, index => Seat { column: index / row_count, row: index % row_count })
}
