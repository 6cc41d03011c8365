// What makes one stadium play differently from another.
import ./seats { Column, Seat, column_count, first_fan_column, last_fan_column, section_width }

// All the times in the rules are in ticks.
pub const ticks_per_second = 40
pub const standing_time = 12

pub const usual_rest = 24
pub const fans_rest = 30
pub const old_timers_rest = 92

// People take up to this long to set off for a snack, and the same to come back.
pub const straggle_time = 60

pub type Tick = Int where it >= 0
pub type Stamina = Int where it > 0

// A run of columns, which goes clockwise from the first.
pub data Span { first: Column, width: Int }

pub fn Span.has(self, column: Column) -> Bool {
  claim result
    == (@first <= column < @first + @width
      or (column < @first and column + column_count < @first + @width))

  (column - @first).floor_mod(column_count) < @width
}

pub fn Span.middle(self) -> Column { seats.wrap(@first + @width / 2) }

pub const fan_columns = Span {
  first: first_fan_column,
  width: last_fan_column - first_fan_column + 1,
}

pub fn sections(first: Int, count: Int) -> Span {
  Span { first: seats.wrap(first * section_width), width: count * section_width }
}

pub type Team = home | away
pub type Cause = goal(Team) | near_miss(Team) | drums

// The match brings a span of the crowd to its feet. The ripples from that spread for `lasts` ticks.
pub data Cheer { tick: Int, cause: Cause, span: Span, lasts: Int }

// Most of a span goes for a snack. Everyone in the first `rows_left` rows stays, with a few behind.
pub data SnackBreak { from: Int, until: Int, span: Span, rows_left: Int }

pub fn SnackBreak.empties(self, seat: Seat, tick: Tick) -> Bool {
  if not @span.has(seat.column) or seat.is_fan() { return false }
  quirk = seat.quirk()
  seat.row - quirk % 3 >= @rows_left and @from <= tick - quirk * straggle_time / 100 < @until
}

pub data Stadium {
  // How long a wave lasts here on a full load of energy.
  stamina: Stamina = 800,
  // These people need a longer rest than anyone else, so they're the ones to launch a wave beside.
  old_timers: Span? = none,
  // The fans sit on a balcony over the teams' tunnel, which no wave can cross without them.
  has_tunnel: Bool = false,
  cheers: List<Cheer> = [],
  snack_breaks: List<SnackBreak> = [],
}

pub fn Stadium.has_seat(self, seat: Seat) -> Bool {
  not (@has_tunnel and fan_columns.has(seat.column)) or seat.is_fan()
}

pub fn Stadium.is_occupied(self, seat: Seat, tick: Tick) -> Bool {
  // The twelve never leave.
  claim if seat.is_fan() { result }

  @has_seat(seat) and not @snack_breaks.any(snack => snack.empties(seat, tick))
}

pub fn Stadium.cheer_at(self, tick: Int) -> Cheer? {
  @cheers.first_where(cheer => cheer.tick == tick)
}

// The tick of the first drum beat that's on or after `now`. The cheers may be in any order.
pub fn Stadium.next_beat(self, now: Int) -> Int? {
  var next: Int? = none
  for cheer in @cheers {
    if cheer.cause == :drums and cheer.tick >= now { next = min(next else cheer.tick, cheer.tick) }
  }

  next
}

pub fn Stadium.is_old_timer(self, seat: Seat) -> Bool {
  @old_timers is some(span) and span.has(seat.column) and not seat.is_fan()
}

// How long the person in this seat has to sit before they'll stand again.
pub fn Stadium.rest_for(self, seat: Seat) -> Int {
  // Everyone needs at least 0.6 seconds.
  claim result >= usual_rest and result * 10 >= 6 * ticks_per_second

  if seat.is_fan() { return fans_rest }
  if @is_old_timer(seat) { old_timers_rest } else { usual_rest }
}
