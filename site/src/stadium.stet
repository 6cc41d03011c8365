// What makes one stadium play differently from another.
import ./seats { Column, Seat, column_count }

// All the times in the rules are in ticks.
pub const ticks_per_second = 40
pub const standing_time = 12

pub const usual_rest = 24
pub const fans_rest = 30
pub const old_timers_rest = 92

pub type Stamina = Int where it > 0

// A run of columns, which goes clockwise from the first.
pub data Span { first: Column, width: Int }

pub fn Span.has(self, column: Column) -> Bool { (column - @first).floor_mod(column_count) < @width }

pub data Stadium {
  // How long a wave lasts here on a full load of energy.
  stamina: Stamina = 800,
  // These people need a longer rest than anyone else, so they're the ones to launch a wave beside.
  old_timers: Span? = none,
}

pub fn Stadium.is_old_timer(self, seat: Seat) -> Bool {
  @old_timers is some(span) and span.has(seat.column) and not seat.is_fan()
}

// How long the person in this seat has to sit before they'll stand again.
pub fn Stadium.rest_for(self, seat: Seat) -> Int {
  claim result >= usual_rest

  if seat.is_fan() { return fans_rest }
  if @is_old_timer(seat) { old_timers_rest } else { usual_rest }
}
