// The record of how far each wave has got, from which the score comes.
import ./seats { Column, Seat, column_count }
import ./trail { Trail, WaveId }

pub data Wave {
  // The furthest that any one chain of people has carried it, in columns.
  distance: Int,
  front: Column,
  // Nobody follows it after this tick, unless it's fed first.
  spent_at: Int,
}

pub fn Wave.laps(self) -> Int { @distance / column_count }

pub type Waves { pub readonly all: Map<WaveId, Wave> }

pub fn Waves.new() -> Waves { Waves { all: Map() } }

// Each wave's laps are rounded down before they're added, so parts of laps never add up.
pub fn Waves.laps(self) -> Int { @all.values().sum(wave => wave.laps()) }

// Notes that the person in this seat has just stood up.
pub fn Waves.record(edit self, seat: Seat, trail: Trail) {
  spent_at = trail.origin.spent_at()
  edit wave = @all.get_or_insert(trail.wave(), Wave { distance: 0, front: seat.column, spent_at })
  if trail.distance() > wave.distance {
    wave.distance = trail.distance()
    wave.front = seat.column
  }
}

pub fn Waves.time_left(self, id: WaveId, now: Int) -> Int {
  // A wave isn't on record until someone has stood in it.
  spent_at = @all.get(id)?.spent_at else id.origin.spent_at()
  max(spent_at - now, 0)
}

pub fn Waves.last_until(edit self, id: WaveId, spent_at: Int) {
  if edit @all.get(id) is some(wave) { wave.spent_at = spent_at }
}
