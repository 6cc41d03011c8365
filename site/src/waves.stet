// The record of how far each wave has got, from which the score comes.
import ./seats { Column, Seat, column_count }
import ./trail { Trail, WaveId }

pub data Wave {
  // The furthest that any one chain of people has carried it, in columns, and where that chain
  // ends.
  distance: Int,
  front: Column,
}

pub fn Wave.laps(self) -> Int { @distance / column_count }

pub type Waves { pub readonly all: Map<WaveId, Wave> }

pub fn Waves.new() -> Waves { Waves { all: Map() } }

// Each wave's laps are rounded down before they're added, so parts of laps never add up.
pub fn Waves.laps(self) -> Int { @all.values().sum(wave => wave.laps()) }

// Notes that the person in this seat has just stood up.
pub fn Waves.record(edit self, seat: Seat, trail: Trail) {
  edit wave = @all.get_or_insert(trail.wave(), Wave { distance: 0, front: seat.column })
  if trail.distance() > wave.distance {
    wave.distance = trail.distance()
    wave.front = seat.column
  }
}
