// The record of how far each wave has got, from which the score comes.
import ./seats { Column, Seat, column_count, section_width }
import ./stadium { standing_time }
import ./trail { Trail, WaveId }

// A stir that has gone fewer columns than this isn't shown as a wave.
const shortest_run = 8

pub data Wave {
  // The furthest that any one chain of people has carried it, in columns.
  distance: Int,
  front: Column,
  moved_at: Int,
  // Nobody follows it after this tick, unless it's fed first.
  spent_at: Int,
}

pub fn Wave.laps(self) -> Int { @distance / column_count }

// A wave may pause for as long as its leaders stay on their feet.
pub fn Wave.is_running(self, now: Int) -> Bool {
  @distance >= shortest_run and now - @moved_at <= standing_time
}

pub type Waves { pub readonly all: Map<WaveId, Wave> }

pub fn Waves.new() -> Waves { Waves { all: Map() } }

// Each wave's laps are rounded down before they're added, so parts of laps never add up.
pub fn Waves.laps(self) -> Int { @all.values().sum(wave => wave.laps()) }

// Notes that the person in this seat has just stood up.
pub fn Waves.record(edit self, seat: Seat, trail: Trail, now: Int) {
  fresh = Wave { distance: 0, front: seat.column, moved_at: now, spent_at: trail.origin.spent_at() }
  edit wave = @all.get_or_insert(trail.wave(), fresh)
  if trail.distance() > wave.distance {
    wave.distance = trail.distance()
    wave.front = seat.column
    wave.moved_at = now
  }
}

pub fn Waves.time_left(self, id: WaveId, now: Int) -> Int {
  // A wave isn't on record until someone has stood in it.
  spent_at = @all.get(id)?.spent_at else id.origin.spent_at()
  max(spent_at - now, 0)
}

// Nobody joins a wave that's out of energy, or one that has long gone by. Without the second rule,
// people who came back from a snack just behind a wave could turn it round on itself.
pub fn Waves.can_join(self, trail: Trail, now: Int) -> Bool {
  furthest = @all.get(trail.wave())?.distance else 0
  @time_left(trail.wave(), now) > 0 and trail.distance() >= furthest - section_width
}

pub fn Waves.last_until(edit self, id: WaveId, spent_at: Int) {
  if edit @all.get(id) is some(wave) { wave.spent_at = spent_at }
}

pub fn Waves.running(self, now: Int) -> List<(WaveId, Wave)> {
  var running = List<(WaveId, Wave)>()
  for id, wave in @all {
    if wave.is_running(now) { running.push((id, wave)) }
  }

  running
}
