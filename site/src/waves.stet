// The record of how far each wave has got, from which the score comes.
import ./energy_spec { has_dial, keeps_energy, runs_out_at }
import ./meeting_spec {
  are_face_to_face, are_head_on, are_meetings_noted, are_meetings_real, has_met_by,
}
import ./scoring { furthest, keeps_progress, laps_run }
import ./seats { Column, column_count, first_fan_column, last_fan_column, reach, section_width }
import ./stadium { standing_time }
import ./trail { Heading, Trail, WaveId }

// A stir that has gone fewer columns than this isn't shown as a wave.
pub const shortest_run = 8

// Two waves have met once their fronts are this many columns apart, or fewer.
const meeting_distance = 4

// Two stirs that die out together, no more than this many columns apart, have stopped each other.
const blocking_distance = 8

pub data Wave {
  // The trail of the chain that has carried it furthest.
  lead: Trail,
  last_joined_at: Int,
  // Nobody follows it after this tick, unless it's fed first.
  spent_at: Int,
  // When it first met a wave that was going the other way.
  met_at: Int? = none,
}

pub fn Wave.front(self) -> Column { @lead.seat.column }

// A wave that has stalled can still go on for as long as any of its people are on their feet.
pub fn Wave.is_running(self, now: Int) -> Bool {
  @lead.distance() >= shortest_run and now - @last_joined_at < standing_time
}

// The rule for when two waves meet. The tunnel holds them further apart, but neither could get past
// the other's tired people.
fn Wave.meets(self, other: Wave, now: Int, has_tunnel: Bool) -> Bool {
  claim result
    == (@is_running(now)
      and other.is_running(now)
      and are_face_to_face(@lead, other.lead, has_tunnel))

  @is_running(now)
    and other.is_running(now)
    and @lead.heading() != other.lead.heading()
    and (seats.offset(@front(), other.front()).abs() <= meeting_distance
      or (has_tunnel and @is_at_tunnel() and other.is_at_tunnel()))
}

// In a stadium that has a tunnel, whether its front is within reach of that, and has yet to cross.
fn Wave.is_at_tunnel(self) -> Bool {
  match @lead.heading() {
    :clockwise => first_fan_column - reach <= @front() < first_fan_column
    :anticlockwise => last_fan_column < @front() <= last_fan_column + reach
  }
}

fn Wave.has_met(self) -> Bool { @met_at is not none }

// Waves that meet almost always die out against each other's tired people. But those who are just
// back from a snack could carry one past the other, so both end when their fronts have sat down.
fn Wave.is_wiped_out(self, now: Int) -> Bool {
  @met_at is some(tick) and now >= tick + standing_time
}

pub type Waves { pub readonly all: Map<WaveId, Wave> }
  // So no chain is on record twice.
  claim every id, wave in @all { wave.lead.wave() == id }
  claim every _, wave in @all { wave.lead.rose_at <= wave.last_joined_at }
  claim every method { keeps_progress(old self, self) }

pub fn Waves.new() -> Waves { Waves { all: Map() } }

pub fn Waves.laps(self) -> Int {
  claim result == laps_run(self)

  // However many ripples there are, they don't add up to a lap.
  claim (result == 0) == every _, wave in @all { wave.lead.travel.abs() < column_count }

  @all.values().sum(wave => wave.lead.laps())
}

// Notes that someone has just stood up with this trail.
pub fn Waves.record(edit self, trail: Trail) {
  claim every id, wave in @all {
    identical(wave.lead, trail) or identical(some(wave.lead), (old @all).get(id)?.lead)
  }

  claim furthest(self, trail.wave()) >= trail.travel.abs()

  fresh = Wave { lead: trail, last_joined_at: trail.rose_at, spent_at: trail.origin.spent_at() }
  edit wave = @all.get_or_insert(trail.wave(), fresh)
  wave.last_joined_at = max(wave.last_joined_at, trail.rose_at)
  if trail.distance() > wave.lead.distance() { wave.lead = trail }
}

pub fn Waves.time_left(self, id: WaveId, now: Int) -> Int {
  // A wave isn't on record until someone has stood in it.
  spent_at = @all.get(id)?.spent_at else id.origin.spent_at()
  max(spent_at - now, 0)
}

pub fn Waves.note_meetings(edit self, now: Int, has_tunnel: Bool) {
  claim are_meetings_noted(self, now, has_tunnel)
    and are_meetings_real(old self, self, now, has_tunnel)
  claim keeps_energy(old self, self)
  claim every id: WaveId { identical(@all.get(id)?.lead, (old @all).get(id)?.lead) }

  running = @running(now)
  for at, (id, wave) in running {
    invariant keeps_progress(old self, self) and are_meetings_real(old self, self, now, has_tunnel)
    invariant keeps_energy(old self, self)
    invariant every other: WaveId {
      @all.get(other)?.last_joined_at == (old @all).get(other)?.last_joined_at
    }

    invariant every other: WaveId {
      identical(@all.get(other)?.lead, (old @all).get(other)?.lead)
    }

    invariant every (done_id, done) in running[..at] {
      every (_, other) in running {
        if are_head_on(done.lead, other.lead, now, has_tunnel) { has_met_by(self, done_id, now) }
      }
    }

    if running.any(((_, other)) => wave.meets(other, now, has_tunnel)) { @note_meeting(id, now) }
  }
}

fn Waves.note_meeting(edit self, id: WaveId, now: Int) {
  if edit @all.get(id) is some(wave) { wave.met_at = min(wave.met_at else now, now) }
}

pub fn Waves.has_met(self, id: WaveId) -> Bool { @all.get(id)?.has_met() else false }

// Whether a wave that has met another is still on its feet at the tunnel.
pub fn Waves.is_tunnel_blocked(self, now: Int, has_tunnel: Bool) -> Bool {
  has_tunnel and @running(now).any(((_, wave)) => wave.has_met() and wave.is_at_tunnel())
}

// Whether a wave that has just ended looks to have been wiped out. This is only for the news, and
// is looser than `Wave.meets`: a ripple that's too short to count as a wave meets nothing, but its
// tired people still stop one, as after a press that's too early. Nor would nearness do alone,
// since waves that meet in a snack break can slide well past each other before they end.
pub fn Waves.was_stopped_by_another(self, ended: Wave) -> Bool {
  ended.has_met() or @all.any((_, other) => {
    other.lead.heading() != ended.lead.heading()
      and seats.offset(ended.front(), other.front()).abs() <= blocking_distance
      and (ended.last_joined_at - other.last_joined_at).abs() <= standing_time
  })
}

// Nobody joins a wave that's wiped out, out of energy or long gone by. Without the last rule,
// people who came back from a snack just behind a wave could turn it round on itself.
pub fn Waves.can_join(self, trail: Trail, now: Int) -> Bool {
  if @all.get(trail.wave()) is some(wave) and wave.is_wiped_out(now) { return false }
  front = @all.get(trail.wave())?.lead.distance() else 0
  @time_left(trail.wave(), now) > 0 and trail.distance() >= front - section_width
}

pub fn Waves.last_until(edit self, id: WaveId, spent_at: Int) {
  claim every other: WaveId {
    identical(@all.get(other)?.lead, (old @all).get(other)?.lead)
      and @all.get(other)?.met_at == (old @all).get(other)?.met_at
  }

  claim every other: WaveId {
    runs_out_at(self, other)
      == if other == id and @all.has(id) { spent_at } else { runs_out_at(old self, other) }
  }

  if edit @all.get(id) is some(wave) { wave.spent_at = spent_at }
}

// Takes this many ticks of energy from every running wave, or all that it has left.
pub fn Waves.drain(edit self, ticks: Int, now: Int) {
  claim every id: WaveId {
    runs_out_at(self, id)
      == runs_out_at(old self, id) - if has_dial(old self, id, now) { ticks } else { 0 }
  }

  claim every id: WaveId {
    identical(@all.get(id)?.lead, (old @all).get(id)?.lead)
      and @all.get(id)?.met_at == (old @all).get(id)?.met_at
  }

  for _, edit wave in @all {
    if wave.is_running(now) { wave.spent_at -= ticks }
  }
}

pub fn Waves.running(self, now: Int) -> List<(WaveId, Wave)> {
  claim every id, wave in @all {
    if wave.is_running(now) { result.has((id, wave)) }
  }

  claim every (id, wave) in result { identical(@all.get(id), some(wave)) }

  var running = List<(WaveId, Wave)>()
  for id, wave in @all {
    if wave.is_running(now) { running.push((id, wave)) }
  }

  running
}

// How many more running waves go this way than the other. The rest will wipe each other out in
// pairs.
pub fn Waves.surplus(self, heading: Heading, now: Int) -> Int {
  claim result
    == @running(now).count(((id, _)) => id.heading == heading)
      - @running(now).count(((id, _)) => id.heading != heading)

  @running(now).sum(((id, _)) => id.heading.sign * heading.sign)
}
