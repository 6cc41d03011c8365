// What the score is, and how the record of the waves may change. This is only used in proofs.
import ./seats { column_count, first_fan_column, last_fan_column, offset }
import ./stadium { standing_time }
import ./trail { Trail, WaveId }
import ./waves { Waves }

// Each wave counts once, for the whole laps of the one chain that has carried it furthest.
pub spec fn laps_run(waves: Waves) -> Int {
  waves.all.values().sum(wave => wave.lead.travel.abs() / column_count)
}

pub spec fn furthest(waves: Waves, id: WaveId) -> Int {
  if waves.all.get(id) is some(wave) { wave.lead.travel.abs() } else { 0 }
}

// The fronts of two waves are facing opposite ways. They're at most four columns apart, or in the
// two columns on each side of the tunnel. A stir that hasn't yet gone eight columns isn't a wave.
pub spec fn are_face_to_face(a: Trail, b: Trail, has_tunnel: Bool) -> Bool {
  ((a.travel >= 8 and b.travel <= -8) or (a.travel <= -8 and b.travel >= 8))
    and (offset(a.seat.column, b.seat.column).abs() <= 4
      or (has_tunnel and has_come_to_tunnel(a) and has_come_to_tunnel(b)))
}

spec fn has_come_to_tunnel(front: Trail) -> Bool {
  column = front.seat.column
  1 <= (if front.travel < 0 { column - last_fan_column } else { first_fan_column - column }) <= 2
}

// Both fronts are on their feet, too.
pub spec fn are_head_on(a: Trail, b: Trail, now: Int, has_tunnel: Bool) -> Bool {
  are_face_to_face(a, b, has_tunnel)
    and now < a.rose_at + standing_time
    and now < b.rose_at + standing_time
}

pub spec fn has_dial(waves: Waves, id: WaveId, now: Int) -> Bool {
  waves.all.get(id) is some(wave) and wave.is_running(now)
}

pub spec fn has_met(waves: Waves, id: WaveId) -> Bool { waves.all.get(id)?.met_at is not none }

pub spec fn has_met_by(waves: Waves, id: WaveId, tick: Int) -> Bool {
  waves.all.get(id)?.met_at is some(met_at) and met_at <= tick
}

pub spec fn are_meetings_noted(waves: Waves, now: Int, has_tunnel: Bool) -> Bool {
  every id, wave in waves.all {
    every _, other in waves.all {
      if are_head_on(wave.lead, other.lead, now, has_tunnel) { has_met_by(waves, id, now) }
    }
  }
}

// A meeting is only noted for a wave that's face to face with another, which isn't over yet.
pub spec fn are_meetings_real(before: Waves, after: Waves, now: Int, has_tunnel: Bool) -> Bool {
  every id, wave in after.all {
    wave.met_at == before.all.get(id)?.met_at or any _, other in after.all {
      are_face_to_face(wave.lead, other.lead, has_tunnel)
        and now < other.last_joined_at + standing_time
    }
  }
}

pub spec fn runs_out_at(waves: Waves, id: WaveId) -> Int {
  if waves.all.get(id) is some(wave) { wave.spent_at } else { id.origin.tick + id.origin.lasts }
}

pub spec fn keeps_energy(before: Waves, after: Waves) -> Bool {
  every id: WaveId { runs_out_at(after, id) == runs_out_at(before, id) }
}

// For how many ticks after `now` a wave's energy would last.
pub spec fn energy_left(waves: Waves, id: WaveId, now: Int) -> Int {
  max(runs_out_at(waves, id) - now, 0)
}

// No wave is forgotten or set back, which would take its laps away or let it earn them again. Nor
// is a meeting forgotten, which would bring a wave back to life.
pub spec fn keeps_progress(before: Waves, after: Waves) -> Bool {
  laps_run(after) >= laps_run(before)
    and every id: WaveId { furthest(after, id) >= furthest(before, id) }
    and every id, wave in before.all {
      if wave.met_at is some(tick) { has_met_by(after, id, tick) }
    }
}
