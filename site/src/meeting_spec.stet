// When two waves have met. The record of the waves is proved against this.
import ./seats { first_fan_column, last_fan_column, offset }
import ./stadium { standing_time }
import ./trail { Trail, WaveId }
import ./waves { Waves }

// The fronts of two waves are facing opposite ways. They're at most four columns apart, or in the
// two columns on each side of the tunnel. A stir that hasn't yet gone eight columns isn't a wave.
pub spec fn are_face_to_face(a: Trail, b: Trail, has_tunnel: Bool) -> Bool {
  ((a.travel >= 8 and b.travel <= -8) or (a.travel <= -8 and b.travel >= 8))
    and (offset(a.seat.column, b.seat.column).abs() <= 4
      or (has_tunnel and has_come_to_tunnel(a) and has_come_to_tunnel(b)))
}

spec fn has_come_to_tunnel(front: Trail) -> Bool {
  column = front.seat.column
  1 <= (if front.travel < 0 { column - last_fan_column } else { first_fan_column - column }) <= 2
}

// Both fronts are on their feet, too.
pub spec fn are_head_on(a: Trail, b: Trail, now: Int, has_tunnel: Bool) -> Bool {
  are_face_to_face(a, b, has_tunnel)
    and now < a.rose_at + standing_time
    and now < b.rose_at + standing_time
}

pub spec fn has_met(waves: Waves, id: WaveId) -> Bool { waves.all.get(id)?.met_at is not none }

pub spec fn has_met_by(waves: Waves, id: WaveId, tick: Int) -> Bool {
  waves.all.get(id)?.met_at is some(met_at) and met_at <= tick
}

pub spec fn are_meetings_noted(waves: Waves, now: Int, has_tunnel: Bool) -> Bool {
  every id, wave in waves.all {
    every _, other in waves.all {
      if are_head_on(wave.lead, other.lead, now, has_tunnel) { has_met_by(waves, id, now) }
    }
  }
}

// A meeting is only noted for a wave that's face to face with another, which isn't over yet.
pub spec fn are_meetings_real(before: Waves, after: Waves, now: Int, has_tunnel: Bool) -> Bool {
  every id, wave in after.all {
    wave.met_at == before.all.get(id)?.met_at or any _, other in after.all {
      are_face_to_face(wave.lead, other.lead, has_tunnel)
        and now < other.last_joined_at + standing_time
    }
  }
}
