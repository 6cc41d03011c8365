// What one tick may do to the crowd, which is proved against this. The rules for standing up are
// here, and those for the score, meetings and energy come from files of their own.
import ./chain { Link }
import ./crowd { Crowd }
import ./energy_spec {
  counts_idle_stands, gains_nothing_once_met, has_right_energy, loses_only_to_boredom,
}
import ./meeting_spec { are_meetings_real, has_met_by }
import ./scoring { keeps_progress }
import ./seats { Column, Seat, can_see, captain, row_count }
import ./stadium { Span, standing_time }
import ./trail { Trail, WaveId }

// One tick of a match. Every layer from the crowd up to the page's own step is held to this.
pub spec fn is_fair_tick(before: Crowd, after: Crowd, is_pressed: Bool) -> Bool {
  after.now == before.now + 1
    and identical(after.stadium, before.stadium)
    and keeps_progress(before.waves, after.waves)
    and are_meetings_real(before.waves, after.waves, after.now, after.stadium.has_tunnel)
    and counts_idle_stands(before, after)
    and every id: WaveId { has_right_energy(id, before, after) }
    and every id: WaveId { loses_only_to_boredom(id, before, after) }
    and every id: WaveId { gains_nothing_once_met(id, before, after) }
    // Nobody stands unless they're rested and prompted.
    and every seat: Seat {
      identical(after.trail_of(seat), before.trail_of(seat))
        or is_fair(after.trail_of(seat), before, is_pressed)
    }
    // A wave only gets further when someone really stands.
    and every id, wave in after.waves.all {
      identical(some(wave.lead), before.waves.all.get(id)?.lead)
        or (is_fair(wave.lead, before, is_pressed)
          and after.trail_of(wave.lead.seat).rose_at == after.now)
    }
}

pub spec fn have_fans_just_stood(crowd: Crowd) -> Bool {
  crowd.trail_of(captain).rose_at == crowd.now
}

// All twelve have just got up if `did_rise`, and otherwise none of them has.
pub spec fn fans_acted_as_one(crowd: Crowd, did_rise: Bool) -> Bool {
  every seat: Seat {
    if seat.is_fan() { (crowd.trail_of(seat).rose_at == crowd.now) == did_rise }
  }
}

// `crowd` is as it was on the tick before this person got up.
pub spec fn is_fair(rise: Trail, crowd: Crowd, is_pressed: Bool) -> Bool {
  rise.rose_at == crowd.now + 1
    and is_ready(rise.seat, crowd)
    and not has_met_by(crowd.waves, rise.wave(), crowd.now - standing_time)
    and is_prompted(rise.seat, crowd, is_pressed)
    and if rise.links.size == 1 { is_called(rise, crowd) } else { is_linked(rise, crowd) }
}

// They're in their seat, and have been sitting for at least as long as they need.
pub spec fn is_ready(seat: Seat, crowd: Crowd) -> Bool {
  sat_down_at = crowd.trail_of(seat).rose_at + standing_time
  crowd.stadium.is_occupied(seat, crowd.now)
    and crowd.now >= sat_down_at + crowd.stadium.rest_for(seat)
}

// The twelve stand for the button, and for nothing else.
spec fn is_prompted(seat: Seat, crowd: Crowd, is_pressed: Bool) -> Bool {
  if seat.is_fan() { return is_pressed }
  has_enough_neighbors(seat, crowd)
    or any cheer in crowd.stadium.cheers { cheer.tick == crowd.now and cheer.span.has(seat.column) }
}

// Only the button and the match can start a new chain. Everyone in a block that one of them lifts
// has the same origin, so that they make one wave each way and not many.
spec fn is_called(rise: Trail, crowd: Crowd) -> Bool {
  if rise.seat.is_fan() {
    return rise.origin.lasts == crowd.stadium.stamina and rise.origin.block == 0
  }

  any cheer in crowd.stadium.cheers {
    cheer.tick == crowd.now
      and cheer.span.has(rise.seat.column)
      and rise.origin.lasts == cheer.lasts
      and rise.origin.block == gaps_before(rise.seat.column, cheer.span, crowd)
  }
}

// Two columns of a span are in the same block unless there's a gap between them, where nobody is
// ready to stand.
pub spec fn gaps_before(column: Column, span: Span, crowd: Crowd) -> Int {
  range_list(0, seats.wrap(column - span.first))
    .count(step => is_gap(seats.wrap(span.first + step), crowd))
}

spec fn is_gap(column: Column, crowd: Crowd) -> Bool {
  every row in 0..row_count { not is_ready(Seat { column, row }, crowd) }
}

pub spec fn has_enough_neighbors(seat: Seat, crowd: Crowd) -> Bool {
  seat.neighbors().count(other => is_up(other, crowd)) >= 3
}

pub spec fn is_up(seat: Seat, crowd: Crowd) -> Bool {
  crowd.now < crowd.trail_of(seat).rose_at + standing_time
}

// Their chain is the chain of a neighbor who really is standing, with one more link. It keeps its
// origin, so it can't be put on record again as a new wave.
pub spec fn is_linked(rise: Trail, crowd: Crowd) -> Bool {
  if rise.links.size < 2 { return false }
  leader = rise.links[rise.links.size - 2].seat
  link = Link { seat: rise.seat, tick: rise.rose_at, travel: rise.travel }
  can_see(rise.seat, leader)
    and is_up(leader, crowd)
    and rise.origin == crowd.trail_of(leader).origin
    and rise.links == crowd.trail_of(leader).links + [link]
}
