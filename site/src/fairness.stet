// What has to be true whenever someone stands up. The crowd's code is proved against this.
import ./chain { Link }
import ./crowd { Crowd }
import ./scoring { has_met_by }
import ./seats { Seat, can_see }
import ./stadium { standing_time }
import ./trail { Trail }

// `crowd` is as it was on the tick before this person got up.
pub spec fn is_fair(rise: Trail, crowd: Crowd, is_pressed: Bool) -> Bool {
  rise.rose_at == crowd.now + 1
    and is_ready(rise.seat, crowd)
    and not has_met_by(crowd.waves, rise.wave(), crowd.now - standing_time)
    and (is_called(rise.seat, crowd, is_pressed) or has_enough_neighbors(rise.seat, crowd))
    and if rise.links.size == 1 {
      is_called(rise.seat, crowd, is_pressed)
    } else {
      is_linked(rise, crowd)
    }
}

// They're in their seat, and have been sitting for at least as long as they need.
pub spec fn is_ready(seat: Seat, crowd: Crowd) -> Bool {
  sat_down_at = crowd.trail_of(seat).rose_at + standing_time
  crowd.stadium.is_occupied(seat, crowd.now)
    and crowd.now >= sat_down_at + crowd.stadium.rest_for(seat)
}

// Only the button and the match can start a new chain.
spec fn is_called(seat: Seat, crowd: Crowd, is_pressed: Bool) -> Bool {
  (is_pressed and seat.is_fan())
    or any cheer in crowd.stadium.cheers { cheer.tick == crowd.now and cheer.span.has(seat.column) }
}

pub spec fn has_enough_neighbors(seat: Seat, crowd: Crowd) -> Bool {
  seat.neighbors().count(other => is_up(other, crowd)) >= 3
}

pub spec fn is_up(seat: Seat, crowd: Crowd) -> Bool {
  crowd.now < crowd.trail_of(seat).rose_at + standing_time
}

// Their chain is the chain of a neighbor who really is standing, with one more link. It keeps its
// origin, so it can't be put on record again as a new wave.
pub spec fn is_linked(rise: Trail, crowd: Crowd) -> Bool {
  if rise.links.size < 2 { return false }
  leader = rise.links[rise.links.size - 2].seat
  link = Link { seat: rise.seat, tick: rise.rose_at, travel: rise.travel }
  can_see(rise.seat, leader)
    and is_up(leader, crowd)
    and rise.origin == crowd.trail_of(leader).origin
    and rise.links == crowd.trail_of(leader).links + [link]
}
