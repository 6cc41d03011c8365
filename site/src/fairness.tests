// A referee who sees only who's on their feet, and knows nothing about trails, watches wild play.
import random
import ./autopilot
import ./seats { column_count, seat_count }
import ./venues { Venue }

// For one seat: when its occupant got up, and the furthest that any chain to them has come each
// way.
data Sighting { rose_at: Int = -1000, clockwise: Int = 0, anticlockwise: Int = 0 }

fn sight(seat: Seat, seen: [Sighting], now: Int) -> Sighting {
  var sighting = Sighting { rose_at: now + 1 }
  for other in seat.neighbors() {
    earlier = seen[other.index()]
    if now - earlier.rose_at >= 12 { continue }
    step = (seat.column - other.column + 324) % 216 - 108
    sighting.clockwise = max(sighting.clockwise, earlier.clockwise + step)
    sighting.anticlockwise = max(sighting.anticlockwise, earlier.anticlockwise - step)
  }

  sighting
}

fn expect_fair(seat: Seat, seen: [Sighting], crowd: Crowd, now: Int, is_pressed: Bool) {
  rest = if seat.is_fan() { 30 } else if crowd.stadium.is_old_timer(seat) { 92 } else { 24 }
  expect now - seen[seat.index()].rose_at >= 12 + rest
  expect (is_pressed and seat.is_fan())
    or crowd.stadium.cheers.any(cheer => cheer.tick == now and cheer.span.has(seat.column))
    or seat.neighbors().count(other => now - seen[other.index()].rose_at < 12) >= 3
}

test "the referee sees a reason for every rise, and a whole circuit for every lap" {
  set_time_limit(120s)
  venue = each(Venue.puddle_lane, :harbor_park, :tunnel_road, :the_cauldron, :glacier_bowl)
  var crowd = Crowd(venue.stadium()), rng = random.new(each(1, 2))
  var seen = List.filled(seat_count, Sighting {}), was_up = List.filled(seat_count, false)
  everyone = seats.all_seats()
  for now in 0..2400 {
    is_pressed = rng.below(200) == 0 or autopilot.should_press(crowd, 3)
    laps = crowd.waves.laps()
    crowd.step(is_pressed)

    risen = everyone.filter(seat => crowd.is_standing(seat) and not was_up[seat.index()])
    for seat in risen { expect_fair(seat, seen, crowd, now, is_pressed) }
    sightings = risen.map(seat => sight(seat, seen, now))
    expect crowd.waves.laps() == laps
      or sightings.any(found => max(found.clockwise, found.anticlockwise) >= column_count)

    for index, seat in risen { seen[seat.index()] = sightings[index] }
    was_up = everyone.map(seat => crowd.is_standing(seat))
  }

  expect crowd.waves.laps() > 0
}
