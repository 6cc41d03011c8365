// A referee who sees only who's on their feet, and knows nothing about trails, watches wild play.
import random
import ./cups { Tie }
import ./helpers { presses_wildly }
import ./seats { column_count, seat_count }
import ./venues { Venue }

// A press and a goal on the same tick start different waves.
data Start { tick: Int = 0, is_by_the_twelve: Bool = false }

// A chain of people who each got up beside the one before, and how far it has come one way.
data Chain { start: Start = Start {}, columns: Int = 0 }

// For one seat: when its occupant got up, and the chain to them that has come furthest each way.
data Sighting { rose_at: Int = -1000, chains: [Chain; 2] = [Chain {}, Chain {}] }

// A lap is known by how its chain began, which way it went, and how many times it has been round.
data Lap { start: Start, way: Int, number: Int }

fn sight(seat: Seat, seen: [Sighting], now: Int) -> Sighting {
  fresh = Chain { start: Start { tick: now, is_by_the_twelve: seat.is_fan() } }
  var sighting = Sighting { rose_at: now + 1, chains: [fresh, fresh] }
  for other in seat.neighbors() {
    earlier = seen[other.index()]
    if now - earlier.rose_at >= 12 { continue }
    step = (seat.column - other.column + 324) % 216 - 108
    for way, chain in earlier.chains {
      columns = chain.columns + if way == 0 { step } else { -step }
      if columns > sighting.chains[way].columns {
        sighting.chains[way] = Chain { ..chain, columns }
      }
    }
  }

  sighting
}

fn laps_in(sighting: Sighting) -> List<Lap> {
  var laps = List<Lap>()
  for way, chain in sighting.chains {
    number = chain.columns / column_count
    if number > 0 { laps.push(Lap { start: chain.start, way, number }) }
  }

  laps
}

fn expect_fair(seat: Seat, seen: [Sighting], crowd: Crowd, now: Int, is_pressed: Bool) {
  rest = if seat.is_fan() { 30 } else if crowd.stadium.is_old_timer(seat) { 92 } else { 24 }
  expect now - seen[seat.index()].rose_at >= 12 + rest
  expect is_pressed or not seat.is_fan()
  expect seat.is_fan()
    or crowd.stadium.cheers.any(cheer => cheer.tick == now and cheer.span.has(seat.column))
    or seat.neighbors().count(other => now - seen[other.index()].rose_at < 12) >= 3
}

test "the referee sees a reason for every rise, and a circuit of its own for every lap" {
  set_time_limit(120s)
  venue = each(Venue.all)

  // Cup 1 has the usual matches. A drawn one is watched to the end of extra time.
  (cup, seed, end) = each((1, 1, 2400), (1, 2, 2400), (37, 1, 4200))
  var crowd = Crowd(Tie { cup, venue }.stadium()), rng = random.new(seed)
  var seen = List.filled(seat_count, Sighting {}), was_up = List.filled(seat_count, false)
  var laps_seen = Set<Lap>()
  everyone = seats.all_seats()
  for now in 0..end {
    is_pressed = presses_wildly(crowd, edit rng, 200)
    laps = crowd.waves.laps()
    crowd.step(is_pressed)

    risen = everyone.filter(seat => crowd.is_standing(seat) and not was_up[seat.index()])
    for seat in risen { expect_fair(seat, seen, crowd, now, is_pressed) }
    sightings = risen.map(seat => sight(seat, seen, now))
    for lap in sightings.flat_map(laps_in) { _ = laps_seen.add(lap) }
    expect laps <= crowd.waves.laps() <= laps_seen.size
    expect crowd.waves.laps() == laps or sightings.any(found => not laps_in(found).is_empty())

    for index, seat in risen { seen[seat.index()] = sightings[index] }
    was_up = everyone.map(seat => crowd.is_standing(seat))
  }

  expect crowd.waves.laps() > 0
}
