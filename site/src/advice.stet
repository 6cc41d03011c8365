// Reads the crowd around the fans, to tell the player what the button would do right now.
import ./crowd { Crowd }
import ./feeding { Feed }
import ./seats { Seat, captain, first_fan_column, last_fan_column, reach, row_count }
import ./trail { Heading, Origin, WaveId }
import ./waves { shortest_run }

pub type Advice =
  | resting
  | feed(Feed)
  // The wave that has reached the fans has met another.
  | too_late
  // Standing now would send a ripple into a wave that's nearly here.
  | wave_coming
  | launch(Heading)
  | ripple
  | neighbors_tired

// A wave that's this many columns away, or fewer, is nearly here.
const warning_distance = 26

// A ripple takes this long to clear the fans' columns, so a side has to stay tired until then. It
// takes longer if the people in them are winded.
const time_to_clear = 22
const winded_time_to_clear = 28

// People who will have rested by this time still catch the fans on their feet.
const time_to_catch = 6

// A launch is offered from this long before a drum beat, which gives the player time to react.
const time_before_beat = 6

pub fn advise(crowd: Crowd) -> Advice {
  if not crowd.is_rested(captain) { return :resting }
  if feeding.feed_on_offer(crowd) is some(feed) { return :feed(feed) }
  if feeding.wave_to_join(crowd) is not none { return :too_late }

  // Waves that have met across the tunnel stand there for a moment after nobody can join them. They
  // mustn't be taken for waves that are coming.
  if crowd.waves.is_tunnel_blocked(crowd.now, crowd.stadium.has_tunnel) { return :too_late }
  if is_wave_coming(crowd) { return :wave_coming }
  if is_beat_near(crowd) and rehearse(crowd) is some(heading) { return :launch(heading) }

  match (readiness(crowd, :anticlockwise), readiness(crowd, :clockwise)) {
    (:tired, :rested) => :launch(:clockwise)
    (:rested, :tired) => :launch(:anticlockwise)
    (:rested | :stirring, :rested | :stirring) => :ripple
    else => :neighbors_tired
  }
}

fn is_wave_coming(crowd: Crowd) -> Bool {
  crowd.waves.running(crowd.now).any(((id, wave)) => {
    to_go = seats.offset(wave.front(), captain.column) * id.heading.sign
    0 <= to_go <= warning_distance
  })
}

fn is_beat_near(crowd: Crowd) -> Bool {
  crowd.stadium.next_beat(crowd.now) is some(tick) and tick - crowd.now <= time_before_beat
}

// Which way a press would launch, if it would. Before a beat, that can't be read from who's tired.
// A wave that has just gone by leaves gaps among the drummers, and a ripple only sometimes slips
// through them. So this tries the press on a copy of the crowd.
fn rehearse(crowd: Crowd) -> Heading? {
  var trial = copy crowd
  trial.step(true)
  origin = trial.trail_of(captain).origin
  while is_still_leaving(trial, origin) { trial.step(false) }

  [only] = Heading.all.filter(heading => {
    trial.waves.all.get(WaveId { origin, heading }) is some(wave)
      and wave.lead.distance() >= shortest_run
  }) else return none

  only
}

// Whether anyone is on their feet for this stand of the fans, and too near them to make it a wave.
fn is_still_leaving(crowd: Crowd, origin: Origin) -> Bool {
  for column in first_fan_column - shortest_run..=last_fan_column + shortest_run {
    for row in 0..row_count {
      seat = Seat { column: seats.wrap(column), row }
      trail = crowd.trail_of(seat)
      if crowd.is_standing(seat) and trail.origin == origin and trail.distance() < shortest_run {
        return true
      }
    }
  }

  false
}

// Those who are stirring are still tired, but not for long enough to stop a ripple.
pub type Readiness = rested | stirring | tired

pub fn readiness(crowd: Crowd, side: Heading) -> Readiness {
  waits = seats_beside_fans(side)
    .filter(seat => crowd.stadium.is_occupied(seat, crowd.now))
    .map(seat => crowd.rest_left(seat))
  needed = if is_anyone_winded_by_fans(crowd) { winded_time_to_clear } else { time_to_clear }
  if waits.all(wait => wait >= needed) { return :tired }
  if waits.all(wait => wait <= time_to_catch) { :rested } else { :stirring }
}

fn is_anyone_winded_by_fans(crowd: Crowd) -> Bool {
  for column in first_fan_column..=last_fan_column {
    for row in 0..row_count {
      seat = Seat { column, row }
      if not seat.is_fan() and crowd.is_winded(seat) { return true }
    }
  }

  false
}

// The strip of seats, from the front row to the back, that a wave has to cross to leave on this
// side.
fn seats_beside_fans(side: Heading) -> List<Seat> {
  first = if side == :clockwise { last_fan_column + 1 } else { first_fan_column - reach }
  List.filled_by(reach * row_count, i => Seat { column: first + i / row_count, row: i % row_count })
}
