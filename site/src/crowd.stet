// The crowd, and the rule for when each person in it stands.
import ./feeding { Feed }
import ./seats { Column, Seat, column_count, reach, row_count, seat_count }
import ./stadium { Stadium, standing_time }
import ./trail { Origin, Trail, WaveId }
import ./waves { Waves }

// Nobody follows fewer standing neighbors than this.
pub const enough_neighbors = 3

// People who stood less than this long ago are slow to get up again, even once they've rested. So a
// wave that follows another too closely drops back, and waves space themselves out.
const winded_time = 114

const long_ago = -1000

// When someone last stood up, and the trail that they took then.
data Spectator {
  rose_at: Int = long_ago,
  trail: Trail = Trail.start(Origin { tick: long_ago, lasts: 0 }),
}

data Rise { seat: Seat, trail: Trail }

pub type Crowd {
  pub readonly stadium: Stadium,
  pub readonly now: Int,
  pub readonly waves: Waves,
  spectators: List<Spectator>,
}

pub fn Crowd.new(take stadium: Stadium) -> Crowd {
  Crowd { stadium, now: 0, waves: Waves(), spectators: List.filled(seat_count, Spectator {}) }
}

pub fn Crowd.time_since_rising(self, seat: Seat) -> Int { @now - @spectators[seat.index()].rose_at }

pub fn Crowd.trail_of(self, seat: Seat) -> Trail { @spectators[seat.index()].trail }

pub fn Crowd.is_standing(self, seat: Seat) -> Bool { @time_since_rising(seat) < standing_time }

// How long it will be until this person can stand again. It's 0 or less once they can.
pub fn Crowd.rest_left(self, seat: Seat) -> Int {
  standing_time + @stadium.rest_for(seat) - @time_since_rising(seat)
}

pub fn Crowd.is_rested(self, seat: Seat) -> Bool { @rest_left(seat) <= 0 }

pub fn Crowd.standing_neighbors(self, seat: Seat) -> List<Seat> {
  seat.neighbors().filter(other => @is_standing(other))
}

// How much of a full load of energy a wave has, as a percentage.
pub fn Crowd.energy(self, wave: WaveId) -> Int {
  (@waves.time_left(wave, @now) * 100).ceil_div(@stadium.stamina)
}

// Moves on by one tick. Everyone decides by what they see now, and then they all rise together.
pub fn Crowd.step(edit self, is_pressed: Bool) {
  rises = @find_rises(is_pressed)
  feed = if is_pressed { feeding.feed_on_offer(self) } else { none }
  @now += 1
  for rise in rises {
    @spectators[rise.seat.index()] = Spectator { rose_at: @now, trail: rise.trail }
    @waves.record(rise.seat, rise.trail, @now)
  }

  if feed is some(given) { @give(given) }
}

fn Crowd.give(edit self, feed: Feed) {
  boosted = @waves.time_left(feed.wave, @now) + @stadium.stamina * feed.timing.boost / 100
  @waves.last_until(feed.wave, @now + min(boosted, @stadium.stamina))
}

fn Crowd.find_rises(self, is_pressed: Bool) -> List<Rise> {
  has_standers = List.filled_by(column_count, column => @has_standers(column))
  is_prompted = is_pressed or @stadium.cheer_at(@now) is not none
  var rises = List<Rise>()
  for column in 0..column_count {
    // Most of the crowd is nowhere near a wave, so it saves time to skip them.
    if not is_prompted and not is_within_reach(column, has_standers) { continue }

    for row in 0..row_count {
      seat = Seat { column, row }
      if @decide(seat, is_pressed) is some(trail) { rises.push(Rise { seat, trail }) }
    }
  }

  rises
}

fn is_within_reach(column: Column, is_marked: [Bool]) -> Bool {
  for other in column - reach..column + reach + 1 {
    if is_marked[seats.wrap(other)] { return true }
  }

  false
}

fn Crowd.has_standers(self, column: Column) -> Bool {
  for row in 0..row_count {
    if @is_standing(Seat { column, row }) { return true }
  }

  false
}

// Returns the trail that this person stands up with, or none if they don't stand up.
fn Crowd.decide(self, seat: Seat, is_pressed: Bool) -> Trail? {
  if not @is_rested(seat) or not @stadium.is_occupied(seat, @now) { return none }

  // The fans keep their eyes on the player, whatever anyone else is doing.
  if seat.is_fan() {
    return if is_pressed { @lead(seat) } else { none }
  }

  if @join_neighbors(seat) is some(trail) { trail } else { @join_cheer(seat) }
}

// The fans join a wave if there's one beside them, and otherwise they start their own.
fn Crowd.lead(self, seat: Seat) -> Trail {
  fresh = Trail.start(Origin { tick: @now, lasts: @stadium.stamina })
  @follow(seat, @standing_neighbors(seat)) else fresh
}

fn Crowd.join_neighbors(self, seat: Seat) -> Trail? {
  standing = @standing_neighbors(seat)
  if standing.size < enough_neighbors { return none }
  trail = try @follow(seat, standing)
  if @pull_of(standing) >= @hesitation(seat, @energy(trail.wave())) { trail } else { none }
}

fn Crowd.join_cheer(self, seat: Seat) -> Trail? {
  cheer = try @stadium.cheer_at(@now)
  if not cheer.span.has(seat.column) { return none }
  Trail.start(Origin { tick: @now, lasts: cheer.lasts })
}

// People join whichever wave has come furthest, so that a passing ripple can't steal its lap.
pub fn Crowd.follow(self, seat: Seat, standing: [Seat]) -> Trail? {
  leader = try standing.max_by(other => @trail_of(other).distance())
  trail = @trail_of(leader).handed_on(leader, seat)
  if @waves.can_join(trail, @now) { trail } else { none }
}

// The more neighbors are up, and the longer they've been up, the harder it is to stay seated.
fn Crowd.pull_of(self, standing: [Seat]) -> Int {
  standing.sum(other => @time_since_rising(other) + 1)
}

// How much pull it takes to get this person up. This is what sets the speed of a wave.
fn Crowd.hesitation(self, seat: Seat, energy: Int) -> Int {
  shyness = seat.quirk() * 8 / 100
  weariness = if @time_since_rising(seat) < winded_time { 8 } else { 0 }
  boredom = (100 - energy) * 6 / 100
  10 + shyness + weariness + boredom
}
