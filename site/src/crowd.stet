// The crowd, and the rule for when each person in it stands.
import ./boredom
import ./energy_spec { keeps_energy }
import ./fairness {
  fans_acted_as_one, gaps_before, has_enough_neighbors, have_fans_just_stood, is_fair, is_fair_tick,
  is_linked, is_ready, is_up,
}
import ./feeding { Feed }
import ./meeting_spec { are_meetings_noted, has_met_by }
import ./scoring { furthest, keeps_progress }
import ./seats { Column, Seat, can_see, captain, column_count, reach, row_count, seat_count }
import ./stadium { Span, Stadium, Tick, standing_time }
import ./trail { Origin, Trail, WaveId }
import ./waves { Waves }

// Nobody follows fewer standing neighbors than this.
const enough_neighbors = 3

// People who stood less than this long ago are slow to get up again, even once they've rested. So a
// wave that follows another too closely drops back, and waves space themselves out.
const winded_time = 114

const long_ago = Origin { tick: -1000, lasts: 0 }

pub type Crowd {
  pub readonly stadium: Stadium,
  pub readonly now: Tick,
  pub readonly waves: Waves,
  // How many idle stands the fans had made in a row, as of their last stand.
  pub readonly idle_stands: Int,
  // For each seat, the trail from when its occupant last stood up.
  trails: List<Trail>,
}
  claim @trails.size == seat_count
  claim every index, trail in @trails {
    trail.seat.index() == index and long_ago.tick < trail.rose_at <= @now
  }
  // However far someone has carried a wave, it's on record, so no lap goes unpaid.
  claim every trail in @trails { trail.travel.abs() <= furthest(@waves, trail.wave()) }
  claim every _, wave in @waves.all { wave.lead.rose_at <= @now }
  claim are_meetings_noted(@waves, @now, @stadium.has_tunnel)
  claim every trail in @trails {
    if trail.seat.is_fan() { trail.rose_at == @trails[captain.index()].rose_at }
  }
  claim every method { keeps_progress(old @waves, @waves) }

pub fn Crowd.new(take stadium: Stadium) -> Crowd {
  claim result.now == 0 and result.waves.all.is_empty() and result.idle_stands == 0
  claim every seat: Seat { not is_up(seat, result) }

  trails = seats.all_seats().map(seat => Trail.start(long_ago, seat))
  Crowd { stadium, now: 0, waves: Waves(), idle_stands: 0, trails }
}

pub fn Crowd.trail_of(self, seat: Seat) -> read Trail { @trails[seat.index()] }

pub fn Crowd.time_since_rising(self, seat: Seat) -> Int { @now - @trail_of(seat).rose_at }

pub fn Crowd.is_standing(self, seat: Seat) -> Bool {
  claim result == is_up(seat, self)

  @time_since_rising(seat) < standing_time
}

// Whether the twelve got up on the tick that has just been played.
pub fn Crowd.have_fans_just_stood(self) -> Bool {
  claim result == have_fans_just_stood(self)

  @time_since_rising(captain) == 0
}

pub fn Crowd.was_last_stand_idle(self) -> Bool { @idle_stands > 0 }

// How long it will be until this person can stand again. It's 0 or less once they can.
pub fn Crowd.rest_left(self, seat: Seat) -> Int {
  standing_time + @stadium.rest_for(seat) - @time_since_rising(seat)
}

pub fn Crowd.is_rested(self, seat: Seat) -> Bool { @rest_left(seat) <= 0 }

pub fn Crowd.is_winded(self, seat: Seat) -> Bool { @time_since_rising(seat) < winded_time }

pub fn Crowd.standing_neighbors(self, seat: Seat) -> List<Seat> {
  claim result.size == seat.neighbors().count(other => is_up(other, self))

  seat.neighbors().filter(other => @is_standing(other))
}

// How much of a full load of energy a wave has, as a percentage.
pub fn Crowd.energy(self, wave: WaveId) -> Int {
  (@waves.time_left(wave, @now) * 100).ceil_div(@stadium.stamina)
}

// Moves on by one tick. Everyone decides by what they see now, and then they all rise together.
pub fn Crowd.step(edit self, is_pressed: Bool) {
  claim is_fair_tick(old self, self, is_pressed)
  claim fans_acted_as_one(self, is_pressed and is_ready(captain, old self))

  rises = @find_rises(is_pressed)
  feed = if is_pressed { feeding.feed_on_offer(self) } else { none }
  is_idle_stand = is_pressed and @is_rested(captain) and feed is none
  if feed is not none { @idle_stands = 0 }
  if is_idle_stand {
    is_boring = not boredom.can_afford(self, 1)
    @idle_stands = boredom.row_so_far(self) + 1
    if is_boring { @waves.drain(boredom.cost(@stadium), @now) }
  }

  spec drained = @waves
  @now += 1
  for at, trail in rises {
    invariant @trails.size == seat_count and keeps_progress(old @waves, @waves)
    invariant keeps_energy(drained, @waves)
    invariant every index, held in @trails {
      held.seat.index() == index
        and (identical(held, old @trails[index]) or is_fair(held, old self, is_pressed))
    }

    invariant every done in rises[..at] { @trails[done.seat.index()].rose_at == @now }
    invariant every id, wave in @waves.all {
      identical(some(wave.lead), (old @waves).all.get(id)?.lead)
        or (is_fair(wave.lead, old self, is_pressed)
          and @trails[wave.lead.seat.index()].rose_at == @now)
    }

    invariant every id, wave in @waves.all { wave.met_at == (old @waves).all.get(id)?.met_at }

    @trails[trail.seat.index()] = trail
    @waves.record(trail)
  }

  spec fans_rose_at = if is_pressed and is_ready(captain, old self) {
    @now
  } else {
    old @trail_of(captain).rose_at
  }

  prove every seat: Seat {
    if seat.is_fan() { @trails[seat.index()].rose_at == fans_rose_at }
  }

  if feed is some(given) { give(edit @waves, given, @stadium.stamina, @now) }
  @waves.note_meetings(@now, @stadium.has_tunnel)
}

// A feed tops a wave up to a full load at most, but takes nothing from one that began with more.
fn give(edit waves: Waves, feed: Feed, stamina: Int, now: Tick) {
  left = waves.time_left(feed.wave, now)
  boosted = left + stamina * feed.timing.boost / 100
  waves.last_until(feed.wave, now + max(min(boosted, stamina), left))
}

fn Crowd.find_rises(self, is_pressed: Bool) -> List<Trail> {
  claim every rise in result { is_fair(rise, self, is_pressed) }
  claim if is_pressed { @has_ready_fans(result, seat_count) }

  has_standers = List.filled_by(column_count, column => @has_standers(column))
  is_prompted = is_pressed or @stadium.cheer_at(@now) is not none
  var rises = List<Trail>()
  for column in 0..column_count {
    invariant if is_pressed { @has_ready_fans(rises, column * row_count) }

    // Most of the crowd is nowhere near a wave, so it saves time to skip them.
    if not is_prompted and not is_within_reach(column, has_standers) { continue }

    for row in 0..row_count {
      invariant if is_pressed { @has_ready_fans(rises, column * row_count + row) }

      if @decide(Seat { column, row }, is_pressed) is some(trail) { rises.push(trail) }
    }
  }

  rises
}

// Every fan who's ready is among the rises, out of the first `seats_done` seats.
spec fn Crowd.has_ready_fans(self, rises: [Trail], seats_done: Int) -> Bool {
  every seat: Seat {
    if seat.index() < seats_done and seat.is_fan() and is_ready(seat, self) {
      rises.any(rise => rise.seat == seat)
    }
  }
}

fn is_within_reach(column: Column, is_marked: [Bool]) -> Bool {
  for other in column - reach..column + reach + 1 {
    if is_marked[seats.wrap(other)] { return true }
  }

  false
}

fn Crowd.has_standers(self, column: Column) -> Bool {
  for row in 0..row_count {
    if @is_standing(Seat { column, row }) { return true }
  }

  false
}

// Returns the trail that this person stands up with, or none if they don't stand up.
fn Crowd.decide(self, seat: Seat, is_pressed: Bool) -> Trail? {
  claim if result is some(rise) { rise.seat == seat and is_fair(rise, self, is_pressed) }

  // The button never fails a fan who's ready.
  claim if is_pressed and seat.is_fan() and is_ready(seat, self) { result is not none }

  if not @can_rise(seat) { return none }

  // The fans keep their eyes on the player, whatever anyone else is doing.
  if seat.is_fan() {
    return if is_pressed { @lead(seat) } else { none }
  }

  if @join_neighbors(seat) is some(trail) { trail } else { @join_cheer(seat) }
}

// The fans join a wave if there's one beside them, and otherwise they start their own.
fn Crowd.lead(self, seat: Seat) -> Trail {
  fresh = Trail.start(Origin { tick: @now, lasts: @stadium.stamina }, seat)
  @follow(seat, @standing_neighbors(seat)) else fresh
}

fn Crowd.join_neighbors(self, seat: Seat) -> Trail? {
  claim if result is some(rise) {
    rise.seat == seat and rise.rose_at == @now + 1 and is_linked(rise, self)
  }

  claim if result is some(rise) { not has_met_by(@waves, rise.wave(), @now - standing_time) }

  claim if result is not none { has_enough_neighbors(seat, self) }

  standing = @standing_neighbors(seat)
  if standing.size < enough_neighbors { return none }
  trail = try @follow(seat, standing)
  if @pull_of(standing) >= @hesitation(seat, @energy(trail.wave())) { trail } else { none }
}

fn Crowd.join_cheer(self, seat: Seat) -> Trail? {
  cheer = try @stadium.cheer_at(@now)
  if not cheer.span.has(seat.column) { return none }
  block = @block_of(seat.column, cheer.span)
  Trail.start(Origin { tick: @now, lasts: cheer.lasts, block }, seat)
}

// Which block of a cheer this column is in. The number goes up at each column where nobody can
// stand.
fn Crowd.block_of(self, column: Column, span: Span) -> Int {
  claim result == gaps_before(column, span, self)

  var gaps = 0
  for step in 0..seats.wrap(column - span.first) {
    if not @can_anyone_rise(seats.wrap(span.first + step)) { gaps += 1 }
  }

  gaps
}

fn Crowd.can_anyone_rise(self, column: Column) -> Bool {
  for row in 0..row_count {
    if @can_rise(Seat { column, row }) { return true }
  }

  false
}

fn Crowd.can_rise(self, seat: Seat) -> Bool {
  @is_rested(seat) and @stadium.is_occupied(seat, @now)
}

// People join whichever wave has come furthest, so that a passing ripple can't steal its lap.
pub fn Crowd.follow(self, seat: Seat, standing: [Seat]) -> Trail? {
  proved require every other in standing { can_see(seat, other) and @is_standing(other) }
  claim if result is some(rise) {
    rise.seat == seat and rise.rose_at == @now + 1 and is_linked(rise, self)
  }

  claim if result is some(rise) { not has_met_by(@waves, rise.wave(), @now - standing_time) }

  leader = try standing.max_by(other => @trail_of(other).distance())
  trail = @trail_of(leader).handed_on(seat, @now + 1)

  // People who come back from a snack can keep a wave's tail going until those around them have
  // rested. If those joined in again, it would swirl on the spot and throw off copies of itself.
  if trail.is_same_pass(@trail_of(seat)) { return none }
  if @waves.can_join(trail, @now) { trail } else { none }
}

// The more neighbors are up, and the longer they've been up, the harder it is to stay seated.
fn Crowd.pull_of(self, standing: [Seat]) -> Int {
  standing.sum(other => @time_since_rising(other) + 1)
}

// How much pull it takes to get this person up. This is what sets the speed of a wave.
fn Crowd.hesitation(self, seat: Seat, energy: Int) -> Int {
  shyness = seat.quirk() * 8 / 100
  weariness = if @is_winded(seat) { 8 } else { 0 }
  apathy = (100 - energy) * 6 / 100
  10 + shyness + weariness + apathy
}
