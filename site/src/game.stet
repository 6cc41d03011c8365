// One match, from kickoff to the final whistle.
import ./advice { Advice }
import ./crowd { Crowd }
import ./cups { Cup, Tie }
import ./fairness { fans_rose, is_fair_tick }
import ./news
import ./scoring { has_dial, has_met, laps_run }
import ./seats { captain }
import ./stadium { Team, ticks_per_second }
import ./targets
import ./trail { WaveId }
import ./venues { Venue, match_minutes }

pub const full_time = match_minutes * ticks_per_second
pub const end_of_extra_time = 105 * ticks_per_second

// A tie can go to extra time if the player is no more than this many laps short.
const most_laps_short = 2

// A press that's no more than this early is kept until the fans can stand.
const keeping_time = 6

// A press that comes within this long of the last is hammering.
const hammering_time = ticks_per_second / 2

// Pressing the button at tired fans flusters them for this long.
const fluster_time = 14

// Doing it again flusters them for just over half a second, so that hammering gets nowhere.
const long_fluster_time = 21

pub type Game {
  pub readonly venue: Venue,
  // It's none in a single match.
  pub readonly cup: Cup?,
  pub readonly crowd: Crowd,
  pub readonly has_kept_press: Bool = false,
  flustered_until: Int = 0,
  was_last_press_early: Bool = false,
  // A press before this tick carries on a bout of hammering that has already earned its one stand.
  hammering_until: Int = 0,
}
  claim 0 <= @crowd.now <= end_of_extra_time and @flustered_until >= 0
  claim @crowd.now <= full_time or @cup is not none
  claim every method { laps_run(@crowd.waves) >= laps_run(old @crowd.waves) }

pub fn Game.new(venue: Venue, cup: Cup? = none) -> Game {
  claim result.venue == venue and result.crowd.now == 0 and laps_run(result.crowd.waves) == 0
  claim result.crowd.idle_stands == 0 and result.cup == cup and not result.has_kept_press

  plan = if cup is some(number) { Tie { cup: number, venue }.stadium() } else { venue.stadium() }
  Game { venue, cup, crowd: Crowd(plan) }
}

pub fn Game.tie(self) -> Tie? { Tie { cup: try @cup, venue: @venue } }

pub fn Game.target(self) -> Int? { targets.of(try @tie()) }

pub fn Game.is_over(self) -> Bool {
  claim result == has_had_final_whistle(self)

  if @crowd.now < full_time { return false }
  target = @target() else return true
  if @laps() >= target or @crowd.now >= end_of_extra_time { return true }

  // Once extra time has begun, it goes on even if every wave dies.
  @crowd.now == full_time
    and (@laps() < target - most_laps_short or @crowd.waves.running(@crowd.now).is_empty())
}

pub spec fn has_had_final_whistle(game: Game) -> Bool {
  (now, waves) = (game.crowd.now, game.crowd.waves)
  short_by = (game.target() else 0) - laps_run(waves)
  if now < 90 * ticks_per_second { return false }
  if now > 90 * ticks_per_second { return short_by <= 0 or now == 105 * ticks_per_second }
  game.cup is none or not (1 <= short_by <= 2 and any id: WaveId { has_dial(waves, id, now) })
}

pub fn Game.has_gone_to_extra_time(self) -> Bool {
  @crowd.now > full_time or (@crowd.now == full_time and not @is_over())
}

pub fn Game.laps(self) -> Int {
  claim result == laps_run(@crowd.waves)

  @crowd.waves.laps()
}

pub fn Game.minute(self) -> Int { @crowd.now / ticks_per_second }

pub fn Game.goals(self, team: Team) -> Int {
  @crowd.stadium.cheers.count(cheer => cheer.cause == :goal(team) and cheer.tick < @crowd.now)
}

// How long it will be until the fans answer the button. It's 0 once they will.
pub fn Game.wait_for_fans(self) -> Int {
  max(max(@crowd.rest_left(captain), @flustered_until - @crowd.now), 0)
}

pub fn Game.advice(self) -> Advice {
  claim (result is :resting) == (@wait_for_fans() > 0)

  // The button never invites a feed for a wave that has met another.
  claim if result is :feed(feed) { not has_met(@crowd.waves, feed.wave) }

  if @wait_for_fans() > 0 { :resting } else { advice.advise(@crowd) }
}

// What the fans make of the button on one tick.
pub type Response = sit | stand | keep_press | get_flustered

pub fn Game.response(self, is_pressed: Bool) -> Response {
  if not is_pressed and not @has_kept_press { return :sit }
  wait = @wait_for_fans()
  if wait == 0 { return :stand }
  if @has_kept_press or (wait <= keeping_time and not @is_hammering()) { return :keep_press }
  :get_flustered
}

fn Game.is_hammering(self) -> Bool { @crowd.now < @hammering_until }

// Nothing changes after the final whistle. Until then the crowd keeps its rules, and the twelve get
// up just when there's a press, new or kept, and their wait is over.
pub spec fn is_played_fairly(before: Game, after: Game, is_pressed: Bool) -> Bool {
  if has_had_final_whistle(before) { return identical(after, before) }
  has_press = is_pressed or before.has_kept_press
  after.venue == before.venue
    and after.cup == before.cup
    and is_fair_tick(before.crowd, after.crowd, has_press)
    and fans_rose(after.crowd, has_press and before.wait_for_fans() == 0)
}

pub fn Game.step(edit self, is_pressed: Bool) {
  claim is_played_fairly(old self, self, is_pressed)

  if @is_over() { return }
  response = @response(is_pressed)
  is_early = response == :get_flustered
  if is_early {
    @flustered_until = @crowd.now
      + if @was_last_press_early { long_fluster_time } else { fluster_time }
  }

  if is_pressed {
    @was_last_press_early = is_early
    if not is_early or @is_hammering() { @hammering_until = @crowd.now + hammering_time + 1 }
  }

  @has_kept_press = response == :keep_press
  @crowd.step(response == :stand)
}

// The ticks from one press to the next, at two presses a second or more.
pub type HammeringGap = Int where 1 <= it <= ticks_per_second / 2

// The page doesn't call this. It's here for its claim: whenever hammering starts, and however long
// it goes on, it brings the twelve up once at most. It takes the same step that the page does.
pub fn count_hammered_rises(take game: Game, gaps: [HammeringGap]) -> Int {
  claim result <= 1

  var rises = 0
  for gap in gaps {
    invariant rises == 0 or (rises == 1 and game.outwaits_hammering(0))

    for idle in 0..gap {
      invariant rises == 0
        or (rises == 1 and game.outwaits_hammering(if idle == gap { 0 } else { idle }))

      if game.is_over() { return rises }
      _ = news.step(edit game, idle == gap - 1)
      if game.crowd.time_since_rising(captain) == 0 { rises += 1 }
    }
  }

  rises
}

// It's `idle` ticks since the last press. Either the fans' rest will outlast the next two, or the
// next will be a second early one.
spec fn Game.outwaits_hammering(self, idle: Int) -> Bool {
  @crowd.rest_left(captain) + idle > ticks_per_second
    or (@was_last_press_early and @wait_for_fans() + idle >= ticks_per_second / 2)
}
