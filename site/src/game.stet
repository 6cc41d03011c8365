// One match, from kickoff to the final whistle.
import ./advice { Advice }
import ./button { Button }
import ./crowd { Crowd }
import ./cups { Cup, Tie }
import ./fairness { fans_rose, is_fair_tick }
import ./news
import ./scoring { has_dial, has_met, laps_run }
import ./seats { captain }
import ./stadium { Team, ticks_per_second }
import ./targets
import ./trail { WaveId }
import ./venues { Venue, match_minutes }

pub const full_time = match_minutes * ticks_per_second
pub const end_of_extra_time = 105 * ticks_per_second

// A tie can go to extra time if the player is no more than this many laps short.
const most_laps_short = 2

pub type Game {
  pub readonly venue: Venue,
  // It's none in a single match.
  pub readonly cup: Cup?,
  pub readonly crowd: Crowd,
  pub readonly button: Button,
}
  claim 0 <= @crowd.now <= end_of_extra_time
  claim @crowd.now <= full_time or @cup is not none
  // No press is kept for more than six ticks, counting its own.
  claim if @button.has_kept_press { @wait_for_fans() <= 5 }
  claim every method { laps_run(@crowd.waves) >= laps_run(old @crowd.waves) }

pub fn Game.new(venue: Venue, cup: Cup? = none) -> Game {
  claim result.venue == venue and result.crowd.now == 0 and laps_run(result.crowd.waves) == 0
  claim result.crowd.idle_stands == 0 and result.cup == cup
  claim not result.button.has_kept_press and result.button.hammered_at is none

  plan = if cup is some(number) { Tie { cup: number, venue }.stadium() } else { venue.stadium() }
  Game { venue, cup, crowd: Crowd(plan), button: Button() }
}

pub fn Game.tie(self) -> Tie? { Tie { cup: try @cup, venue: @venue } }

pub fn Game.target(self) -> Int? { targets.of(try @tie()) }

pub fn Game.is_over(self) -> Bool {
  claim result == has_had_final_whistle(self)

  if @crowd.now < full_time { return false }
  target = @target() else return true
  if @laps() >= target or @crowd.now >= end_of_extra_time { return true }

  // Once extra time has begun, it goes on even if every wave dies.
  @crowd.now == full_time
    and (@laps() < target - most_laps_short or @crowd.waves.running(@crowd.now).is_empty())
}

pub spec fn has_had_final_whistle(game: Game) -> Bool {
  (now, waves) = (game.crowd.now, game.crowd.waves)
  short_by = (game.target() else 0) - laps_run(waves)
  if now < 90 * ticks_per_second { return false }
  if now > 90 * ticks_per_second { return short_by <= 0 or now == 105 * ticks_per_second }
  game.cup is none or not (1 <= short_by <= 2 and any id: WaveId { has_dial(waves, id, now) })
}

pub fn Game.has_gone_to_extra_time(self) -> Bool {
  @crowd.now > full_time or (@crowd.now == full_time and not @is_over())
}

pub fn Game.laps(self) -> Int {
  claim result == laps_run(@crowd.waves)

  @crowd.waves.laps()
}

pub fn Game.minute(self) -> Int { @crowd.now / ticks_per_second }

pub fn Game.goals(self, team: Team) -> Int {
  @crowd.stadium.cheers.count(cheer => cheer.cause == :goal(team) and cheer.tick < @crowd.now)
}

pub fn Game.wait_for_fans(self) -> Int { @button.wait(@crowd) }

pub fn Game.advice(self) -> Advice {
  claim (result is :resting) == (@wait_for_fans() > 0)

  // The button never invites a feed for a wave that has met another.
  claim if result is :feed(feed) { not has_met(@crowd.waves, feed.wave) }

  if @wait_for_fans() > 0 { :resting } else { advice.advise(@crowd) }
}

// Nothing changes after the final whistle. Until then the crowd keeps its rules, and the twelve get
// up just when there's a press, new or kept, and their wait is over.
pub spec fn is_played_fairly(before: Game, after: Game, is_pressed: Bool) -> Bool {
  if has_had_final_whistle(before) { return identical(after, before) }
  has_press = is_pressed or before.button.has_kept_press
  after.venue == before.venue
    and after.cup == before.cup
    and is_fair_tick(before.crowd, after.crowd, has_press)
    and fans_rose(after.crowd, has_press and before.wait_for_fans() == 0)
    and after.button.has_kept_press == is_press_kept(before, is_pressed)
    and is_fluster_fair(before, after, is_pressed)
    and is_hammering_noted(before, after, is_pressed)
}

// Only a press that's thrown away puts the twelve off, and a second in a row does so for longer.
spec fn is_fluster_fair(before: Game, after: Game, is_pressed: Bool) -> Bool {
  if is_press_wasted(before, is_pressed) {
    after.button.was_last_press_early
      and after.button.flustered_until
        == before.crowd.now + if before.button.was_last_press_early { 21 } else { 14 }
  } else {
    after.button.was_last_press_early == (before.button.was_last_press_early and not is_pressed)
      and after.button.flustered_until == before.button.flustered_until
  }
}

// From the press that earns a bout its stand, each press keeps it going for another half second.
spec fn is_hammering_noted(before: Game, after: Game, is_pressed: Bool) -> Bool {
  has_earned_stand = not is_press_wasted(before, is_pressed) or is_in_spent_bout(before, 0)
  after.button.hammered_at
    == if is_pressed and has_earned_stand {
      some(before.crowd.now)
    } else {
      before.button.hammered_at
    }
}

// A press that's `to_go` ticks away would be part of a bout that has had its stand.
spec fn is_in_spent_bout(game: Game, to_go: Int) -> Bool {
  game.button.hammered_at is some(tick) and game.crowd.now + to_go <= tick + ticks_per_second / 2
}

spec fn is_press_kept(game: Game, is_pressed: Bool) -> Bool {
  if game.button.has_kept_press { return game.wait_for_fans() > 0 }
  is_pressed and 1 <= game.wait_for_fans() <= 6 and not is_in_spent_bout(game, 0)
}

pub spec fn is_press_wasted(game: Game, is_pressed: Bool) -> Bool {
  is_pressed and game.wait_for_fans() > 0 and not is_press_kept(game, is_pressed)
}

spec fn stepped(crowd: Crowd, is_pressed: Bool) -> Crowd {
  var next = crowd
  next.step(is_pressed)
  next
}

pub fn Game.step(edit self, is_pressed: Bool) {
  claim is_played_fairly(old self, self, is_pressed)

  // The crowd can't tell a kept press from one that's made on the tick of the stand.
  claim if not has_had_final_whistle(old self) {
    has_press = is_pressed or old @button.has_kept_press
    identical(@crowd, stepped(old @crowd, has_press and old @wait_for_fans() == 0))
  }

  if @is_over() { return }
  response = @button.step(@crowd, is_pressed)
  @crowd.step(response == :stand)
}

// The page doesn't call this. It's here for its claim: no press makes two stands. `presses` says
// whether there's one on each tick of a match.
pub fn count_stands(venue: Venue, cup: Cup?, presses: [Bool]) -> Int {
  claim result <= presses.count(is_pressed => is_pressed)

  var game = Game(venue, cup: cup), stands = 0
  for tick, is_pressed in presses {
    invariant stands + (if game.button.has_kept_press { 1 } else { 0 })
      <= presses[..tick].count(was_pressed => was_pressed)

    if game.is_over() { return stands }
    _ = news.step(edit game, is_pressed)
    if game.crowd.time_since_rising(captain) == 0 { stands += 1 }
  }

  stands
}

// The ticks from one press to the next, at two presses a second or more.
pub type HammeringGap = Int where 1 <= it <= ticks_per_second / 2

// The page doesn't call this. It's here for its claim: whenever hammering starts, and however long
// it goes on, it brings the twelve up once at most. It takes the same step that the page does. Each
// gap follows its press, so that a stand for the last one is counted even if that's kept.
pub fn count_hammered_rises(take game: Game, gaps: [HammeringGap]) -> Int {
  claim result <= 1

  var rises = 0
  for gap in gaps {
    invariant rises == 0 or (rises == 1 and game.outwaits_hammering(0))

    for idle in 0..gap {
      invariant rises == 0
        or (rises == 1 and game.outwaits_hammering(if idle == 0 { 0 } else { gap - idle }))
      invariant if idle > 0 and game.button.has_kept_press { is_in_spent_bout(game, gap - idle) }

      if game.is_over() { return rises }
      _ = news.step(edit game, idle == 0)
      if game.crowd.time_since_rising(captain) == 0 { rises += 1 }
    }
  }

  rises
}

// The next press is `to_go` ticks away, and won't be kept. Either the fans' rest will outlast both
// it and the one after, or it will be a second early one.
spec fn Game.outwaits_hammering(self, to_go: Int) -> Bool {
  not @button.has_kept_press
    and is_in_spent_bout(self, to_go)
    and (@crowd.rest_left(captain) > to_go + ticks_per_second / 2
      or (@button.was_last_press_early and @wait_for_fans() > to_go))
}
