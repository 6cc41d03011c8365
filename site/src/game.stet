// One match, from kickoff to the final whistle.
import ./advice { Advice }
import ./button { Button }
import ./crowd { Crowd }
import ./cups { Cup, Tie }
import ./game_spec { has_had_final_whistle, is_played_fairly, stepped }
import ./meeting_spec { has_met }
import ./scoring { laps_run }
import ./stadium { Team, ticks_per_second }
import ./targets
import ./venues { Venue, match_minutes }

pub const full_time = match_minutes * ticks_per_second
pub const end_of_extra_time = 105 * ticks_per_second

// A tie can go to extra time if the player is no more than this many laps short.
const most_laps_short = 2

pub type Game {
  pub readonly venue: Venue,
  // It's none in a single match.
  pub readonly cup: Cup?,
  pub readonly crowd: Crowd,
  pub readonly button: Button,
}
  claim 0 <= @crowd.now <= end_of_extra_time
  claim @crowd.now <= full_time or @cup is not none
  // No press is kept for more than six ticks, counting its own.
  claim if @button.has_kept_press { @wait_for_fans() <= 5 }
  claim every method { laps_run(@crowd.waves) >= laps_run(old @crowd.waves) }

pub fn Game.new(venue: Venue, cup: Cup? = none) -> Game {
  claim result.venue == venue and result.crowd.now == 0 and laps_run(result.crowd.waves) == 0
  claim result.crowd.idle_stands == 0 and result.cup == cup
  claim not result.button.has_kept_press and result.button.hammered_at is none

  plan = if cup is some(number) { Tie { cup: number, venue }.stadium() } else { venue.stadium() }
  Game { venue, cup, crowd: Crowd(plan), button: Button() }
}

pub fn Game.tie(self) -> Tie? { Tie { cup: try @cup, venue: @venue } }

pub fn Game.target(self) -> Int? { targets.of(try @tie()) }

pub fn Game.is_over(self) -> Bool {
  claim result == has_had_final_whistle(self)

  if @crowd.now < full_time { return false }
  target = @target() else return true
  if @laps() >= target or @crowd.now >= end_of_extra_time { return true }

  // Once extra time has begun, it goes on even if every wave dies.
  @crowd.now == full_time
    and (@laps() < target - most_laps_short or @crowd.waves.running(@crowd.now).is_empty())
}

pub fn Game.has_gone_to_extra_time(self) -> Bool {
  @crowd.now > full_time or (@crowd.now == full_time and not @is_over())
}

pub fn Game.laps(self) -> Int {
  claim result == laps_run(@crowd.waves)

  @crowd.waves.laps()
}

pub fn Game.minute(self) -> Int { @crowd.now / ticks_per_second }

pub fn Game.goals(self, team: Team) -> Int {
  @crowd.stadium.cheers.count(cheer => cheer.cause == :goal(team) and cheer.tick < @crowd.now)
}

pub fn Game.wait_for_fans(self) -> Int { @button.wait(@crowd) }

pub fn Game.advice(self) -> Advice {
  claim (result is :resting) == (@wait_for_fans() > 0)

  // The button never invites a feed for a wave that has met another.
  claim if result is :feed(feed) { not has_met(@crowd.waves, feed.wave) }

  if @wait_for_fans() > 0 { :resting } else { advice.advise(@crowd) }
}

pub fn Game.step(edit self, is_pressed: Bool) {
  claim is_played_fairly(old self, self, is_pressed)

  // The crowd can't tell a kept press from one that's made on the tick of the stand.
  claim if not has_had_final_whistle(old self) {
    has_press = is_pressed or old @button.has_kept_press
    identical(@crowd, stepped(old @crowd, has_press and old @wait_for_fans() == 0))
  }

  if @is_over() { return }
  response = @button.step(@crowd, is_pressed)
  @crowd.step(response == :stand)
}
