// One match, from kickoff to the final whistle.
import ./advice { Advice }
import ./crowd { Crowd }
import ./seats { captain }
import ./stadium { Team, ticks_per_second }
import ./venues { Venue, match_minutes }

pub const full_time = match_minutes * ticks_per_second

// Pressing the button at tired fans flusters them for this long.
const fluster_time = 14

// Doing it again flusters them for just over half a second, so that hammering gets nowhere.
const long_fluster_time = 21

pub type Game {
  pub readonly venue: Venue,
  pub readonly crowd: Crowd,
  flustered_until: Int,
  was_last_press_early: Bool,
}

pub fn Game.new(venue: Venue) -> Game {
  Game { venue, crowd: Crowd(venue.stadium()), flustered_until: 0, was_last_press_early: false }
}

pub fn Game.is_over(self) -> Bool { @crowd.now >= full_time }

pub fn Game.laps(self) -> Int { @crowd.waves.laps() }

pub fn Game.minute(self) -> Int { @crowd.now / ticks_per_second }

pub fn Game.goals(self, team: Team) -> Int {
  @crowd.stadium.cheers.count(cheer => cheer.cause == :goal(team) and cheer.tick < @crowd.now)
}

// How long it will be until the fans answer the button. It's 0 once they will.
pub fn Game.wait_for_fans(self) -> Int {
  max(max(@crowd.rest_left(captain), @flustered_until - @crowd.now), 0)
}

pub fn Game.advice(self) -> Advice {
  if @wait_for_fans() > 0 { :resting } else { advice.advise(@crowd) }
}

pub fn Game.step(edit self, is_pressed: Bool) {
  if @is_over() { return }
  are_fans_ready = @wait_for_fans() == 0
  if is_pressed and not are_fans_ready {
    @flustered_until = @crowd.now
      + if @was_last_press_early { long_fluster_time } else { fluster_time }
  }

  if is_pressed { @was_last_press_early = not are_fans_ready }
  @crowd.step(is_pressed and are_fans_ready)
}
