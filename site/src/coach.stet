// The words on the button, and the tip beside it.
import ./advice { Advice }
import ./boredom
import ./crowd { Crowd }
import ./energy_spec { idle_row }
import ./seats { first_fan_column }
import ./trail { Heading }

pub type Tone = waiting | plain | warning | launch | feed

pub fn cue(advice: Advice) -> (Str, Tone) {
  match advice {
    :resting => ("Resting…", :waiting)
    :feed(feed) => (if feed.is_rescue { "Rescue it!" } else { "Feed it!" }, :feed)
    :too_late => ("Too late", :waiting)
    :wave_coming => ("Wait for it…", :warning)
    :launch(:clockwise) => ("Launch →", :launch)
    :launch(:anticlockwise) => ("← Launch", :launch)
    :ripple => ("Stand", :plain)
    :neighbors_tired => ("Not yet", :waiting)
  }
}

// With no coach, the button only says whether the twelve can stand.
pub fn bare_cue(advice: Advice) -> (Str, Tone) {
  cue(if advice == :resting { :resting } else { :ripple })
}

// This goes under the cue, and is usually empty.
pub fn warning(crowd: Crowd) -> Str {
  if boredom.is_at_risk(crowd) { "Idle stands now cost energy" } else { "" }
}

// `idle_stands` is how many a tip asks for.
pub table Tip   | idle_stands: Int | wants_launch: Bool | needs_beat: Bool | words: Str {
  stand_twice   | 2                | true               | false            | "Stand once to tire your neighbors. Stand again when only the old-timers are still blue."
  stand_again   | 1                | true               | false            | "Now stand again when only the old-timers are still blue, and a single wave will get away."
  join_drummers | 1                | true               | true             | "Wait for the drummers, and stand on their beat while they're too tired to follow you."
  feed_it       | 0                | false              | false            | "It's away! When it comes back, stand as its crest passes over your twelve."
  carry_it      | 0                | false              | false            | "It's away! It will stop at the tunnel, so stand once the people right beside you are up."
  add_behind    | 1                | true               | false            | "There's room for another wave. Just after a feed, launch one behind it."
  dont_launch   | 0                | false              | false            | "Keep feeding. A launch would meet your wave head-on."
  add_on_drums  | 1                | true               | true             | "Launch another on the drums, but only if it will go the same way."
  keep_fed      | 0                | false              | false            | "Keep it fed. Stand as its crest passes over your twelve."
  drums_over    | 0                | false              | false            | "The drummers have finished, and won't play again in this match."
  full_house    | 0                | false              | false            | "That's a full house. Any more would jam, so just keep these fed."
  sit_tight     | 0                | false              | false            | "Now sit tight for a few seconds, unless there's a wave to feed, to keep the crowd keen."
}

// A tip only asks for an idle stand as part of a launch, so the rules on launches cover them all.
claim every advised: Tip { advised.wants_launch == (advised.idle_stands > 0) }

pub fn tip(crowd: Crowd) -> Tip {
  // No tip asks for a third idle stand in a row.
  claim result.idle_stands == 0 or idle_row(crowd) + result.idle_stands <= 2

  // Nor for a launch that would go against most of the waves.
  claim if would_launch_against_most(crowd) { not result.wants_launch }

  // Nor for a beat that isn't coming.
  claim if result.needs_beat {
    any cheer in crowd.stadium.cheers { cheer.cause == :drums and cheer.tick >= crowd.now }
  }

  wanted = next_move(crowd)
  if wanted.idle_stands == 0 or boredom.can_afford(crowd, wanted.idle_stands) { return wanted }

  // Once the button only offers ripples again, the first stand has gone to waste.
  if boredom.can_afford(crowd, 1) and advice.advise(crowd) != :ripple {
    :stand_again
  } else {
    :sit_tight
  }
}

// Where there are old-timers, a launch goes away from them.
spec fn would_launch_against_most(crowd: Crowd) -> Bool {
  old_timers = crowd.stadium.old_timers else return false
  running = crowd.waves.running(crowd.now)
  clockwise = running.count(((id, _)) => id.heading == :clockwise)
  anticlockwise = running.count(((id, _)) => id.heading == :anticlockwise)
  if old_timers.has(first_fan_column - 1) {
    anticlockwise > clockwise
  } else {
    clockwise > anticlockwise
  }
}

fn next_move(crowd: Crowd) -> Tip {
  has_old_timers = crowd.stadium.old_timers is not none
  match crowd.waves.surplus(Heading.clockwise, crowd.now).abs() {
    0 if has_old_timers => :stand_twice
    0 => if is_beat_coming(crowd) { :join_drummers } else { :drums_over }
    1 | 2 if crowd.waves.laps() == 0 => if crowd.stadium.has_tunnel { :carry_it } else { :feed_it }
    1 | 2 if has_old_timers => if is_launch_head_on(crowd) { :dont_launch } else { :add_behind }
    1 | 2 => if is_beat_coming(crowd) { :add_on_drums } else { :keep_fed }
    else => :full_house
  }
}

// Whether a tip that was given earlier would now be bad advice.
pub fn Tip.has_gone_bad(self, crowd: Crowd) -> Bool {
  (@wants_launch and is_launch_head_on(crowd)) or (@needs_beat and not is_beat_coming(crowd))
}

// Whether a launch away from the old-timers would meet most of the waves head-on.
fn is_launch_head_on(crowd: Crowd) -> Bool {
  old_timers = crowd.stadium.old_timers else return false
  away = if old_timers.has(first_fan_column - 1) { Heading.clockwise } else { :anticlockwise }
  crowd.waves.surplus(away, crowd.now) < 0
}

fn is_beat_coming(crowd: Crowd) -> Bool { crowd.stadium.next_beat(crowd.now) is not none }
