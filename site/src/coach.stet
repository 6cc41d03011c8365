// The words on the button, and the tip beside it.
import ./advice { Advice }
import ./boredom
import ./crowd { Crowd }
import ./trail { Heading }

pub type Tone = waiting | plain | warning | launch | feed

pub fn cue(advice: Advice) -> (Str, Tone) {
  match advice {
    :resting => ("Resting…", :waiting)
    :feed(feed) => (if feed.is_rescue { "Rescue it!" } else { "Feed it!" }, :feed)
    :too_late => ("Too late", :waiting)
    :wave_coming => ("Wait for it…", :warning)
    :launch(:clockwise) => ("Launch →", :launch)
    :launch(:anticlockwise) => ("← Launch", :launch)
    :ripple => ("Stand", :plain)
    :neighbors_tired => ("Not yet", :waiting)
  }
}

// This goes under the cue, and is usually empty.
pub fn warning(crowd: Crowd) -> Str {
  if boredom.is_at_risk(crowd) { "Idle stands now cost energy" } else { "" }
}

pub table Tip   | words: Str {
  stand_twice   | "Stand once to tire your neighbors. Stand again when only the old-timers are still blue."
  join_drummers | "Wait for the drummers, and stand on their beat while they're too tired to follow you."
  feed_it       | "It's away! When it comes back, stand as its crest passes over your twelve."
  carry_it      | "It's away! It will stop at the tunnel, so stand once the people right beside you are up."
  add_behind    | "There's room for another wave. Just after a feed, launch one behind it."
  add_on_drums  | "Launch another on the drums, but only if it will go the same way."
  full_house    | "That's a full house. Any more would jam, so just keep these fed."
}

pub fn tip(crowd: Crowd) -> Tip {
  has_old_timers = crowd.stadium.old_timers is not none
  match crowd.waves.surplus(Heading.clockwise, crowd.now).abs() {
    0 => if has_old_timers { :stand_twice } else { :join_drummers }
    1 | 2 if crowd.waves.laps() == 0 => if crowd.stadium.has_tunnel { :carry_it } else { :feed_it }
    1 | 2 => if has_old_timers { :add_behind } else { :add_on_drums }
    else => :full_house
  }
}
