// A steady player, who shows the game off behind the menu. It knows no more than the button shows.
import ./advice
import ./crowd { Crowd }
import ./trail { Heading }

// It tries to keep `wanted` waves going.
pub fn should_press(crowd: Crowd, wanted: Int) -> Bool {
  match advice.advise(crowd) {
    :feed(feed) => feed.timing == :perfect
    :launch(heading) => 0 <= lasting_waves(crowd, heading) < wanted
    :ripple => crowd.waves.running(crowd.now).is_empty() and crowd.stadium.old_timers is not none
    :resting | :wave_coming | :neighbors_tired => false
  }
}

// Waves that go opposite ways will wipe each other out, so each one going the other way counts
// as -1.
fn lasting_waves(crowd: Crowd, heading: Heading) -> Int {
  crowd.waves.running(crowd.now).sum(((id, _)) => id.heading.sign * heading.sign)
}
