// A steady player, who knows no more than the button shows. The laps that it makes set all 500 of
// the Cup's targets, so a change to its play means new numbers in targets.stet. It also shows the
// game off behind the menu.
import ./advice
import ./boredom
import ./crowd { Crowd }
import ./energy_spec { idle_row }
import ./feeding

// A stadium has room for this many waves, and every target rests on the number.
const usual_waves = 3

// It tries to keep `wanted` waves going.
pub fn should_press(crowd: Crowd, wanted: Int = usual_waves) -> Bool {
  // It never bores the crowd.
  claim if result {
    feeding.feed_on_offer(crowd) is not none or idle_row(crowd) < 2
  }

  match advice.advise(crowd) {
    :feed(feed) => feed.timing == :perfect
    :launch(heading) =>
      boredom.can_afford(crowd, 1) and 0 <= crowd.waves.surplus(heading, crowd.now) < wanted
    // A ripple is only worth making if the launch after it is free too.
    :ripple => boredom.can_afford(crowd, 2)
      and crowd.waves.running(crowd.now).is_empty()
      and crowd.stadium.old_timers is not none
    :resting | :too_late | :wave_coming | :neighbors_tired => false
  }
}
