// The match that's on the screen, and the clock that drives it.
import ./game { Game }
import ./stadium { ticks_per_second }

const tick_ms = 1000.0 / F64(ticks_per_second)

// After a longer gap than this between frames, the match runs late instead of jumping ahead.
const longest_frame_ms = 100.0

pub var game = Game(:puddle_lane)

// How far it is from the last tick to the next, from 0 to 1.
pub var blend = 0.0

// A press waits here for the next tick.
var is_pressed = false

pub fn press() { @is_pressed = true }

task keep_time {
  var last_frame = await Window.next_frame()
  loop {
    now = await Window.next_frame()
    @blend += min(now - last_frame, longest_frame_ms) / tick_ms
    last_frame = now
    while @blend >= 1.0 {
      @blend -= 1.0
      tick()
    }
  }
}

fn tick() {
  @game.step(@is_pressed)
  @is_pressed = false
}
