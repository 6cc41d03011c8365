// Whether a press brings the twelve up, is kept until they can stand, or only puts them off.
import ./crowd { Crowd }
import ./seats { captain }
import ./stadium { Tick, ticks_per_second }

// A press that's no more than this early is kept until the fans can stand.
const keeping_time = 6

// Presses that each come within this long of the last are one bout of hammering.
const hammering_time = ticks_per_second / 2

// Pressing the button at tired fans flusters them for this long.
const fluster_time = 14

// Doing it again flusters them for just over half a second, so that hammering gets nowhere.
const long_fluster_time = 21

pub type Button {
  pub readonly has_kept_press: Bool,
  pub readonly flustered_until: Tick,
  pub readonly was_last_press_early: Bool,
  // The latest press of the last bout that earned its one stand.
  pub readonly hammered_at: Int?,
}

pub fn Button.new() -> Button {
  Button {
    has_kept_press: false,
    flustered_until: 0,
    was_last_press_early: false,
    hammered_at: none,
  }
}

// How long it will be until the fans answer the button. It's 0 once they will.
pub fn Button.wait(self, crowd: Crowd) -> Int {
  max(max(crowd.rest_left(captain), @flustered_until - crowd.now), 0)
}

// What the fans make of the button on one tick.
pub type Response = sit | stand | keep_press | get_flustered

pub fn Button.response(self, crowd: Crowd, is_pressed: Bool) -> Response {
  if not is_pressed and not @has_kept_press { return :sit }
  wait = @wait(crowd)
  if wait == 0 { return :stand }
  if @has_kept_press or (wait <= keeping_time and not @is_hammering(crowd.now)) {
    return :keep_press
  }

  :get_flustered
}

// Whether a press now would carry on a bout that has had its stand.
fn Button.is_hammering(self, now: Int) -> Bool {
  @hammered_at is some(tick) and now - tick <= hammering_time
}

// Takes one tick's press, or its lack of one, before the crowd moves on.
pub fn Button.step(edit self, crowd: Crowd, is_pressed: Bool) -> Response {
  response = @response(crowd, is_pressed)
  is_early = response == :get_flustered
  if is_early {
    @flustered_until = crowd.now
      + if @was_last_press_early { long_fluster_time } else { fluster_time }
  }

  if is_pressed {
    @was_last_press_early = is_early

    // A press that's thrown away earns no stand, so it only counts in a bout that has had one.
    if not is_early or @is_hammering(crowd.now) { @hammered_at = crowd.now }
  }

  @has_kept_press = response == :keep_press
  response
}
