// The match that's on the screen, and the clock that drives it.
import math
import ./autopilot
import ./captions { Caption }
import ./cup_records
import ./cups { Tie }
import ./game { Game, full_time }
import ./news
import ./records
import ./run { Run }
import ./seats { captain }
import ./sound
import ./stadium { ticks_per_second }
import ./venues { Venue }

const tick_ms = 1000.0 / F64(ticks_per_second)

// After a longer gap than this between frames, the match runs late instead of jumping ahead.
const longest_frame_ms = 100.0

// While the menu is up, the autopilot plays in the stadium that's chosen.
pub type Phase = menu | playing | paused | finished(previous_best: Int?) | tie_finished(Run)

pub var phase = Phase.menu
pub var game = demonstration(:puddle_lane)

pub var shown_captions: List<Caption> = []

// How far it is from the last tick to the next, from 0 to 1.
pub var blend = 0.0

// A press waits here for the next tick.
var is_pressed = false

// The number of the tie's kickoff, from then until it has a result.
var kickoff: Int? = none

// This skips the first few seconds, so that there's a wave to see at once.
fn demonstration(venue: Venue) -> Game {
  var shown = Game(venue)
  for _ in 0..4 * ticks_per_second { shown.step(autopilot.should_press(shown.crowd)) }
  shown
}

pub fn show_menu(venue: Venue) {
  if @kickoff.take() is some(number) { cup_records.forfeit(number) }
  @game = demonstration(venue)
  @shown_captions = []
  @phase = :menu
}

pub fn kick_off(venue: Venue) { begin(Game(venue)) }

pub fn kick_off_tie(tie: Tie) {
  number = cup_records.kick_off(tie) else return
  @kickoff = number
  begin(Game(tie.venue, cup: tie.cup))
}

fn begin(take fresh: Game) {
  @game = fresh
  @shown_captions = []
  @is_pressed = false
  @phase = :playing
  sound.wake()
}

pub fn press() {
  if @phase == :playing { @is_pressed = true }
}

pub fn pause() {
  if @phase != :playing { return }
  @phase = :paused
  sound.hush()
}

pub fn resume() {
  if @phase == :paused { @phase = :playing }
}

task pause_when_away {
  loop {
    await Window.wait_for(["blur", "visibilitychange"])
    pause()
  }
}

// A browser may keep a page that's been left, and bring it back just as it was.
task leave_with_the_page {
  loop {
    await Window.wait_for(["pagehide"])
    if @kickoff is not none { walk_out() }
  }
}

task follow_other_tabs {
  run while @kickoff is not none and @kickoff != cup_records.current.open_kickoff()

  walk_out()
}

fn walk_out() {
  sound.hush()
  show_menu(@game.venue)
}

task keep_time {
  run while @phase == :playing or @phase == :menu

  var last_frame = await Window.next_frame()
  loop {
    now = await Window.next_frame()
    @blend += min(now - last_frame, longest_frame_ms) / tick_ms
    last_frame = now
    while @blend >= 1.0 {
      @blend -= 1.0
      tick()
    }
  }
}

fn tick() {
  match @phase {
    :menu => {
      advance(autopilot.should_press(@game.crowd))
      if @game.is_over() { show_menu(@game.venue) }
    }
    :playing => {
      advance(@is_pressed)
      @is_pressed = false
      if @game.is_over() { finish() } else if @game.crowd.now == full_time { sound.extra_time() }
    }
    :paused | :finished(_) | :tie_finished(_) => {}
  }
}

fn advance(is_button_down: Bool) {
  reported = news.step(edit @game, is_button_down)
  captions.update(edit @shown_captions, reported, @game.crowd.now)
  if @phase == :playing {
    for item in reported { sound.report(item) }
    sound.roar(excitement())
  }
}

// Each wave adds to the noise, and far more as it nears the fans, so that a feed can be timed by
// ear.
fn excitement() -> F64 {
  total = math.sum_of(@game.crowd.waves.running(@game.crowd.now), ((_, wave)) => {
    distance = F64(seats.offset(wave.front(), captain.column).abs())
    0.1 + 0.7 * max(1.0 - distance / 40.0, 0.0)
  })

  min(total, 1.0)
}

fn finish() {
  if @kickoff.take() is some(number) {
    so_far = cup_records.finish(number, @game) else return walk_out()
    @phase = :tie_finished(so_far)
  } else {
    @phase = :finished(records.best(@game.venue))
    records.add(@game)
  }

  sound.hush()
  sound.whistle()
}
