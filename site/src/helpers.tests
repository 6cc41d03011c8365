import random
import ./autopilot
import ./crowd { Crowd }
import ./game { Game }
import ./seats { Seat }
import ./stadium { Span, Stadium }

// The old-timers sit just anticlockwise of the fans, and nothing happens in the match.
pub const quiet_stadium = Stadium { old_timers: Span { first: 215, width: 8 } }

pub fn press(edit crowd: Crowd) { crowd.step(true) }

pub fn pass(edit crowd: Crowd, ticks: Int) {
  for _ in 0..ticks { crowd.step(false) }
}

// Presses twice, the second time while only the old-timers are still tired.
pub fn launch(edit crowd: Crowd) {
  press(edit crowd)
  pass(edit crowd, 55)
  press(edit crowd)
}

const past_any_whistle = 5000

// The game as it stands on tick `until`, after presses on just these ticks.
pub fn played(take game: Game, presses: [Int], until: Int = past_any_whistle) -> Game {
  for tick in game.crowd.now..until { game.step(presses.has(tick)) }
  game
}

// The game at its final whistle, after a player who decides by watching the crowd.
pub fn played_by(take game: Game, should_press: fn(Crowd) -> Bool) -> Game {
  while not game.is_over() { game.step(should_press(game.crowd)) }
  game
}

// What the dials show, oldest wave first.
pub fn dials(game: Game) -> List<Int> {
  game.crowd.waves.running(game.crowd.now).map(((id, _)) => game.crowd.energy(id))
}

pub fn standing_seats(crowd: Crowd) -> List<Seat> {
  seats.all_seats().filter(seat => crowd.is_standing(seat))
}

// Presses, and counts how often each seat's occupant gets up from then until `is_done`.
pub fn rises_after_press(edit crowd: Crowd, is_done: fn(Crowd) -> Bool) -> List<Int> {
  var rises = List.filled(seats.seat_count, 0)
  press(edit crowd)
  loop {
    for seat in standing_seats(crowd) {
      if crowd.time_since_rising(seat) == 0 { rises[seat.index()] += 1 }
    }

    if is_done(crowd) { return rises }
    pass(edit crowd, 1)
  }
}

// Plays well enough to keep waves going, and also presses at random, about once in `odds` ticks.
pub fn presses_wildly(crowd: Crowd, edit rng: random.Rng, odds: Int) -> Bool {
  rng.below(odds) == 0 or autopilot.should_press(crowd)
}

pub fn first_tie() -> Game { Game(:puddle_lane, cup: 1) }

// Presses for that tie, whose target is 10.
pub const wins_on_eleven: List<Int> = [
  200, 256, 600, 880, 1160, 1440, 1595, 1880, 2180, 2480, 2760, 3035, 3315,
]

pub const loses_on_eight: List<Int> = [800, 856, 1200, 1480, 1600, 1890, 2190, 2485, 2765]
