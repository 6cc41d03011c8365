// The hundred cups. Each has five ties, one in each stadium, in the menu's order.
import random
import ./fixtures
import ./stadium { Stadium }
import ./venues { Venue }

pub const cup_count = 100

pub type Cup = Int where 1 <= it <= cup_count

pub fn read(typed: Str) -> Cup? { Cup.of(try typed.trim().to_int()) }

pub data Tie { cup: Cup, venue: Venue }

// The fourth and fifth ties have no coach.
pub fn Tie.has_coach(self) -> Bool { Int(@venue) < 3 }

// The cup's number is the seed, so it gives everyone the same matches.
pub fn Tie.stadium(self) -> Stadium {
  if @cup == 1 { return @venue.stadium() }
  var rng = random.stream(@cup, Int(@venue))
  fixtures.redraw(@venue.stadium(), edit rng)
}
