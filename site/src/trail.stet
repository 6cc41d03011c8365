// Whoever stands takes a trail from the neighbor that they followed, so a trail only ever grows
// along an unbroken chain of people. That's how a real lap is told from ripples that happen to line
// up.
import ./seats { Seat }

pub table Heading | sign: Int {
  clockwise       | 1
  anticlockwise   | -1
}

// The moment when some people stood without following anyone, and how long their energy will last.
pub data Origin { tick: Int, lasts: Int }

pub fn Origin.spent_at(self) -> Int { @tick + @lasts }

// An origin can send out one wave in each direction.
pub data WaveId { origin: Origin, heading: Heading }

// `travel` is how many columns the chain has come clockwise. It's negative for anticlockwise.
pub data Trail { origin: Origin, travel: Int }

pub fn Trail.start(origin: Origin) -> Trail { Trail { origin, travel: 0 } }

pub fn Trail.handed_on(self, from: Seat, to: Seat) -> Trail {
  Trail { origin: @origin, travel: @travel + seats.offset(from.column, to.column) }
}

pub fn Trail.distance(self) -> Int { @travel.abs() }

pub fn Trail.wave(self) -> WaveId {
  WaveId { origin: @origin, heading: if @travel < 0 { :anticlockwise } else { :clockwise } }
}
