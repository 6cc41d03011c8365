// Whoever stands takes a trail from the neighbor that they followed, so a trail only ever grows
// along an unbroken chain of people. That's how a real lap is told from ripples that happen to line
// up.
import ./chain { Link, is_unbroken, sections_passed }
import ./seats { Seat, can_see, column_count, section_count }
import ./stadium { standing_time }

pub table Heading | sign: Int {
  clockwise       | 1
  anticlockwise   | -1
}

// The moment when some people stood without following anyone, and how long their energy will last.
// Tired people can cut a cheer into several blocks, each of which is an origin of its own.
pub data Origin { tick: Int, lasts: Int, block: Int = 0 }

pub fn Origin.spent_at(self) -> Int { @tick + @lasts }

// An origin can send out one wave in each direction.
pub data WaveId { origin: Origin, heading: Heading }

pub type Trail {
  pub readonly origin: Origin,
  // The last person in the chain, and when they got up.
  pub readonly seat: Seat,
  pub readonly rose_at: Int,
  // How many columns the chain has come clockwise. It's negative for anticlockwise.
  pub readonly travel: Int,
  pub readonly links: ProofOnly<List<Link>>,
}
  claim is_unbroken(@links)
  claim @links[@links.size - 1] == Link { seat: @seat, tick: @rose_at, travel: @travel }
  claim @links[0].tick == @origin.tick + 1 and @origin.tick < @rose_at

pub fn Trail.start(origin: Origin, seat: Seat) -> Trail {
  rose_at = origin.tick + 1
  Trail {
    origin,
    seat,
    rose_at,
    travel: 0,
    links: proof_only([Link { seat, tick: rose_at, travel: 0 }]),
  }
}

pub fn Trail.handed_on(self, seat: Seat, rose_at: Int) -> Trail {
  proved require can_see(seat, @seat) and @rose_at < rose_at <= @rose_at + standing_time

  travel = @travel + seats.offset(@seat.column, seat.column)
  spec links = @links + [Link { seat, tick: rose_at, travel }]
  Trail { origin: @origin, seat, rose_at, travel, links: proof_only(links) }
}

pub fn Trail.distance(self) -> Int { @travel.abs() }

pub fn Trail.heading(self) -> Heading {
  if @travel < 0 { :anticlockwise } else { :clockwise }
}

pub fn Trail.wave(self) -> WaveId { WaveId { origin: @origin, heading: @heading() } }

// Whether these two trails, which end at the same seat, are of one wave on one visit to it.
pub fn Trail.is_same_pass(self, other: Trail) -> Bool {
  @origin == other.origin and (@travel - other.travel).abs() < column_count / 2
}

pub fn Trail.laps(self) -> Int {
  // For each lap, this one chain has passed all twelve sections in order.
  claim result * section_count <= sections_passed(@links, @heading().sign)
  claim result * column_count <= @travel.abs() < (result + 1) * column_count

  proof chain.laps_pass_every_section(@links, @heading().sign, @distance() / column_count)
  @distance() / column_count
}
