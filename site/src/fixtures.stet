// Draws a new match from a stadium's usual one.
import random { Rng }
import ./seats { section_width }
import ./stadium { Cheer, SnackBreak, Span, Stadium, sections, ticks_per_second }

const first_minute = 10
const last_minute = 85
const least_gap = 3 * ticks_per_second

// The twelve are in section 0, between 11 and 1.
const first_section = 2
const last_section = 10

// Moves the goals, near misses and snack breaks, and tries again until none is too near another.
pub fn redraw(usual: Stadium, edit rng: Rng) -> Stadium {
  loop {
    var drawn = usual
    for edit cheer in drawn.cheers {
      if cheer.cause == :drums { continue }
      cheer.tick = draw_start(0, edit rng)
      cheer.span = draw_place(cheer.span, edit rng)
    }

    for edit snack in drawn.snack_breaks {
      length = snack.until - snack.from
      snack.from = draw_start(length, edit rng)
      snack.until = snack.from + length
      snack.span = draw_place(snack.span, edit rng)
    }

    drawn.cheers.sort_by(cheer => cheer.tick)
    drawn.snack_breaks.sort_by(snack => snack.from)
    if are_spread_out(drawn.cheers, drawn.snack_breaks) { return drawn }
  }
}

fn draw_start(length: Int, edit rng: Rng) -> Int {
  draw_from(first_minute, last_minute - length / ticks_per_second, edit rng) * ticks_per_second
}

fn draw_place(span: Span, edit rng: Rng) -> Span {
  count = span.width / section_width
  sections(draw_from(first_section, last_section + 1 - count, edit rng), count)
}

// Stet promises that `below` won't change between releases, which it doesn't of `between`.
fn draw_from(low: Int, high: Int, edit rng: Rng) -> Int { low + rng.below(high + 1 - low) }

// Both lists are in order of time.
fn are_spread_out(cheers: [Cheer], snacks: [SnackBreak]) -> Bool {
  for at in 1..cheers.size {
    if cheers[at].tick - cheers[at - 1].tick < least_gap { return false }
  }

  for at in 1..snacks.size {
    if snacks[at].from - snacks[at - 1].until < least_gap { return false }
  }

  true
}
