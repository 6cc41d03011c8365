// What it means for one connected wave to pass every section in order. This is only used in proofs.
import ./seats { Seat, can_see, column_count, offset, section_count, section_width }
import ./stadium { standing_time }

// One person getting up, and how many columns clockwise the chain had come by then.
pub data Link { seat: Seat, tick: Int, travel: Int }

// The later person could see the earlier one, who was still standing when they decided to get up.
pub spec fn follows(later: Link, earlier: Link) -> Bool {
  can_see(later.seat, earlier.seat)
    and earlier.tick < later.tick <= earlier.tick + standing_time
    and later.travel == earlier.travel + offset(earlier.seat.column, later.seat.column)
}

pub spec fn is_unbroken(links: [Link]) -> Bool {
  links.size > 0
    and links[0].travel == 0
    and every i in 1..links.size { follows(links[i], links[i - 1]) }
}

// Counts as a marshal would, who waits at the next section and ignores all the others. `sign` is 1
// for clockwise and -1 for anticlockwise.
pub spec fn sections_passed(links: [Link], sign: Int) -> Int {
  claim result >= 0

  if links.size <= 1 { return 0 }
  passed = sections_passed(links[..links.size - 1], sign)
  awaited = (links[0].seat.section() + sign * (passed + 1)).floor_mod(section_count)
  if links[links.size - 1].seat.section() == awaited { passed + 1 } else { passed }
}

// The column where the chain has got to, counted on past the top of the ring.
spec fn unwrapped_column(links: [Link]) -> Int {
  links[0].seat.column + links[links.size - 1].travel
}

spec fn sections_traveled(links: [Link]) -> Int {
  unwrapped_column(links).floor_div(section_width) - links[0].seat.section()
}

proof fn travel_is_true(links: [Link]) {
  require is_unbroken(links)

  claim unwrapped_column(links).floor_mod(column_count) == links[links.size - 1].seat.column

  if links.size > 1 { travel_is_true(links[..links.size - 1]) }
}

proof fn section_is_true(links: [Link]) {
  require is_unbroken(links)

  claim (links[0].seat.section() + sections_traveled(links)).floor_mod(section_count)
    == links[links.size - 1].seat.section()

  travel_is_true(links)
}

// No link is long enough to skip a section, so the marshal keeps up with the chain.
proof fn no_section_is_skipped(links: [Link], sign: Int) {
  require is_unbroken(links) and (sign == 1 or sign == -1)

  claim sections_passed(links, sign) >= sign * sections_traveled(links)

  if links.size > 1 {
    earlier = links[..links.size - 1]
    no_section_is_skipped(earlier, sign)
    section_is_true(links)
    prove follows(links[links.size - 1], links[links.size - 2])

    // Even a fan's link spans only five columns, so it crosses at most one aisle.
    prove (sections_traveled(links) - sections_traveled(earlier)).abs() <= 1
  }
}

pub proof fn laps_pass_every_section(links: [Link], sign: Int, laps: Int) {
  require is_unbroken(links) and (sign == 1 or sign == -1)
  require laps * column_count <= sign * links[links.size - 1].travel

  claim laps * section_count <= sections_passed(links, sign)

  no_section_is_skipped(links, sign)
}
