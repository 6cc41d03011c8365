import ./crowd { Crowd }
import ./feeding
import ./helpers { launch, pass, press, quiet_stadium, rises_after_press, standing_seats }
import ./venues { Venue }

fn with_cheer(tick: Int, span: Span, lasts: Int) -> Crowd {
  Crowd(Stadium { ..quiet_stadium, cheers: [Cheer { tick, cause: :goal(:home), span, lasts }] })
}

fn ticks_to_first_lap(stadium: Stadium) -> Int? {
  var crowd = Crowd(stadium)
  launch(edit crowd)
  while crowd.now < 900 {
    if crowd.waves.laps() > 0 { return crowd.now }
    pass(edit crowd, 1)
  }

  none
}

test "a span can run across the top of the ring" {
  span = Span { first: 214, width: 4 }
  expect [213, 214, 215, 0, 1, 2].filter(column => span.has(column)) == [214, 215, 0, 1]
}

test "the next beat is the soonest on either side, until the last has gone" {
  cauldron = Venue.the_cauldron.stadium()
  expect [0, 120, 121, 921, 2920, 2921].map(now => cauldron.next_beat(now))
    == [120, 120, 520, 1360, 2920, none]
  expect Venue.harbor_park.stadium().next_beat(0) is none
}

test "a cheer lifts its own sections, and spreads only if it has energy" {
  lasts = each(0, 60)
  var crowd = with_cheer(10, sections(3, 2), lasts)
  pass(edit crowd, 11)
  expect standing_seats(crowd) == seats.all_seats().filter(seat => 54 <= seat.column < 90)
  pass(edit crowd, 30)
  expect standing_seats(crowd).is_empty() == (lasts == 0)
  pass(edit crowd, 45)
  expect standing_seats(crowd).is_empty()
}

test "not even a goal lifts people who are tired" {
  var crowd = with_cheer(60, Span { first: 215, width: 8 }, 0)
  press(edit crowd)
  pass(edit crowd, 60)
  expect not standing_seats(crowd).any(seat => quiet_stadium.is_old_timer(seat))
}

test "a goal's ripple wipes out a wave, and its twin doesn't inherit the lap" {
  var crowd = with_cheer(230, sections(9, 1), 120)
  launch(edit crowd)
  pass(edit crowd, 245)

  // All that's left is the twin, which has run on to the fans.
  expect standing_seats(crowd).size > 50
  expect standing_seats(crowd).all(seat => Span { first: 206, width: 20 }.has(seat.column))
  pass(edit crowd, 200)
  expect standing_seats(crowd).is_empty() and crowd.waves.laps() == 0
}

test "people leave for a snack from the back rows, a few at a time, and all come back" {
  snack = SnackBreak { from: 100, until: 400, span: sections(6, 1), rows_left: 4 }
  stadium = Stadium { snack_breaks: [snack] }
  away = [99, 130, 300, 430, 500].map(
    tick => seats.all_seats().count(seat => not stadium.is_occupied(seat, tick))
  )

  expect away[0] == 0 and away[4] == 0
  expect 0 < away[1] < away[2] and 0 < away[3] < away[2]
  expect stadium.is_occupied(Seat { column: 110, row: 3 }, 300)
  expect not stadium.is_occupied(Seat { column: 110, row: 9 }, 300)
  expect stadium.is_occupied(Seat { column: 107, row: 9 }, 300)
}

test "a snack break slows a wave without stopping it" {
  snack = SnackBreak { from: -100, until: 900, span: sections(5, 3), rows_left: 2 }
  usual = ticks_to_first_lap(quiet_stadium) else panic("no lap")
  slowed = ticks_to_first_lap(Stadium { ..quiet_stadium, snack_breaks: [snack] })
  expect slowed is some(ticks) and ticks > usual + 10
}

test "people who come back just behind a wave don't turn it round" {
  snack = SnackBreak {
    from: -100,
    until: 170 + 10 * each(0..8),
    span: sections(5, 3),
    rows_left: 2,
  }

  var crowd = Crowd(Stadium { ..quiet_stadium, snack_breaks: [snack] })
  launch(edit crowd)
  pass(edit crowd, 300)
  expect standing_seats(crowd).size > 50 and standing_seats(crowd).all(seat => seat.column > 150)
}

test "only the fans can carry a wave over the tunnel" {
  stadium = Stadium { ..quiet_stadium, has_tunnel: true }
  expect ticks_to_first_lap(stadium) is none

  var crowd = Crowd(stadium)
  launch(edit crowd)
  while crowd.now < 500 { crowd.step(feeding.feed_on_offer(crowd)?.timing == :perfect) }
  expect crowd.waves.laps() == 1 and not standing_seats(crowd).is_empty()
}

test "people who come back from a snack don't make a wave swirl" {
  var crowd = Crowd(Venue.glacier_bowl.stadium())
  pass(edit crowd, each(1064, 1094, 1140))
  times_risen = rises_after_press(edit crowd, it => {
    standing_seats(it).is_empty() or it.stadium.cheer_at(it.now) is not none
  })

  expect times_risen.max() == 1
}
