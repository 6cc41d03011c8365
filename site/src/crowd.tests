import ./stadium { Cheer }
import ./helpers { launch, pass, press, quiet_stadium, rises_after_press, standing_seats }

test "nobody stands unprompted" {
  var crowd = Crowd(quiet_stadium)
  pass(edit crowd, 200)
  expect standing_seats(crowd).is_empty()
}

test "the button brings just the twelve fans to their feet" {
  var crowd = Crowd(quiet_stadium)
  press(edit crowd)
  expect standing_seats(crowd) == seats.all_seats().filter(seat => seat.is_fan())
}

test "the fans stand for 12 ticks, and then ignore the button for 30" {
  var crowd = Crowd(quiet_stadium)
  for tick in 0..100 {
    press(edit crowd)
    expect crowd.is_standing(seats.captain) == (tick % 43 < 12)
  }
}

test "one press sends a ripple each way, and they wipe each other out on the far side" {
  var crowd = Crowd(quiet_stadium)
  times_risen = rises_after_press(edit crowd, it => it.now == 300)
  expect times_risen.all(times => times == 1)
  expect standing_seats(crowd).is_empty()
}

test "a wave that's launched beside tired people goes one way, and outlasts the ripples" {
  var crowd = Crowd(quiet_stadium)
  launch(edit crowd)
  pass(edit crowd, 260)
  standing = standing_seats(crowd)
  expect standing.size > 50
  expect standing.all(seat => 130 < seat.column < 200)
}

test "with nobody still tired, a second press fares no better than the first" {
  var crowd = Crowd(Stadium {})
  launch(edit crowd)
  pass(edit crowd, 260)
  expect standing_seats(crowd).is_empty()
}

test "waves wipe each other out wherever they meet, even if one is much weaker" {
  weak = Cheer {
    tick: 9 * each(0..3),
    cause: :drums,
    span: stadium.sections(each(3..10), 1),
    lasts: 300,
  }

  var crowd = Crowd(Stadium { cheers: [weak] })
  times_risen = rises_after_press(edit crowd, it => it.now == 260)
  expect times_risen.sum() == seat_count and standing_seats(crowd).is_empty()
}

test "skipping the quiet columns never misses anyone" {
  var crowd = Crowd(quiet_stadium)
  launch(edit crowd)
  for _ in 0..360 {
    expected = seats.all_seats().filter(seat => crowd.decide(seat, false) is not none)
    expect crowd.find_rises(false).map(rise => rise.seat) == expected
    pass(edit crowd, 1)
  }
}
