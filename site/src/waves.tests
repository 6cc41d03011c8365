import ./crowd { Crowd }
import ./helpers { launch, pass, press, quiet_stadium }
import ./stadium { Cheer, Span, Stadium }

test "two ripples that cover the whole stadium between them aren't a lap" {
  var crowd = Crowd(quiet_stadium)
  for _ in 0..4 {
    press(edit crowd)
    pass(edit crowd, 200)
  }

  expect crowd.waves.all.values().sum(wave => wave.lead.distance()) >= 4 * (column_count - 4)
  expect crowd.waves.laps() == 0
}

test "a lap counts when the wave is back where it began, whichever way it went" {
  old_timers = each(Span { first: 215, width: 8 }, Span { first: 11, width: 8 })
  var crowd = Crowd(Stadium { old_timers })
  launch(edit crowd)
  while crowd.waves.laps() == 0 and crowd.now < 600 { pass(edit crowd, 1) }

  expect crowd.waves.laps() == 1
  wave = crowd.waves.all.values().max_by(wave => wave.lead.distance()) else panic("no wave")
  expect 6 <= wave.front() <= 11
}

test "a wave is paid once for a lap, though 14 rows of people finish it" {
  var crowd = Crowd(quiet_stadium)
  launch(edit crowd)
  pass(edit crowd, 480)
  expect crowd.waves.laps() == 1
}

test "a few people who jump up just ahead of a wave don't steal its lap" {
  var crowd = Crowd(quiet_stadium)
  launch(edit crowd)
  pass(edit crowd, 143)
  front = crowd.waves.running(200)[0].1.front()

  // This is the same match again, but for one column that cheers.
  cheer = Cheer { tick: 200, cause: :drums, span: Span { first: front + 1, width: 1 }, lasts: 700 }
  crowd = Crowd(Stadium { ..quiet_stadium, cheers: [cheer] })
  launch(edit crowd)
  pass(edit crowd, 380)
  expect crowd.waves.laps() == 1
}
