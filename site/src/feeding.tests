import ./stadium { Cheer, Stadium }
import ./helpers { launch, pass, press, quiet_stadium, standing_seats }

// Returns a crowd whose wave has just come back within sight of the fans.
fn arriving() -> Crowd {
  var crowd = Crowd(quiet_stadium)
  launch(edit crowd)
  pass(edit crowd, 100)
  while feed_on_offer(crowd) is none { pass(edit crowd, 1) }
  crowd
}

test "a wave that nobody feeds fades away" {
  var crowd = Crowd(quiet_stadium)
  launch(edit crowd)
  pass(edit crowd, quiet_stadium.stamina - 10)
  expect not standing_seats(crowd).is_empty()
  pass(edit crowd, 30)
  expect standing_seats(crowd).is_empty()
  expect crowd.waves.laps() == 2
}

test "the timing peaks as the crest passes, and the chance lasts over half a second" {
  var crowd = arriving(), timings = List<Timing>(), ticks = 0
  while feed_on_offer(crowd) is some(feed) {
    if timings.last() != feed.timing { timings.push(feed.timing) }
    ticks += 1
    pass(edit crowd, 1)
  }

  expect timings == [:scrappy, :good, :perfect, :good, :scrappy]
  expect 20 < ticks < 32
}

test "a feed adds its boost to the wave, and starts no other" {
  var crowd = arriving()
  pass(edit crowd, each(0, 6, 12, 20))
  feed = feed_on_offer(crowd) else panic("no feed")
  energy = crowd.energy(feed.wave)
  wave_count = crowd.waves.all.size
  press(edit crowd)
  expect (crowd.energy(feed.wave) - min(energy + feed.timing.boost, 100)).abs() <= 1
  pass(edit crowd, 60)
  expect crowd.waves.all.size == wave_count and crowd.waves.laps() == 1
}

test "a wave that missed a feed can be rescued a lap later, and then keeps going" {
  var crowd = arriving()
  expect feed_on_offer(crowd)?.is_rescue == false
  pass(edit crowd, 100)
  while feed_on_offer(crowd)?.timing != :perfect { pass(edit crowd, 1) }
  expect feed_on_offer(crowd)?.is_rescue == true
  press(edit crowd)
  pass(edit crowd, 450)
  expect crowd.waves.laps() == 3
}

test "standing too early cuts the wave off just short of its lap" {
  var crowd = Crowd(quiet_stadium)
  launch(edit crowd)
  pass(edit crowd, 100)
  while not crowd.is_standing(seats.Seat { column: 208, row: 6 }) { pass(edit crowd, 1) }
  press(edit crowd)
  pass(edit crowd, 150)

  // A wave is running on as if nothing had happened, but it's a different one.
  expect standing_seats(crowd).size > 50
  expect crowd.waves.laps() == 0
}

test "a goal's ripple can be rescued, and its lap counts from where the goal started it" {
  goal = Cheer { tick: 0, cause: :goal(:home), span: stadium.sections(10, 1), lasts: 100 }
  var crowd = Crowd(Stadium { cheers: [goal] })
  while feed_on_offer(crowd)?.timing != :perfect { pass(edit crowd, 1) }
  feed = feed_on_offer(crowd) else panic("no feed")
  expect feed.is_rescue
  press(edit crowd)
  while crowd.waves.laps() == 0 and crowd.now < 600 { pass(edit crowd, 1) }
  expect crowd.waves.all.get(feed.wave) is some(wave) and 195 <= wave.front() <= 199
}
