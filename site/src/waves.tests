import random
import ./cups { Tie }
import ./crowd { Crowd }
import ./helpers {
  launch, pass, press, presses_wildly, quiet_stadium, rises_after_press, standing_seats,
}
import ./stadium { Cheer, SnackBreak, Span, Stadium }
import ./venues { Venue }

test "two ripples that cover the whole stadium between them aren't a lap" {
  var crowd = Crowd(quiet_stadium)
  for _ in 0..4 {
    press(edit crowd)
    pass(edit crowd, 200)
  }

  expect crowd.waves.all.values().sum(wave => wave.lead.distance()) >= 4 * (column_count - 4)
  expect crowd.waves.laps() == 0
}

test "a lap counts when the wave is back where it began, whichever way it went" {
  old_timers = each(Span { first: 215, width: 8 }, Span { first: 11, width: 8 })
  var crowd = Crowd(Stadium { old_timers })
  launch(edit crowd)
  while crowd.waves.laps() == 0 and crowd.now < 600 { pass(edit crowd, 1) }

  expect crowd.waves.laps() == 1
  wave = crowd.waves.all.values().max_by(wave => wave.lead.distance()) else panic("no wave")
  expect 6 <= wave.front() <= 11
}

test "a wave is paid once for a lap, though 14 rows of people finish it" {
  var crowd = Crowd(quiet_stadium)
  launch(edit crowd)
  pass(edit crowd, 480)
  expect crowd.waves.laps() == 1
}

test "a few people who jump up just ahead of a wave don't steal its lap" {
  var crowd = Crowd(quiet_stadium)
  launch(edit crowd)
  pass(edit crowd, 143)
  front = crowd.waves.running(200)[0].1.front()

  // This is the same match again, but for one column that cheers.
  cheer = Cheer { tick: 200, cause: :drums, span: Span { first: front + 1, width: 1 }, lasts: 700 }
  crowd = Crowd(Stadium { ..quiet_stadium, cheers: [cheer] })
  launch(edit crowd)
  pass(edit crowd, 380)
  expect crowd.waves.laps() == 1
}

// If either ripple of one press got past the other, it would lift people who had stood already.
fn expect_ripples_wipe_out(stadium: Stadium, pressed_at: Int) {
  var crowd = Crowd(stadium)
  pass(edit crowd, pressed_at)
  times_risen = rises_after_press(edit crowd, it => it.now == pressed_at + 320)
  expect times_risen.max() == 1 and standing_seats(crowd).is_empty()

  // They did meet, since every column stood.
  expect times_risen.chunks(seats.row_count).all(column => column.has(1))
}

test "ripples wipe each other out in a snack break, as people leave, stay away or come back" {
  (from, until) =
    each((130, 900), (160, 900), (-100, 900), (-100, 130), (-100, 150), (-100, 170), (-100, 190))
  snack = SnackBreak { from, until, span: stadium.sections(5, 3), rows_left: each(2, 3, 5) }
  expect_ripples_wipe_out(Stadium { snack_breaks: [snack] }, 0)
}

test "a ripple can't slip past another by way of people who are just back from a snack" {
  (venue, pressed_at) =
    each((Venue.glacier_bowl, 2105), (Venue.the_cauldron, 2219), (Venue.the_cauldron, 2270))
  expect_ripples_wipe_out(Stadium { ..venue.stadium(), cheers: [] }, pressed_at)
}

// The waves that are within three columns of one that's coming the other way.
fn head_on(crowd: Crowd) -> List<(WaveId, Wave)> {
  running = crowd.waves.running(crowd.now)
  running.filter(((id, wave)) => running.any(((other_id, other)) => {
    other_id.heading != id.heading and seats.offset(wave.front(), other.front()).abs() <= 3
  }))
}

test "in every real match, waves that meet are both gone within 0.6 seconds" {
  set_time_limit(120s)
  venue = each(Venue.all)
  odds = each(20, 40, 80)
  plan = Tie { cup: each(1, 37), venue }.stadium()
  var crowd = Crowd(plan), rng = random.new(odds), met_at = Map<WaveId, Int>()
  everyone = seats.all_seats()
  while crowd.now < 3600 {
    crowd.step(presses_wildly(crowd, edit rng, odds))
    for (id, _) in head_on(crowd) { _ = met_at.get_or_insert(id, crowd.now) }
    for seat in everyone {
      if crowd.is_standing(seat) and met_at.get(crowd.trail_of(seat).wave()) is some(tick) {
        expect crowd.now - tick < 24
      }
    }
  }

  expect met_at.size >= 6
}

test "a goal's ripple isn't wiped out by a meeting that another of its ripples has" {
  goal = Cheer { tick: 110, cause: :goal(:home), span: stadium.sections(2, 4), lasts: 200 }
  var crowd = Crowd(Stadium { cheers: [goal] })

  // One of the press's ripples is halfway through those sections at the goal, so it leaves a block
  // of rested people on each side. The other runs into the far block's clockwise ripple.
  press(edit crowd)
  pass(edit crowd, 210)

  // The near block's clockwise ripple has met nothing.
  expect standing_seats(crowd).count(seat => 90 < seat.column < 130) > 50
  expect crowd.waves.running(crowd.now).count(((id, _)) => id.heading == :clockwise) == 1
}

// The front of a wave stands for all of it, in a meeting and on its dial. Nobody joins from more
// than a section behind, and six more columns allow for chains that began a little apart.
fn expect_each_wave_in_one_place(crowd: Crowd) {
  for seat in standing_seats(crowd) {
    trail = crowd.trail_of(seat)
    if trail.rose_at < crowd.now or trail.distance() < shortest_run { continue }
    wave = crowd.waves.all.get(trail.wave()) else panic("it isn't on record")
    expect seats.offset(seat.column, wave.front()).abs() <= section_width + 6
  }
}

// One press's ripples are somewhere in the stands for all of this time.
type CheerTick = Int where 0 <= it <= 180
type CheerWidth = Int where 1 <= it <= column_count

test "a wave is in one place, however a cheer falls across tired people" (
  tick: CheerTick,
  first: Column,
  width: CheerWidth,
) {
  set_time_limit(120s)
  goal = Cheer { tick, cause: :goal(:home), span: Span { first, width }, lasts: 200 }
  var crowd = Crowd(Stadium { ..quiet_stadium, cheers: [goal] })
  press(edit crowd)
  pass(edit crowd, tick)
  for _ in 0..60 {
    pass(edit crowd, 1)
    expect_each_wave_in_one_place(crowd)
  }
}

test "in every real match, a wave is in one place after a goal that catches another passing" {
  set_time_limit(120s)
  venue = each(Venue.all)
  head_start = each(60, 90, 120, 150)
  for goal in venue.stadium().cheers.filter(cheer => cheer.lasts > 0) {
    var crowd = Crowd(Stadium { ..venue.stadium(), cheers: [Cheer { ..goal, tick: head_start }] })
    press(edit crowd)
    pass(edit crowd, head_start)
    for _ in 0..60 {
      pass(edit crowd, 1)
      expect_each_wave_in_one_place(crowd)
    }
  }
}
