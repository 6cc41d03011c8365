import random
import ./coach
import ./feeding
import ./game { Game }
import ./helpers { dials, launch, pass, played, played_by, press, presses_wildly, quiet_stadium }
import ./news
import ./stadium { Cheer }
import ./stories { from_to, story, up_to_last_press }
import ./venues { Venue }

test "an ordinary launch costs nothing" {
  expect dials(played(Game(:puddle_lane), [0, 56], until: each(56, 57))) == [93, 93]
  expect played(Game(:puddle_lane), [0, 56]).laps() == 2
}

test "a third idle stand costs a quarter of a load, unless it's five seconds after the second" {
  expect dials(played(Game(:puddle_lane), [0, 56, 255], until: 255)) == [76]
  expect dials(played(Game(:puddle_lane), [0, 56, 255], until: 256)) == [50]
  expect dials(played(Game(:puddle_lane), [0, 56, 256], until: each(256, 257))) == [75]
}

test "each later idle stand costs every running wave, but what it starts begins full" {
  presses = [0, 56, 180, 250]
  expect dials(played(Game(:puddle_lane), presses, until: 180)).last() == 85
  expect dials(played(Game(:puddle_lane), presses, until: 181)).last() == 60
  expect dials(played(Game(:puddle_lane), presses, until: 250)) == [51, 92, 92]
  expect dials(played(Game(:puddle_lane), presses, until: 251)) == [26, 67, 67]
  expect played(Game(:puddle_lane), presses).laps() == 3

  crowd = played(Game(:puddle_lane), presses, until: 181).crowd
  expect crowd.energy(crowd.trail_of(captain).wave()) == 100
}

test "a press while the twelve are resting neither adds to a row nor keeps it going" {
  expect dials(played(Game(:puddle_lane), [0, 10, 56], until: 57)) == [93, 93]
  expect dials(played(Game(:puddle_lane), [0, 56, 90, 256], until: 257)) == [75]
}

test "the warning shows from the second idle stand until its row is over" {
  told = story(Game(:puddle_lane), [0, 56], until: 400)
  expect told.ticks_when(scene => scene.has_warning) == from_to(57, 255)
}

test "a stand that bores the crowd gets a caption, beside any of its own" {
  expect up_to_last_press(:puddle_lane, [0, 56, 255]).last_words() == ["The crowd's getting bored"]
  expect up_to_last_press(:puddle_lane, [0, 56, 256]).last_words().is_empty()
  expect up_to_last_press(:puddle_lane, [0, 56, 90]).last_words() == ["Still resting!"]
  expect up_to_last_press(:puddle_lane, [0, 56, 180, 250]).last_words()
    == ["Launched!", "The crowd's getting bored"]
}

test "with no wave to lose anything, there's no warning and no caption" {
  // The ripples of the first two stands are all gone by the third.
  var game = played(Game(:the_cauldron), [0, 100], until: 280)
  expect not can_afford(game.crowd, 1) and game.crowd.waves.running(280).is_empty()
  expect coach.warning(game.crowd) == "" and not news.step(edit game, true).has(:crowd_bored)
}

// Presses, and says whether any wave lost more than a tick's worth of energy.
fn press_costs(edit crowd: Crowd) -> Bool {
  expect crowd.is_rested(captain)
  before = copy crowd.waves
  press(edit crowd)
  before.all.any((id, _) => crowd.waves.time_left(id, crowd.now) < before.time_left(id, crowd.now))
}

test "even a scrappy feed ends the row, and two more idle stands are then free" {
  // The goal's ripple reaches the fans soon after their launch.
  goal = Cheer { tick: 130, cause: :goal(:home), span: stadium.sections(11, 1), lasts: 400 }
  var crowd = Crowd(Stadium { ..quiet_stadium, cheers: [goal] })
  launch(edit crowd)
  while feeding.feed_on_offer(crowd) is none { pass(edit crowd, 1) }
  expect crowd.now < 56 + 200 and feeding.feed_on_offer(crowd)?.timing == :scrappy
  expect not press_costs(edit crowd)
  for is_third in [false, false, true] {
    pass(edit crowd, 60)
    expect feeding.feed_on_offer(crowd) is none and not crowd.waves.running(crowd.now).is_empty()
    expect press_costs(edit crowd) == is_third
  }
}

fn laps_for_rhythm(venue: Venue, gap: Int) -> Int {
  played_by(Game(venue), crowd => crowd.now % gap == 0).laps()
}

// These once scored 14, 19, 15, 17 and 9.
test laps_for_rhythm {
  :puddle_lane, 22  => 0
  :puddle_lane, 43  => 0
  :puddle_lane, 80  => 0
  :harbor_park, 43  => 0
  :glacier_bowl, 84 => 0
}

test "no steady rhythm from kickoff wins a star, at any gap under five seconds" {
  set_time_limit(120s)
  venue = each(Venue.all)
  expect venue.stars(laps_for_rhythm(venue, each(1..200))) == 0
}

// The rule as README.md gives it, kept apart from the crowd's own count.
data Model { row: Int = 0, last_stand: Int? = none }

fn Model.next_in_row(self, now: Int) -> Int {
  if @last_stand is some(tick) and now - tick < 200 { @row + 1 } else { 1 }
}

test "in wild play, the energy, the warning and the caption all follow a plain count of stands" {
  set_time_limit(120s)
  venue = each(Venue.all)
  odds = each(50, 150)
  quarter = venue.stadium().stamina / 4
  var game = Game(venue), rng = random.new(odds), model = Model {}, times_bored = 0
  while not game.is_over() {
    (now, before, offered) = (game.crowd.now, copy game.crowd.waves, game.advice())
    on_dials = before.running(now).map(((id, _)) => id)
    would_cost = model.next_in_row(now) >= 3 and on_dials.any(id => before.time_left(id, now) > 0)
    expect (coach.warning(game.crowd) != "") == would_cost

    reported = news.step(edit game, presses_wildly(game.crowd, edit rng, odds))
    did_stand = game.crowd.have_fans_just_stood()
    fed = if did_stand and offered is :feed(feed) { some(feed.wave) } else { none }
    if did_stand {
      model = Model { row: if fed is none { model.next_in_row(now) } else { 0 }, last_stand: now }
    }

    is_bored = did_stand and model.row >= 3
    expect reported.has(:crowd_bored) == (is_bored and would_cost)
    if is_bored { times_bored += 1 }
    for id, _ in before.all {
      loss = if is_bored and on_dials.has(id) { quarter } else { 0 }
      expected = max(before.time_left(id, now + 1) - loss, 0)
      left = game.crowd.waves.time_left(id, now + 1)
      expect if fed == id { left > expected } else { left == expected }
    }
  }

  expect times_bored >= 3
}
