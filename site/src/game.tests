import ./autopilot

fn play(venue: Venue, should_press: fn(Crowd) -> Bool) -> Game {
  var game = Game(venue)
  while not game.is_over() { game.step(should_press(game.crowd)) }
  game
}

test "every stadium's three stars can be won" {
  venue = each(Venue.puddle_lane, :harbor_park, :tunnel_road, :the_cauldron, :glacier_bowl)
  expect venue.stars(play(venue, crowd => autopilot.should_press(crowd, 3)).laps()) == 3
}

test "no stadium makes a lap by itself" {
  venue = each(Venue.puddle_lane, :harbor_park, :tunnel_road, :the_cauldron, :glacier_bowl)
  expect play(venue, _ => false).laps() == 0
}

test "hammering on the button scores nothing" {
  venue = each(Venue.puddle_lane, :harbor_park, :tunnel_road, :the_cauldron, :glacier_bowl)
  gap = each(1, 5, 10, 14, 16, 20)
  expect play(venue, crowd => crowd.now % gap == 0).laps() == 0
}

test "hammering from kickoff scores nothing, whichever tick it starts on" {
  set_time_limit(120s)
  venue = each(Venue.puddle_lane, :harbor_park, :tunnel_road, :the_cauldron, :glacier_bowl)
  start = each(0..20)
  expect play(venue, crowd => crowd.now % 20 == start).laps() == 0
}

test "the count of hammered rises includes the one that's allowed" {
  expect count_hammered_rises(Game(:puddle_lane), List.filled(10, 20)) == 1
}

// At least two presses a second, however uneven.
type Gap = Int where 1 <= it <= 20

test "uneven hammering brings the fans up once, and they answer again when it stops" (
  gaps: [Gap; 12],
) {
  var game = Game(:puddle_lane)
  game.step(true)
  for gap in gaps {
    for tick in 1..=gap { game.step(tick == gap) }
  }

  expect game.crowd.trail_of(captain).rose_at == 1
  for _ in 0..ticks_per_second { game.step(false) }
  game.step(true)
  expect game.crowd.time_since_rising(captain) == 0
}

test "a press just before the fans have rested puts them off for a moment" {
  var game = Game(:puddle_lane)
  for tick in 0..41 { game.step(tick == 0 or tick == 40) }
  expect game.wait_for_fans() == 13
  for _ in 0..13 {
    expect game.advice() == :resting
    game.step(false)
  }

  game.step(true)
  expect game.crowd.is_standing(captain)
}

test "a second early press puts them off for longer, but isn't held against them next time" {
  var game = Game(:puddle_lane)
  for tick in 0..41 { game.step(tick is 0 | 30 | 40) }
  expect game.wait_for_fans() == 20
  for tick in 41..102 { game.step(tick is 61 | 101) }
  expect game.wait_for_fans() == 13
}

test "the match stops at the final whistle" {
  var game = play(:harbor_park, _ => false)
  game.step(true)
  expect game.minute() == 90 and not game.crowd.is_standing(captain)
  expect game.goals(:home) == 3 and game.goals(:away) == 1
}

test "a star needs its whole number of laps" {
  expect [0, 2, 3, 9, 10, 19, 20, 40].map(laps => Venue.puddle_lane.stars(laps))
    == [0, 0, 1, 1, 2, 2, 3, 3]
}
