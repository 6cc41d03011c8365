import ./autopilot
import ./game { Game }

expect Venue.all.map(venue => of(Tie { cup: 1, venue })) == [10, 11, 16, 14, 11]

test "every target is its share of what the autopilot makes in that match, so it can be reached" {
  set_time_limit(120s)
  (cup, venue) = (each(1..101), each(Venue.all))
  var game = Game(venue, cup: cup)
  while not game.is_over() { game.step(autopilot.should_press(game.crowd, 3)) }
  expect game.minute() == 90 and game.laps() == autopilot_laps[cup - 1][Int(venue)]

  target = game.target() else panic("a tie has a target")
  expect (target - 1) * 10 < game.laps() * (4 + Int(venue)) <= target * 10
  expect 1 <= target <= game.laps()
}

test "no tie makes a lap without a press" {
  set_time_limit(120s)
  var game = Game(each(Venue.all), cup: each(1..101))
  while not game.is_over() { game.step(false) }
  expect game.laps() == 0
}
