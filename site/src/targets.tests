import ./autopilot
import ./game { Game }
import ./helpers { played, played_by }

expect Venue.all.map(venue => of(Tie { cup: 1, venue })) == [10, 11, 16, 14, 11]

test "every target is its share of what the autopilot makes in that match, so it can be reached" {
  set_time_limit(120s)
  (cup, venue) = (each(1..101), each(Venue.all))
  game = played_by(Game(venue, cup: cup), crowd => autopilot.should_press(crowd))
  expect game.minute() == 90 and game.laps() == autopilot_laps[cup - 1][Int(venue)]

  target = game.target() else panic("a tie has a target")
  expect (target - 1) * 10 < game.laps() * (4 + Int(venue)) <= target * 10
  expect 1 <= target <= game.laps()
}

test "no tie makes a lap without a press" {
  set_time_limit(120s)
  expect played(Game(each(Venue.all), cup: each(1..101)), []).laps() == 0
}
