import ./autopilot
import ./helpers { played }
import ./stories { Story, from_to, story }
import ./venues { Venue }

fn endings(told: Story) -> List<Ending> {
  told.news().filter_map(item => if item is :wave_ended(ending, _) { ending } else { none })
}

test "each press is reported with what it did" {
  expect story(Game(:puddle_lane), [0, 10, 56], until: 70).news()
    == [:pressed(:ripple), :pressed(:resting), :pressed(:launch(:clockwise))]
}

test "the end of a wave is reported with its reason" {
  expect endings(story(Game(:puddle_lane), [0], until: 300)) == [:met_another, :met_another]
  expect endings(story(Game(:puddle_lane), [0, 56], until: 1000))[2..] == [:faded]
  expect endings(story(Game(:tunnel_road), [0, 56], until: 500))[2..] == [:fell_at_tunnel]
}

test "every lap, cheer and snack break is reported once" {
  venue = each(Venue.all)
  var game = Game(venue), news = List<News>()
  while not game.is_over() {
    news.append(step(edit game, autopilot.should_press(game.crowd, 4)))
  }

  expect news.count(item => item is :lap(_)) == game.laps()
  expect news.count(item => item is :cheered(_)) == venue.stadium().cheers.size
  expect news.count(item => item is :snacks_opened(_)) == venue.stadium().snack_breaks.size
}

test "a wave isn't given up for lost while the fans can still carry it over the tunnel" {
  told = story(Game(:tunnel_road), [0, 56, each(395..420)], until: 480)
  was_fed = told.news().any(item => item is :pressed(:feed(_)))
  expect was_fed == told.news().any(item => item is :lap(_))
  expect not (was_fed and endings(told).has(:fell_at_tunnel))
}

test "a wave that's cut off by a ripple too short to be a wave is still reported as having met it" {
  told = story(Game(:puddle_lane), [0, 43, each(364..376)], until: 400)
  expect endings(told)[2..] == [:met_another]
}

test "waves that slid past each other in a snack break are still reported as having met" {
  earlier = endings(story(Game(:glacier_bowl), [], until: 2095)).size
  expect endings(story(Game(:glacier_bowl), [2095], until: 2355))[earlier..]
    == [:met_another, :met_another]
}

// `said` has the captions by the twelve, each with the tick that brought it.
data Recap { stands: List<Int>, said: List<(Int, Text)>, laps: Int }

fn recap(presses: [Int], take game: Game = Game(:puddle_lane)) -> Recap {
  told = story(game, presses)
  expect told.end.minute() == 90
  by_the_twelve = told.captions().filter(caption => caption.place is :close_up | :mood)
  said = by_the_twelve.map(caption => (caption.tick, caption.words))
  Recap { stands: told.stands(), said, laps: told.end.laps() }
}

test "a kept press launches when the rest is over, and isn't told off" {
  launched = Recap { stands: [0, 43], said: [(43, "Launched!")], laps: 2 }
  expect recap([0, each(37, 42, 43)]) == launched and recap([0, 38, 41]) == launched
  expect recap([0, 10, 40])
    == Recap { ..launched, said: [(10, "Still resting!"), (43, "Launched!")] }
}

test "a press that's seven ticks early is told off, and thrown away" {
  expect recap([0, 36]) == Recap { stands: [0], said: [(36, "Still resting!")], laps: 0 }
  expect story(Game(:puddle_lane), [0, 36], until: 100).ticks_saying("Resting…") == from_to(1, 49)
  expect story(Game(:puddle_lane), [0, 36], until: 51).ticks_saying("Launch →") == [50]
}

test "a kept press launches a second wave behind a feed" {
  expect recap([0, 43, 393, 431]) == Recap {
    stands: [0, 43, 393, 436],
    said: [(43, "Launched!"), (393, "Perfect!"), (436, "Launched!")],
    laps: 5,
  }
}

test "a kept press feeds a wave, and is judged by when the twelve stand" {
  // They're put off until 788, as the second wave arrives. It can't be fed before 784.
  put_off: List<Int> = [0, 43, 393, 436, 683, 719, 726, 740, 754, 767]
  told = recap(put_off + [782])
  expect told.said.last() == (788, "Good") and told == recap(put_off + [788])
}

test "a kept press bores the crowd when the twelve stand, and not before" {
  told = recap([0, 40, 80])
  expect told.stands == [0, 43, 86] and told.laps == 1
  expect told.said == [(43, "Launched!"), (86, "The crowd's getting bored")]

  var game = played(Game(:puddle_lane), [0, 40, 80], until: 86)
  (launched, _) = game.crowd.waves.running(86).last() else panic("no wave")
  expect game.crowd.energy(launched) == 95
  game.step(false)
  expect game.crowd.energy(launched) == 70
}

test "a press is kept in the fifth tie" {
  expect recap([0, 40], game: Game(:glacier_bowl, cup: 1))
    == Recap { stands: [0, 43], said: [(43, "Launched!")], laps: 1 }
}
