import ./autopilot
import ./stories { Story, story }
import ./venues { Venue }

fn endings(told: Story) -> List<Ending> {
  told.news().filter_map(item => if item is :wave_ended(ending, _) { ending } else { none })
}

test "each press is reported with what it did" {
  expect story(Game(:puddle_lane), [0, 10, 56], until: 70).news()
    == [:pressed(:ripple), :pressed(:resting), :pressed(:launch(:clockwise))]
}

test "the end of a wave is reported with its reason" {
  expect endings(story(Game(:puddle_lane), [0], until: 300)) == [:met_another, :met_another]
  expect endings(story(Game(:puddle_lane), [0, 56], until: 1000))[2..] == [:faded]
  expect endings(story(Game(:tunnel_road), [0, 56], until: 500))[2..] == [:fell_at_tunnel]
}

test "every lap, cheer and snack break is reported once" {
  venue = each(Venue.all)
  var game = Game(venue), news = List<News>()
  while not game.is_over() {
    news.append(step(edit game, autopilot.should_press(game.crowd, wanted: 4)))
  }

  expect news.count(item => item is :lap(_)) == game.laps()
  expect news.count(item => item is :cheered(_)) == venue.stadium().cheers.size
  expect news.count(item => item is :snacks_opened(_)) == venue.stadium().snack_breaks.size
}

test "a wave isn't given up for lost while the fans can still carry it over the tunnel" {
  told = story(Game(:tunnel_road), [0, 56, each(395..420)], until: 480)
  was_fed = told.news().any(item => item is :pressed(:feed(_)))
  expect was_fed == told.news().any(item => item is :lap(_))
  expect not (was_fed and endings(told).has(:fell_at_tunnel))
}

test "a wave that's cut off by a ripple too short to be a wave is still reported as having met it" {
  told = story(Game(:puddle_lane), [0, 43, each(364..376)], until: 400)
  expect endings(told)[2..] == [:met_another]
}

test "waves that slid past each other in a snack break are still reported as having met" {
  earlier = endings(story(Game(:glacier_bowl), [], until: 2095)).size
  expect endings(story(Game(:glacier_bowl), [2095], until: 2355))[earlier..]
    == [:met_another, :met_another]
}
