import ./autopilot
import ./venues { Venue }

fn news_from(venue: Venue, ticks: Int, presses: [Int]) -> List<News> {
  var game = Game(venue), news = List<News>()
  for tick in 0..ticks { news.append(step(edit game, presses.has(tick))) }
  news
}

fn endings(news: [News]) -> List<Ending> {
  news.filter_map(item => if item is :wave_ended(ending, _) { ending } else { none })
}

test "each press is reported with what it did" {
  expect news_from(:puddle_lane, 70, [0, 10, 56])
    == [:pressed(:ripple), :pressed(:resting), :pressed(:launch(:clockwise))]
}

test "the end of a wave is reported with its reason" {
  expect endings(news_from(:puddle_lane, 300, [0])) == [:met_another, :met_another]
  expect endings(news_from(:puddle_lane, 1000, [0, 56]))[2..] == [:faded]
  expect endings(news_from(:tunnel_road, 500, [0, 56]))[2..] == [:fell_at_tunnel]
}

test "every lap, cheer and snack break is reported once" {
  venue = each(Venue.puddle_lane, :harbor_park, :tunnel_road, :the_cauldron, :glacier_bowl)
  var game = Game(venue), news = List<News>()
  while not game.is_over() {
    news.append(step(edit game, autopilot.should_press(game.crowd, 4)))
  }

  expect news.count(item => item is :lap(_)) == game.laps()
  expect news.count(item => item is :cheered(_)) == venue.stadium().cheers.size
  expect news.count(item => item is :snacks_opened(_)) == venue.stadium().snack_breaks.size
}

test "a wave isn't given up for lost while the fans can still carry it over the tunnel" {
  news = news_from(:tunnel_road, 480, [0, 56, each(395..420)])
  was_fed = news.any(item => item is :pressed(:feed(_)))
  expect was_fed == news.any(item => item is :lap(_))
  expect not (was_fed and endings(news).has(:fell_at_tunnel))
}

test "waves that slid past each other in a snack break are still reported as having met" {
  earlier = endings(news_from(:glacier_bowl, 2095, [])).size
  expect endings(news_from(:glacier_bowl, 2355, [2095]))[earlier..] == [:met_another, :met_another]
}
