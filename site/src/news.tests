import ./autopilot
import ./captions { Caption }
import ./coach
import ./helpers { played }
import ./venues { Venue }

fn news_from(venue: Venue, ticks: Int, presses: [Int]) -> List<News> {
  var game = Game(venue), news = List<News>()
  for tick in 0..ticks { news.append(step(edit game, presses.has(tick))) }
  news
}

fn endings(news: [News]) -> List<Ending> {
  news.filter_map(item => if item is :wave_ended(ending, _) { ending } else { none })
}

test "each press is reported with what it did" {
  expect news_from(:puddle_lane, 70, [0, 10, 56])
    == [:pressed(:ripple), :pressed(:resting), :pressed(:launch(:clockwise))]
}

test "the end of a wave is reported with its reason" {
  expect endings(news_from(:puddle_lane, 300, [0])) == [:met_another, :met_another]
  expect endings(news_from(:puddle_lane, 1000, [0, 56]))[2..] == [:faded]
  expect endings(news_from(:tunnel_road, 500, [0, 56]))[2..] == [:fell_at_tunnel]
}

test "every lap, cheer and snack break is reported once" {
  venue = each(Venue.all)
  var game = Game(venue), news = List<News>()
  while not game.is_over() {
    news.append(step(edit game, autopilot.should_press(game.crowd, 4)))
  }

  expect news.count(item => item is :lap(_)) == game.laps()
  expect news.count(item => item is :cheered(_)) == venue.stadium().cheers.size
  expect news.count(item => item is :snacks_opened(_)) == venue.stadium().snack_breaks.size
}

test "a wave isn't given up for lost while the fans can still carry it over the tunnel" {
  news = news_from(:tunnel_road, 480, [0, 56, each(395..420)])
  was_fed = news.any(item => item is :pressed(:feed(_)))
  expect was_fed == news.any(item => item is :lap(_))
  expect not (was_fed and endings(news).has(:fell_at_tunnel))
}

test "waves that slid past each other in a snack break are still reported as having met" {
  earlier = endings(news_from(:glacier_bowl, 2095, [])).size
  expect endings(news_from(:glacier_bowl, 2355, [2095]))[earlier..] == [:met_another, :met_another]
}

// The ticks before `end` on which the button has these words.
fn ticks_saying(words: Str, venue: Venue, presses: [Int], end: Int) -> List<Int> {
  var game = Game(venue), ticks = List<Int>()
  for tick in 0..end {
    if coach.cue(game.advice()).0 == words { ticks.push(tick) }
    game.step(presses.has(tick))
  }

  ticks
}

fn from_to(first: Int, last: Int) -> List<Int> { List.filled_by(last - first + 1, i => first + i) }

// Plays as far as the last press, and returns the game with the captions that came up on that tick.
fn after_presses(venue: Venue, presses: [Int]) -> (Game, List<Text>) {
  last = presses.last() else panic("no press")
  var game = Game(venue), shown = List<Caption>()
  for tick in 0..last { game.step(presses.has(tick)) }
  captions.update(edit shown, step(edit game, true), game.crowd.now)
  (game, shown.map(caption => caption.words))
}

test "the button says it's too late once a wave has met a goal's ripple by the fans" {
  expect ticks_saying("Feed it!", :harbor_park, [1340, 1396], 1800) == from_to(1739, 1743)
  expect ticks_saying("Too late", :harbor_park, [1340, 1396], 1800) == from_to(1744, 1755)
}

test "a stand that's too late brings the twelve up, and gets no praise" {
  (game, said) = after_presses(:harbor_park, [1340, 1396, 1750])
  expect game.crowd.time_since_rising(seats.captain) == 0
  expect said.is_empty()
  expect played(game, []).laps() == 1
}

test "it's too late for as long as two ripples face each other across the tunnel" {
  expect ticks_saying("Too late", :tunnel_road, [], 2400) == from_to(2359, 2375)
  for invitation in ["Feed it!", "Rescue it!"] {
    expect ticks_saying(invitation, :tunnel_road, [], 2400).is_empty()
  }
}

test "a stand between those ripples is idle, and gets no praise" {
  tick = each(2359, 2366, 2373)
  (game, said) = after_presses(:tunnel_road, [tick])
  expect said.is_empty() and game.crowd.idle_stands == 1
  expect news_from(:tunnel_road, tick + 1, [tick]).last() == :pressed(:too_late)
  expect played(game, []).laps() == 0
}

test "a wave that's alone at the tunnel can be fed, and carried over it" {
  (game, said) = after_presses(:tunnel_road, [0, 43, 396])
  expect said == ["Perfect!", "+1 lap"] and played(game, []).laps() == 1
}

test "the warning shows from the second idle stand until its row is over" {
  var game = Game(:puddle_lane), ticks = List<Int>()
  for tick in 0..400 {
    if coach.warning(game.crowd) != "" { ticks.push(tick) }
    game.step(tick is 0 | 56)
  }

  expect ticks == from_to(57, 255)
}

test "a stand that bores the crowd gets a caption, beside any of its own" {
  expect after_presses(:puddle_lane, [0, 56, 255]).1 == ["The crowd's getting bored"]
  expect after_presses(:puddle_lane, [0, 56, 256]).1.is_empty()
  expect after_presses(:puddle_lane, [0, 56, 90]).1 == ["Still resting!"]
  expect after_presses(:puddle_lane, [0, 56, 180, 250]).1
    == ["Launched!", "The crowd's getting bored"]
}

test "with no wave to lose anything, there's no warning and no caption" {
  // The ripples of the first two stands are all gone by the third.
  var game = played(Game(:the_cauldron), [0, 100], until: 280)
  expect not boredom.can_afford(game.crowd, 1) and game.crowd.waves.running(280).is_empty()
  expect coach.warning(game.crowd) == "" and not step(edit game, true).has(:crowd_bored)
}

test "The Cauldron offers a launch from six ticks before each beat" {
  expect ticks_saying("Launch →", :the_cauldron, [], 500) == from_to(114, 135)
  expect ticks_saying("← Launch", :the_cauldron, [], 1500) == from_to(1354, 1375)
  expect after_presses(:the_cauldron, [each(114, 120, 1354)]).1 == ["Launched!"]
}

test "resting comes before a launch on the drums" {
  expect ticks_saying("Resting…", :the_cauldron, [2511], 2600) == from_to(2512, 2553)
  expect ticks_saying("← Launch", :the_cauldron, [2511], 2600)
    == from_to(1354, 1375) + from_to(2554, 2569)
}

// `said` has the captions by the twelve, each with the tick that brought it.
data Story { stands: List<Int> = [], said: List<(Int, Text)> = [], laps: Int = 0 }

fn story(presses: [Int], take game: Game = Game(:puddle_lane)) -> Story {
  var told = Story {}
  while not game.is_over() {
    tick = game.crowd.now
    var shown = List<Caption>()
    captions.update(edit shown, step(edit game, presses.has(tick)), tick)
    if game.crowd.time_since_rising(seats.captain) == 0 { told.stands.push(tick) }
    for caption in shown {
      if caption.place is :close_up | :mood { told.said.push((tick, caption.words)) }
    }
  }

  expect game.minute() == 90
  Story { ..told, laps: game.laps() }
}

test "a kept press launches when the rest is over, and isn't told off" {
  launched = Story { stands: [0, 43], said: [(43, "Launched!")], laps: 2 }
  expect story([0, each(37, 42, 43)]) == launched and story([0, 38, 41]) == launched
  expect story([0, 10, 40])
    == Story { ..launched, said: [(10, "Still resting!"), (43, "Launched!")] }
}

test "a press that's seven ticks early is told off, and thrown away" {
  expect story([0, 36]) == Story { stands: [0], said: [(36, "Still resting!")], laps: 0 }
  expect ticks_saying("Resting…", :puddle_lane, [0, 36], 100) == from_to(1, 49)
  expect ticks_saying("Launch →", :puddle_lane, [0, 36], 51) == [50]
}

test "a kept press launches a second wave behind a feed" {
  expect story([0, 43, 393, 431]) == Story {
    stands: [0, 43, 393, 436],
    said: [(43, "Launched!"), (393, "Perfect!"), (436, "Launched!")],
    laps: 5,
  }
}

test "a kept press feeds a wave, and is judged by when the twelve stand" {
  // They're put off until 788, as the second wave arrives. It can't be fed before 784.
  put_off: List<Int> = [0, 43, 393, 436, 683, 719, 726, 740, 754, 767]
  told = story(put_off + [782])
  expect told.said.last() == (788, "Good") and told == story(put_off + [788])
}

test "a kept press bores the crowd when the twelve stand, and not before" {
  told = story([0, 40, 80])
  expect told.stands == [0, 43, 86] and told.laps == 1
  expect told.said == [(43, "Launched!"), (86, "The crowd's getting bored")]

  var game = played(Game(:puddle_lane), [0, 40, 80], until: 86)
  (launched, _) = game.crowd.waves.running(86).last() else panic("no wave")
  expect game.crowd.energy(launched) == 95
  game.step(false)
  expect game.crowd.energy(launched) == 70
}

test "a press is kept in the fifth tie" {
  expect story([0, 40], game: Game(:glacier_bowl, cup: 1))
    == Story { stands: [0, 43], said: [(43, "Launched!")], laps: 1 }
}
