import random
import ./game { Game, full_time }
import ./helpers { dials, played, played_by }
import ./news
import ./stories { from_to, story }
import ./venues { Venue }

test "hammering on the button scores nothing" {
  venue = each(Venue.all)
  gap = each(1, 5, 10, 14, 16, 20)
  expect played_by(Game(venue), crowd => crowd.now % gap == 0).laps() == 0
}

test "hammering from kickoff scores nothing, whichever tick it starts on" {
  set_time_limit(120s)
  venue = each(Venue.all)
  start = each(0..20)
  expect played_by(Game(venue), crowd => crowd.now % 20 == start).laps() == 0
}

// At least two presses a second, however uneven.
type Gap = Int where 1 <= it <= 20

test "uneven hammering brings the fans up once, and they answer again when it stops" (
  gaps: [Gap; 12],
) {
  var game = Game(:puddle_lane)
  game.step(true)
  for gap in gaps {
    for tick in 1..=gap { game.step(tick == gap) }
  }

  expect game.crowd.trail_of(captain).rose_at == 1
  for _ in 0..ticks_per_second { game.step(false) }
  game.step(true)
  expect game.crowd.have_fans_just_stood()
}

test "a press that's too early to keep puts the fans off for a moment" {
  var game = played(Game(:puddle_lane), [0, 36], until: 37)
  expect game.wait_for_fans() == 13
  for _ in 0..13 {
    expect game.advice() == :resting
    game.step(false)
  }

  game.step(true)
  expect game.crowd.is_standing(captain)
}

test "a second early press puts them off for longer, but isn't held against them next time" {
  game = played(Game(:puddle_lane), [0, 30, 36], until: 37)
  expect game.wait_for_fans() == 20

  // The stand at 57 is for a press on that tick, or for one that was kept.
  expect played(game, [each(57, 52), 93], until: 94).wait_for_fans() == 13
}

// The ticks on which the twelve stand at Puddle Lane.
fn stands_for(presses: [Int]) -> List<Int> {
  story(Game(:puddle_lane), presses, until: 200).stands()
}

test "a press up to six ticks early is kept, and more presses meanwhile add nothing" {
  expect stands_for([0, each(37..44)]) == [0, 43]
  expect stands_for([0, 38, each(39..44)]) == [0, 43]
  expect stands_for([0, 36]) == [0]
}

test "a press is kept at the end of being put off too" {
  expect stands_for([0, 36, each(44..51)]) == [0, 50]
  expect stands_for([0, 36, 43]) == [0]
  expect stands_for([0, 30, 40]) == [0, 44]
}

test "a press is only refused for hammering once that bout has had its stand" {
  expect stands_for([0, 20, 40]) == [0]
  expect stands_for([0, each(19, 21), 40]) == [0, 43]
  expect stands_for([0, 37, 57, 77, 97]) == [0, 43]

  // A bout goes by when the presses came, and not the stand. One that's ignored still counts.
  expect stands_for([0, 37, 62, 82]) == [0, 43, 86]
  expect stands_for([0, 37, 42, 62, 82]) == [0, 43]
}

// `said` has the captions by the twelve, each with the tick that brought it.
data Recap { stands: List<Int>, said: List<(Int, Text)>, laps: Int }

fn recap(presses: [Int], take game: Game = Game(:puddle_lane)) -> Recap {
  told = story(game, presses)
  expect told.end.minute() == 90
  by_the_twelve = told.captions().filter(caption => caption.place is :close_up | :mood)
  said = by_the_twelve.map(caption => (caption.tick, caption.words))
  Recap { stands: told.stands(), said, laps: told.end.laps() }
}

test "a kept press launches when the rest is over, and isn't told off" {
  launched = Recap { stands: [0, 43], said: [(43, "Launched!")], laps: 2 }
  expect recap([0, each(37, 42, 43)]) == launched and recap([0, 38, 41]) == launched
  expect recap([0, 10, 40])
    == Recap { ..launched, said: [(10, "Still resting!"), (43, "Launched!")] }
}

test "a press that's seven ticks early is told off, and thrown away" {
  expect recap([0, 36]) == Recap { stands: [0], said: [(36, "Still resting!")], laps: 0 }
  expect story(Game(:puddle_lane), [0, 36], until: 100).ticks_saying("Resting…") == from_to(1, 49)
  expect story(Game(:puddle_lane), [0, 36], until: 51).ticks_saying("Launch →") == [50]
}

test "a kept press launches a second wave behind a feed" {
  expect recap([0, 43, 393, 431]) == Recap {
    stands: [0, 43, 393, 436],
    said: [(43, "Launched!"), (393, "Perfect!"), (436, "Launched!")],
    laps: 5,
  }
}

test "a kept press feeds a wave, and is judged by when the twelve stand" {
  // They're put off until 788, as the second wave arrives. It can't be fed before 784.
  put_off: List<Int> = [0, 43, 393, 436, 683, 719, 726, 740, 754, 767]
  told = recap(put_off + [782])
  expect told.said.last() == (788, "Good") and told == recap(put_off + [788])
}

test "a kept press bores the crowd when the twelve stand, and not before" {
  told = recap([0, 40, 80])
  expect told.stands == [0, 43, 86] and told.laps == 1
  expect told.said == [(43, "Launched!"), (86, "The crowd's getting bored")]

  var game = played(Game(:puddle_lane), [0, 40, 80], until: 86)
  (launched, _) = game.crowd.waves.running(86).last() else panic("no wave")
  expect game.crowd.energy(launched) == 95
  game.step(false)
  expect game.crowd.energy(launched) == 70
}

test "a press is kept in the fifth tie" {
  expect recap([0, 40], game: Game(:glacier_bowl, cup: 1))
    == Recap { stands: [0, 43], said: [(43, "Launched!")], laps: 1 }
}

// The button's rules as README.md gives them, worked out from the lists of presses and stands.
data Model {
  presses: List<Int> = [],
  stands: List<Int> = [],
  scoldings: List<Int> = [],
  ready_at: Int = 0,
}

fn Model.press(edit self, tick: Int) {
  @presses.push(tick)
  last_stand = @stands.last() else -100
  if last_stand >= tick { return }

  var bout_start = tick
  for earlier in reverse @presses {
    if bout_start - earlier <= 20 { bout_start = earlier }
  }

  if tick >= @ready_at or (@ready_at - tick <= 6 and last_stand < bout_start) {
    @stands.push(max(tick, @ready_at))
    @ready_at = max(tick, @ready_at) + 43
  } else {
    is_repeat = @scoldings.any(earlier => earlier > last_stand)
    @ready_at = max(last_stand + 43, tick + if is_repeat { 21 } else { 14 })
    @scoldings.push(tick)
  }
}

test "presses at any pace play as the model says, and as presses on the stands' own ticks would" {
  set_time_limit(120s)
  var rng = random.new(each(0..4)), model = Model {}, next_press = 0
  while next_press < full_time - 10 {
    model.press(next_press)
    next_press += 1 + rng.below(if rng.below(3) == 0 { 6 } else { 45 })
  }

  venue = each(Venue.all)
  var game = Game(venue), punctual = Game(venue)
  for tick in 0..full_time {
    var reported = news.step(edit game, model.presses.has(tick))
    expect game.crowd.have_fans_just_stood() == model.stands.has(tick)
    expect reported.has(:pressed(:resting)) == model.scoldings.has(tick)
    reported.retain(item => item != :pressed(:resting))
    expect reported == news.step(edit punctual, model.stands.has(tick))
  }

  expect dials(game) == dials(punctual) and game.laps() == punctual.laps()
  expect model.stands.count(tick => not model.presses.has(tick)) >= 5
}
