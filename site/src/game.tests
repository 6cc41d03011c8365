import random
import ./autopilot
import ./boredom
import ./helpers { dials, first_tie, loses_on_eight, played, played_by, wins_on_eleven }
import ./news
import ./seats { captain }
import ./stories { story }

test "every stadium's three stars can be won" {
  venue = each(Venue.all)
  expect venue.stars(played_by(Game(venue), crowd => autopilot.should_press(crowd, 3)).laps()) == 3
}

test "no stadium makes a lap by itself" {
  venue = each(Venue.all)
  expect played(Game(venue), []).laps() == 0
}

test "hammering on the button scores nothing" {
  venue = each(Venue.all)
  gap = each(1, 5, 10, 14, 16, 20)
  expect played_by(Game(venue), crowd => crowd.now % gap == 0).laps() == 0
}

test "hammering from kickoff scores nothing, whichever tick it starts on" {
  set_time_limit(120s)
  venue = each(Venue.all)
  start = each(0..20)
  expect played_by(Game(venue), crowd => crowd.now % 20 == start).laps() == 0
}

// At least two presses a second, however uneven.
type Gap = Int where 1 <= it <= 20

test "uneven hammering brings the fans up once, and they answer again when it stops" (
  gaps: [Gap; 12],
) {
  var game = Game(:puddle_lane)
  game.step(true)
  for gap in gaps {
    for tick in 1..=gap { game.step(tick == gap) }
  }

  expect game.crowd.trail_of(captain).rose_at == 1
  for _ in 0..ticks_per_second { game.step(false) }
  game.step(true)
  expect game.crowd.time_since_rising(captain) == 0
}

test "a press that's too early to keep puts the fans off for a moment" {
  var game = played(Game(:puddle_lane), [0, 36], until: 37)
  expect game.wait_for_fans() == 13
  for _ in 0..13 {
    expect game.advice() == :resting
    game.step(false)
  }

  game.step(true)
  expect game.crowd.is_standing(captain)
}

test "a second early press puts them off for longer, but isn't held against them next time" {
  game = played(Game(:puddle_lane), [0, 30, 36], until: 37)
  expect game.wait_for_fans() == 20

  // The stand at 57 is for a press on that tick, or for one that was kept.
  expect played(game, [each(57, 52), 93], until: 94).wait_for_fans() == 13
}

// The ticks on which the twelve stand at Puddle Lane.
fn stands_for(presses: [Int]) -> List<Int> {
  story(Game(:puddle_lane), presses, until: 200).stands()
}

test "a press up to six ticks early is kept, and more presses meanwhile add nothing" {
  expect stands_for([0, each(37..44)]) == [0, 43]
  expect stands_for([0, 38, each(39..44)]) == [0, 43]
  expect stands_for([0, 36]) == [0]
}

test "a press is kept at the end of being put off too" {
  expect stands_for([0, 36, each(44..51)]) == [0, 50]
  expect stands_for([0, 36, 43]) == [0]
  expect stands_for([0, 30, 40]) == [0, 44]
}

test "a press is only refused for hammering once that bout has had its stand" {
  expect stands_for([0, 20, 40]) == [0]
  expect stands_for([0, each(19, 21), 40]) == [0, 43]
  expect stands_for([0, 37, 57, 77, 97]) == [0, 43]

  // A bout goes by when the presses came, and not the stand. One that's ignored still counts.
  expect stands_for([0, 37, 62, 82]) == [0, 43, 86]
  expect stands_for([0, 37, 42, 62, 82]) == [0, 43]
}

test "the match stops at the final whistle" {
  var game = played(Game(:harbor_park), [])
  game.step(true)
  expect game.minute() == 90 and not game.crowd.is_standing(captain)
  expect game.goals(:home) == 3 and game.goals(:away) == 1
}

test "a star needs its whole number of laps" {
  expect [0, 2, 3, 9, 10, 19, 20, 40].map(laps => Venue.puddle_lane.stars(laps))
    == [0, 0, 1, 1, 2, 2, 3, 3]
}

// The minute of the final whistle, the laps, and whether there was extra time.
fn ending(game: Game) -> (Int, Int, Bool) {
  expect game.is_over()
  (game.minute(), game.laps(), game.has_gone_to_extra_time())
}

test "reaching the target early doesn't end a tie" {
  expect played(first_tie(), wins_on_eleven, until: 81 * 40 - 1).laps() == 9
  expect played(first_tie(), wins_on_eleven, until: 82 * 40 - 1).laps() == 10
  expect ending(played(first_tie(), wins_on_eleven)) == (90, 11, false)
}

test "there's no extra time without a dial" {
  game = played(first_tie(), loses_on_eight)
  expect ending(game) == (90, 8, false) and dials(game).is_empty()
}

test "extra time lasts until 105′, even once its wave has faded" {
  presses = loses_on_eight + [3045]
  at_ninety = played(first_tie(), presses, until: 3600)
  expect at_ninety.laps() == 9 and dials(at_ninety) == [31] and at_ninety.has_gone_to_extra_time()
  expect not played(first_tie(), presses, until: 3599).has_gone_to_extra_time()
  expect dials(played(first_tie(), presses, until: 4000)).is_empty()
  finished = played(first_tie(), presses)
  expect ending(finished) == (105, 9, true) and finished.crowd.now == 4200
}

test "extra time ends the moment the target is reached, and a single match has none" {
  presses = loses_on_eight + [3045, 3325, 3600]
  var game = played(first_tie(), presses)
  whistle = game.crowd.now
  expect ending(game) == (95, 10, true)
  expect played(first_tie(), presses, until: whistle - 1).laps() == 9
  game.step(true)
  expect game.crowd.now == whistle and not game.crowd.is_standing(captain)
  expect ending(played(Game(:puddle_lane), presses)) == (90, 9, false)
}

test "two laps short earns extra time, but three doesn't" {
  feeds: List<Int> = [1595, 1880, 2180, 2480, 2760, 3035, 3315, 3595, 3875]
  expect played(first_tie(), feeds + [1000, 1056, 1400], until: 3600).laps() == 8
  expect ending(played(first_tie(), feeds + [1000, 1056, 1400])) == (102, 10, true)
  late = played(first_tie(), feeds + [1200, 1256])
  expect ending(late) == (90, 7, false) and dials(late) == [100]
}

test "rests and the idle row carry over into extra time" {
  game = played(first_tie(), loses_on_eight + [3045, 3470, 3570], until: 3601)
  expect game.has_gone_to_extra_time() and game.wait_for_fans() == 12
  expect boredom.row_so_far(game.crowd) == 2
}

test "a kept press carries over into extra time, but not past the final whistle" {
  presses = loses_on_eight + [3045, 3560, 3598]
  expect played(first_tie(), presses, until: 3604).crowd.time_since_rising(captain) == 0

  game = played(Game(:puddle_lane), presses, until: full_time + 10)
  expect game.crowd.trail_of(captain).rose_at == 3561
}

// The button's rules as README.md gives them, worked out from the lists of presses and stands.
data Model {
  presses: List<Int> = [],
  stands: List<Int> = [],
  scoldings: List<Int> = [],
  ready_at: Int = 0,
}

fn Model.press(edit self, tick: Int) {
  @presses.push(tick)
  last_stand = @stands.last() else -100
  if last_stand >= tick { return }

  var bout_start = tick
  for earlier in reverse @presses {
    if bout_start - earlier <= 20 { bout_start = earlier }
  }

  if tick >= @ready_at or (@ready_at - tick <= 6 and last_stand < bout_start) {
    @stands.push(max(tick, @ready_at))
    @ready_at = max(tick, @ready_at) + 43
  } else {
    is_repeat = @scoldings.any(earlier => earlier > last_stand)
    @ready_at = max(last_stand + 43, tick + if is_repeat { 21 } else { 14 })
    @scoldings.push(tick)
  }
}

test "presses at any pace play as the model says, and as presses on the stands' own ticks would" {
  set_time_limit(120s)
  var rng = random.new(each(0..4)), model = Model {}, next_press = 0
  while next_press < full_time - 10 {
    model.press(next_press)
    next_press += 1 + rng.below(if rng.below(3) == 0 { 6 } else { 45 })
  }

  venue = each(Venue.all)
  var game = Game(venue), punctual = Game(venue)
  for tick in 0..full_time {
    var reported = news.step(edit game, model.presses.has(tick))
    expect (game.crowd.time_since_rising(captain) == 0) == model.stands.has(tick)
    expect reported.has(:pressed(:resting)) == model.scoldings.has(tick)
    reported.retain(item => item != :pressed(:resting))
    expect reported == news.step(edit punctual, model.stands.has(tick))
  }

  expect dials(game) == dials(punctual) and game.laps() == punctual.laps()
  expect model.stands.count(tick => not model.presses.has(tick)) >= 5
}
