import ./autopilot
import ./boredom
import ./helpers { dials, first_tie, loses_on_eight, played, played_by, wins_on_eleven }
import ./seats { captain }

test "every stadium's three stars can be won" {
  venue = each(Venue.all)
  expect venue.stars(played_by(Game(venue), crowd => autopilot.should_press(crowd)).laps()) == 3
}

test "no stadium makes a lap by itself" {
  venue = each(Venue.all)
  expect played(Game(venue), []).laps() == 0
}

test "the match stops at the final whistle" {
  var game = played(Game(:harbor_park), [])
  game.step(true)
  expect game.minute() == 90 and not game.crowd.is_standing(captain)
  expect game.goals(:home) == 3 and game.goals(:away) == 1
}

test "a star needs its whole number of laps" {
  expect [0, 2, 3, 9, 10, 19, 20, 40].map(laps => Venue.puddle_lane.stars(laps))
    == [0, 0, 1, 1, 2, 2, 3, 3]
}

// The minute of the final whistle, the laps, and whether there was extra time.
fn ending(game: Game) -> (Int, Int, Bool) {
  expect game.is_over()
  (game.minute(), game.laps(), game.has_gone_to_extra_time())
}

test "reaching the target early doesn't end a tie" {
  expect played(first_tie(), wins_on_eleven, until: 81 * 40 - 1).laps() == 9
  expect played(first_tie(), wins_on_eleven, until: 82 * 40 - 1).laps() == 10
  expect ending(played(first_tie(), wins_on_eleven)) == (90, 11, false)
}

test "there's no extra time without a dial" {
  game = played(first_tie(), loses_on_eight)
  expect ending(game) == (90, 8, false) and dials(game).is_empty()
}

test "extra time lasts until 105′, even once its wave has faded" {
  presses = loses_on_eight + [3045]
  at_ninety = played(first_tie(), presses, until: 3600)
  expect at_ninety.laps() == 9 and dials(at_ninety) == [31] and at_ninety.has_gone_to_extra_time()
  expect not played(first_tie(), presses, until: 3599).has_gone_to_extra_time()
  expect dials(played(first_tie(), presses, until: 4000)).is_empty()
  finished = played(first_tie(), presses)
  expect ending(finished) == (105, 9, true) and finished.crowd.now == 4200
}

test "extra time ends the moment the target is reached, and a single match has none" {
  presses = loses_on_eight + [3045, 3325, 3600]
  var game = played(first_tie(), presses)
  whistle = game.crowd.now
  expect ending(game) == (95, 10, true)
  expect played(first_tie(), presses, until: whistle - 1).laps() == 9
  game.step(true)
  expect game.crowd.now == whistle and not game.crowd.is_standing(captain)
  expect ending(played(Game(:puddle_lane), presses)) == (90, 9, false)
}

test "two laps short earns extra time, but three doesn't" {
  feeds: List<Int> = [1595, 1880, 2180, 2480, 2760, 3035, 3315, 3595, 3875]
  expect played(first_tie(), feeds + [1000, 1056, 1400], until: 3600).laps() == 8
  expect ending(played(first_tie(), feeds + [1000, 1056, 1400])) == (102, 10, true)
  late = played(first_tie(), feeds + [1200, 1256])
  expect ending(late) == (90, 7, false) and dials(late) == [100]
}

test "rests and the idle row carry over into extra time" {
  game = played(first_tie(), loses_on_eight + [3045, 3470, 3570], until: 3601)
  expect game.has_gone_to_extra_time() and game.wait_for_fans() == 12
  expect boredom.row_so_far(game.crowd) == 2
}

test "a kept press carries over into extra time, but not past the final whistle" {
  presses = loses_on_eight + [3045, 3560, 3598]
  expect played(first_tie(), presses, until: 3604).crowd.have_fans_just_stood()

  game = played(Game(:puddle_lane), presses, until: full_time + 10)
  expect game.crowd.trail_of(captain).rose_at == 3561
}
