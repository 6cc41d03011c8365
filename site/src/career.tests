import ./autopilot
import ./helpers { first_tie, loses_on_eight, played, wins_on_eleven }

const first = Tie { cup: 1, venue: :puddle_lane }

fn kick_off_next(edit career: Career) -> Int {
  career.kick_off(career.next_tie() else panic("the run is over")) else panic("it was refused")
}

fn outcomes(career: Career) -> List<Outcome> { career.run?.outcomes else panic("there's no run") }

fn at_cup_one() -> Career {
  var career = Career()
  career.start(1)
  career
}

test "a win counts once, and only for the finished tie that kicked off" {
  var career = at_cup_one()
  unfinished = played(first_tie(), wins_on_eleven, until: 3599)
  won = played(unfinished, [])
  career.finish(0, won)
  kickoff = kick_off_next(edit career)
  career.finish(kickoff, unfinished)
  career.finish(kickoff, played(Game(:puddle_lane), wins_on_eleven))
  career.finish(kickoff, played(Game(:puddle_lane, cup: 2), wins_on_eleven))
  expect outcomes(career).is_empty() and career.kick_off(first) is none

  for _ in 0..2 { career.finish(kickoff, won) }
  career.forfeit(kickoff)
  expect outcomes(career) == [:won(11)] and career.next_tie()?.venue == :harbor_park
  expect career.kick_off(first) is none
}

test "a tie that was left can't be won afterward, and losing its replay ends the run" {
  var career = at_cup_one()
  won = played(first_tie(), wins_on_eleven)
  kickoff = kick_off_next(edit career)
  career.forfeit(kickoff)
  career.finish(kickoff, won)
  replay = kick_off_next(edit career)
  career.finish(kickoff, won)
  expect outcomes(career) == [:left] and career.next_tie() == first

  career.finish(replay, played(first_tie(), loses_on_eight))
  expect outcomes(career) == [:left, :lost(8)]
  expect career.next_tie() is none and career.best_totals.is_empty()
}

test "there's one run at a time, and a tie of one that was given up counts for nothing" {
  var career = at_cup_one()
  kickoff = kick_off_next(edit career)
  career.start(2)
  career.give_up(Run { cup: 2, outcomes: [] })
  expect career.next_tie() == first
  career.give_up(Run { cup: 1, outcomes: [] })
  expect career.run is none
  career.start(1)
  _ = kick_off_next(edit career)
  career.finish(kickoff, played(first_tie(), wins_on_eleven))
  expect outcomes(career).is_empty()
}

// The autopilot plays the tie, but stops, with one late press or none, when that gives just this
// many laps.
fn ending_on(laps: Int, tie: Tie) -> Game {
  var game = Game(tie.venue, cup: tie.cup)
  while not game.is_over() {
    is_pressed = autopilot.should_press(game.crowd)
    if is_pressed and game.laps() >= laps - 8 {
      for delay in [5000, 100, 5] {
        stopped = played(game, [game.crowd.now + delay])
        if stopped.laps() == laps { return stopped }
      }
    }

    game.step(is_pressed)
  }

  expect game.laps() == laps
  game
}

fn play_cup(edit career: Career, cup: Cup, scores: [Int]) {
  career.start(cup)
  for laps in scores {
    game = ending_on(laps, career.next_tie() else panic("the run is over"))
    kickoff = kick_off_next(edit career)
    career.finish(kickoff, game)
    expect json.try_decode<Career>(json.encode(career)) == career
  }

  expect career.run?.is_won() == true and career.next_tie() is none
}

test "each cup keeps its best total over five winning matches" {
  set_time_limit(240s)
  var career = Career()
  play_cup(edit career, 2, [26, 22, 27, 15, 10])
  play_cup(edit career, 1, [12, 7, 11, 18, 14, 11])
  expect outcomes(career) == [:won(12), :lost(7), :won(11), :won(18), :won(14), :won(11)]
  expect career.run?.results().map(((tie, _)) => Int(tie.venue)) == [0, 1, 1, 2, 3, 4]
  expect career.best_totals.get(1) == 66
  play_cup(edit career, 1, [10, 11, 16, 14, 11])
  expect career.run?.total() == 62 and career.best_totals.get(1) == 66
  play_cup(edit career, 1, [16, 11, 18, 14, 11])
  expect career.best_totals.get(1) == 70
  expect career.best_totals.size == 2 and career.best_totals.get(2) == 100
}
