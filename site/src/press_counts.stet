// The button's two rules that span many ticks. The page never calls these functions, which are here
// for their claims, but they take the same step that it does.
import ./button_spec { is_in_spent_bout }
import ./cups { Cup }
import ./game { Game }
import ./news
import ./seats { captain }
import ./stadium { ticks_per_second }
import ./venues { Venue }

// No press makes two stands. `presses` says whether there's one on each tick of a match.
pub fn count_stands(venue: Venue, cup: Cup?, presses: [Bool]) -> Int {
  claim result <= presses.count(is_pressed => is_pressed)

  var game = Game(venue, cup: cup), stands = 0
  for tick, is_pressed in presses {
    invariant stands + (if game.button.has_kept_press { 1 } else { 0 })
      <= presses[..tick].count(was_pressed => was_pressed)

    if game.is_over() { return stands }
    _ = news.step(edit game, is_pressed)
    if game.crowd.have_fans_just_stood() { stands += 1 }
  }

  stands
}

// The ticks from one press to the next, at two presses a second or more.
pub type HammeringGap = Int where 1 <= it <= ticks_per_second / 2

// Whenever hammering starts, and however long it goes on, it brings the twelve up once at most.
// Each gap follows its press, so that a stand for the last one is counted even if that's kept.
pub fn count_hammered_rises(take game: Game, gaps: [HammeringGap]) -> Int {
  claim result <= 1

  var rises = 0
  for gap in gaps {
    invariant rises == 0 or (rises == 1 and outwaits_hammering(game, 0))

    for idle in 0..gap {
      invariant rises == 0
        or (rises == 1 and outwaits_hammering(game, if idle == 0 { 0 } else { gap - idle }))
      invariant if idle > 0 and game.button.has_kept_press { is_in_spent_bout(game, gap - idle) }

      if game.is_over() { return rises }
      _ = news.step(edit game, idle == 0)
      if game.crowd.have_fans_just_stood() { rises += 1 }
    }
  }

  rises
}

// The next press is `to_go` ticks away, and won't be kept. Either the fans' rest will outlast both
// it and the one after, or it will be a second early one.
spec fn outwaits_hammering(game: Game, to_go: Int) -> Bool {
  not game.button.has_kept_press
    and is_in_spent_bout(game, to_go)
    and (game.crowd.rest_left(captain) > to_go + ticks_per_second / 2
      or (game.button.was_last_press_early and game.wait_for_fans() > to_go))
}
