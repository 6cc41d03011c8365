// What has to become of each press. The button is proved against this.
import ./game { Game }
import ./stadium { ticks_per_second }

pub spec fn is_press_kept(game: Game, is_pressed: Bool) -> Bool {
  if game.button.has_kept_press { return game.wait_for_fans() > 0 }
  is_pressed and 1 <= game.wait_for_fans() <= 6 and not is_in_spent_bout(game, 0)
}

pub spec fn is_press_wasted(game: Game, is_pressed: Bool) -> Bool {
  is_pressed and game.wait_for_fans() > 0 and not is_press_kept(game, is_pressed)
}

// Only a press that's thrown away puts the twelve off, and a second in a row does so for longer.
pub spec fn is_fluster_fair(before: Game, after: Game, is_pressed: Bool) -> Bool {
  if is_press_wasted(before, is_pressed) {
    after.button.was_last_press_early
      and after.button.flustered_until
        == before.crowd.now + if before.button.was_last_press_early { 21 } else { 14 }
  } else {
    after.button.was_last_press_early == (before.button.was_last_press_early and not is_pressed)
      and after.button.flustered_until == before.button.flustered_until
  }
}

// From the press that earns a bout its stand, each press keeps it going for another half second.
pub spec fn is_hammering_noted(before: Game, after: Game, is_pressed: Bool) -> Bool {
  has_earned_stand = not is_press_wasted(before, is_pressed) or is_in_spent_bout(before, 0)
  after.button.hammered_at
    == if is_pressed and has_earned_stand {
      some(before.crowd.now)
    } else {
      before.button.hammered_at
    }
}

// A press that's `to_go` ticks away would be part of a bout that has had its stand.
pub spec fn is_in_spent_bout(game: Game, to_go: Int) -> Bool {
  game.button.hammered_at is some(tick) and game.crowd.now + to_go <= tick + ticks_per_second / 2
}
