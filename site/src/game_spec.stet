// When the whistle goes, and what one tick of a match may do. The game is proved against this.
import ./button_spec { is_fluster_fair, is_hammering_noted, is_press_kept }
import ./crowd { Crowd }
import ./energy_spec { has_dial }
import ./fairness { fans_acted_as_one, is_fair_tick }
import ./game { Game }
import ./scoring { laps_run }
import ./stadium { ticks_per_second }
import ./trail { WaveId }

pub spec fn has_had_final_whistle(game: Game) -> Bool {
  (now, waves) = (game.crowd.now, game.crowd.waves)
  short_by = (game.target() else 0) - laps_run(waves)
  if now < 90 * ticks_per_second { return false }
  if now > 90 * ticks_per_second { return short_by <= 0 or now == 105 * ticks_per_second }
  game.cup is none or not (1 <= short_by <= 2 and any id: WaveId { has_dial(waves, id, now) })
}

// Nothing changes after the final whistle. Until then the crowd keeps its rules, and the twelve get
// up just when there's a press, new or kept, and their wait is over.
pub spec fn is_played_fairly(before: Game, after: Game, is_pressed: Bool) -> Bool {
  if has_had_final_whistle(before) { return identical(after, before) }
  has_press = is_pressed or before.button.has_kept_press
  after.venue == before.venue
    and after.cup == before.cup
    and is_fair_tick(before.crowd, after.crowd, has_press)
    and fans_acted_as_one(after.crowd, has_press and before.wait_for_fans() == 0)
    and after.button.has_kept_press == is_press_kept(before, is_pressed)
    and is_fluster_fair(before, after, is_pressed)
    and is_hammering_noted(before, after, is_pressed)
}

pub spec fn stepped(crowd: Crowd, is_pressed: Bool) -> Crowd {
  var next = crowd
  next.step(is_pressed)
  next
}
