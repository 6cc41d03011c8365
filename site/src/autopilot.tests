import random
import ./game { Game }
import ./venues { Venue }

test "the autopilot never makes a third idle stand, even after someone else's" {
  set_time_limit(120s)
  venue = each(Venue.all)
  var game = Game(venue), rng = random.new(1), stands = 0
  has_stray_presses = each(false, true)
  while not game.is_over() {
    is_pressed = should_press(game.crowd)
    game.step(is_pressed or (has_stray_presses and rng.below(150) == 0))
    if is_pressed and game.crowd.have_fans_just_stood() {
      expect game.crowd.idle_stands <= 2
      stands += 1
    }
  }

  expect stands >= 5
}
