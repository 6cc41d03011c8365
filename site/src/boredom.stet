// A stand that feeds no wave is idle, and too many of those in a row bore the crowd.
import ./crowd { Crowd }
import ./seats { captain }
import ./stadium { Stadium, ticks_per_second }

// An ordinary launch takes two.
const free_idle_stands = 2

// A stand that comes this long after the last one, or longer, begins a new row.
const forgetting_time = 5 * ticks_per_second

// The idle stands that one more, right now, would be in a row with.
pub fn row_so_far(crowd: Crowd) -> Int {
  // The fans are up on the tick after the press.
  since_last_stand = crowd.time_since_rising(captain) + 1
  if since_last_stand < forgetting_time { crowd.idle_stands } else { 0 }
}

// Whether the fans can make this many idle stands, from now, and not bore the crowd.
pub fn can_afford(crowd: Crowd, stands: Int) -> Bool {
  row_so_far(crowd) <= free_idle_stands - stands
}

// Whether an idle stand right now would cost any wave something.
pub fn is_at_risk(crowd: Crowd) -> Bool {
  not can_afford(crowd, 1)
    and crowd.waves.running(crowd.now).any(((id, _)) => crowd.waves.time_left(id, crowd.now) > 0)
}

// What a running wave loses when the crowd is bored, in ticks of energy.
pub fn cost(stadium: Stadium) -> Int { stadium.stamina / 4 }
