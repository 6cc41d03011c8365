// A stand that feeds no wave is idle, and too many of those in a row bore the crowd.
import ./crowd { Crowd }
import ./energy_spec { energy_left, has_dial, idle_row }
import ./seats { captain }
import ./stadium { Stadium, ticks_per_second }
import ./trail { WaveId }

// An ordinary launch takes two.
const free_idle_stands = 2

// A stand that comes this long after the last one, or longer, begins a new row.
const forgetting_time = 5 * ticks_per_second

// The idle stands that one more, right now, would be in a row with.
pub fn row_so_far(crowd: Crowd) -> Int {
  claim result == idle_row(crowd)

  // The fans are up on the tick after the press.
  since_last_stand = crowd.time_since_rising(captain) + 1
  if since_last_stand < forgetting_time { crowd.idle_stands } else { 0 }
}

// Whether the fans can make this many idle stands, from now, and not bore the crowd.
pub fn can_afford(crowd: Crowd, stands: Int) -> Bool {
  row_so_far(crowd) <= free_idle_stands - stands
}

// Whether an idle stand right now would cost any wave something.
pub fn is_at_risk(crowd: Crowd) -> Bool {
  claim result
    == (idle_row(crowd) >= 2 and any id: WaveId {
      has_dial(crowd.waves, id, crowd.now) and energy_left(crowd.waves, id, crowd.now) > 0
    })

  not can_afford(crowd, 1)
    and crowd.waves.running(crowd.now).any(((id, _)) => crowd.waves.time_left(id, crowd.now) > 0)
}

// What a running wave loses when the crowd is bored, in ticks of energy.
pub fn cost(stadium: Stadium) -> Int { stadium.stamina / 4 }
