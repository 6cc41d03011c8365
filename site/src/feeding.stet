// Standing as a wave passes gives it fresh energy, and better timing gives it more.
import ./crowd { Crowd }
import ./seats { captain }
import ./stadium { Stadium }
import ./trail { WaveId }

// The boost is a percentage of a new wave's energy.
pub table Timing | boost: Int {
  scrappy        | 15
  good           | 40
  perfect        | 75
}

// Feeding a wave that has less than this percentage of its energy left is a rescue.
pub const flagging_energy = 35

pub data Feed { wave: WaveId, timing: Timing, is_rescue: Bool }

// What the button would do for a wave right now. It's none if there's no wave to join.
pub fn feed_on_offer(crowd: Crowd) -> Feed? {
  if not crowd.is_rested(captain) { return none }
  standing = crowd.standing_neighbors(captain)
  wave = (try crowd.follow(captain, standing)).wave()
  Feed {
    wave,
    timing: timing_with(standing.size, most_standing(crowd.stadium)),
    is_rescue: crowd.energy(wave) < flagging_energy,
  }
}

// At a tunnel the wave stops short, so only the neighbors on one side can be up.
fn most_standing(stadium: Stadium) -> Int {
  neighbors = captain.neighbors().count(seat => stadium.has_seat(seat))
  if stadium.has_tunnel { neighbors / 2 } else { neighbors }
}

// The most neighbors are up when the crest of the wave is right over the fans.
fn timing_with(standing: Int, most: Int) -> Timing {
  if standing * 100 >= most * 65 { return :perfect }
  if standing * 100 >= most * 30 { :good } else { :scrappy }
}
