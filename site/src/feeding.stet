// Standing as a wave passes gives it fresh energy, and better timing gives it more.
import ./crowd { Crowd }
import ./meeting_spec { has_met }
import ./seats { Seat, captain }
import ./stadium { standing_time }
import ./trail { WaveId }

// The boost is a percentage of a new wave's energy.
pub table Timing | boost: Int {
  scrappy        | 15
  good           | 40
  perfect        | 75
}

// Feeding a wave that has less than this percentage of its energy left is a rescue.
pub const flagging_energy = 35

pub data Feed { wave: WaveId, timing: Timing, is_rescue: Bool }

// The wave that the fans would join if they stood right now.
pub fn wave_to_join(crowd: Crowd) -> WaveId? {
  if not crowd.is_rested(captain) { return none }
  (try crowd.follow(captain, crowd.standing_neighbors(captain))).wave()
}

// What the button would do for a wave right now. It's none if there's no wave to join, or if that
// wave has met another, since no energy could save it then.
pub fn feed_on_offer(crowd: Crowd) -> Feed? {
  claim if result is some(feed) { not has_met(crowd.waves, feed.wave) }

  wave = try wave_to_join(crowd)
  if crowd.waves.has_met(wave) { return none }
  Feed {
    wave,
    timing: timing_among(crowd, crowd.standing_neighbors(captain)),
    is_rescue: crowd.energy(wave) < flagging_energy,
  }
}

// When the crest of a wave is over the fans, their neighbors are halfway through standing, on
// average.
fn timing_among(crowd: Crowd, standing: [Seat]) -> Timing {
  average = F64(standing.sum(seat => crowd.time_since_rising(seat))) / F64(standing.size)
  error = (average - F64(standing_time - 1) / 2.0).abs()
  if error <= 2.0 { :perfect } else if error <= 4.0 { :good } else { :scrappy }
}
