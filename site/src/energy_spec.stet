// How a wave may gain and lose energy, and what bores the crowd. The crowd is proved against this.
import ./crowd { Crowd }
import ./fairness { have_fans_just_stood }
import ./feeding { feed_on_offer }
import ./meeting_spec { has_met }
import ./seats { captain }
import ./stadium { ticks_per_second }
import ./trail { WaveId }
import ./waves { Waves }

// The row of idle stands is over once five seconds have gone by since the last stand of any kind.
pub spec fn idle_row(crowd: Crowd) -> Int {
  last_pressed_at = crowd.trail_of(captain).rose_at - 1
  if crowd.now >= last_pressed_at + 5 * ticks_per_second { 0 } else { crowd.idle_stands }
}

// Only a stand changes the row. A feed ends it, and any other stand adds to it.
pub spec fn counts_idle_stands(before: Crowd, after: Crowd) -> Bool {
  if not have_fans_just_stood(after) { return after.idle_stands == before.idle_stands }
  after.idle_stands == if feed_on_offer(before) is none { idle_row(before) + 1 } else { 0 }
}

// A feed takes nothing away, and boring the crowd takes a quarter of a full load from each wave
// that was running. Otherwise only time tells on a wave.
pub spec fn has_right_energy(id: WaveId, before: Crowd, after: Crowd) -> Bool {
  (untouched, left) =
    (energy_left(before.waves, id, after.now), energy_left(after.waves, id, after.now))
  if not have_fans_just_stood(after) { return left == untouched }
  if feed_on_offer(before)?.wave == id { return left >= untouched }
  if after.idle_stands >= 3 and has_dial(before.waves, id, before.now) {
    left == max(untouched - before.stadium.stamina / 4, 0)
  } else {
    left == untouched
  }
}

// A wave loses energy only as time passes, or to a third or later idle stand in a row.
pub spec fn loses_only_to_boredom(id: WaveId, before: Crowd, after: Crowd) -> Bool {
  if has_lost_energy(id, before, after) { have_fans_just_stood(after) and after.idle_stands >= 3 }
}

// Nothing feeds a wave that has met another.
pub spec fn gains_nothing_once_met(id: WaveId, before: Crowd, after: Crowd) -> Bool {
  if has_met(before.waves, id) {
    energy_left(after.waves, id, after.now) <= energy_left(before.waves, id, after.now)
  }
}

// It has lost more than the passing of time accounts for.
pub spec fn has_lost_energy(id: WaveId, before: Crowd, after: Crowd) -> Bool {
  energy_left(after.waves, id, after.now) < energy_left(before.waves, id, after.now)
}

pub spec fn has_dial(waves: Waves, id: WaveId, now: Int) -> Bool {
  waves.all.get(id) is some(wave) and wave.is_running(now)
}

pub spec fn runs_out_at(waves: Waves, id: WaveId) -> Int {
  if waves.all.get(id) is some(wave) { wave.spent_at } else { id.origin.tick + id.origin.lasts }
}

pub spec fn keeps_energy(before: Waves, after: Waves) -> Bool {
  every id: WaveId { runs_out_at(after, id) == runs_out_at(before, id) }
}

// For how many ticks after `now` a wave's energy would last.
pub spec fn energy_left(waves: Waves, id: WaveId, now: Int) -> Int {
  max(runs_out_at(waves, id) - now, 0)
}
