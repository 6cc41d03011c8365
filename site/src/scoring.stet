// What the score is, and that no wave's progress is taken back. This is only used in proofs.
import ./meeting_spec { has_met_by }
import ./seats { column_count }
import ./trail { WaveId }
import ./waves { Waves }

// Each wave counts once, for the whole laps of the one chain that has carried it furthest.
pub spec fn laps_run(waves: Waves) -> Int {
  waves.all.values().sum(wave => wave.lead.travel.abs() / column_count)
}

pub spec fn furthest(waves: Waves, id: WaveId) -> Int {
  if waves.all.get(id) is some(wave) { wave.lead.travel.abs() } else { 0 }
}

// No wave is forgotten or set back, which would take its laps away or let it earn them again. Nor
// is a meeting forgotten, which would bring a wave back to life.
pub spec fn keeps_progress(before: Waves, after: Waves) -> Bool {
  laps_run(after) >= laps_run(before)
    and every id: WaveId { furthest(after, id) >= furthest(before, id) }
    and every id, wave in before.all {
      if wave.met_at is some(tick) { has_met_by(after, id, tick) }
    }
}
