// What the score is, and how the record of the waves may change. This is only used in proofs.
import ./seats { column_count }
import ./trail { WaveId }
import ./waves { Waves }

// Each wave counts once, for the whole laps of the one chain that has carried it furthest.
pub spec fn laps_run(waves: Waves) -> Int {
  waves.all.values().sum(wave => wave.lead.travel.abs() / column_count)
}

pub spec fn furthest(waves: Waves, id: WaveId) -> Int {
  if waves.all.get(id) is some(wave) { wave.lead.travel.abs() } else { 0 }
}

// No wave is forgotten or set back, which would take its laps away or let it earn them again.
pub spec fn keeps_progress(before: Waves, after: Waves) -> Bool {
  laps_run(after) >= laps_run(before)
    and every id: WaveId { furthest(after, id) >= furthest(before, id) }
}
