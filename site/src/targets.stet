// How many laps it takes to win each tie.
import ./cups { Tie, cup_count }
import ./venues { Venue }

pub fn of(tie: Tie) -> Int {
  claim result >= 1

  max((autopilot_laps[tie.cup - 1][Int(tie.venue)] * percent(tie.venue)).ceil_div(100), 1)
}

table percent(venue: Venue) -> Int {
  :puddle_lane  => 40
  :harbor_park  => 50
  :tunnel_road  => 60
  :the_cauldron => 70
  :glacier_bowl => 80
}

// What the autopilot makes in each cup's five matches. Playing one out would hold the page up, so
// they're written down. targets.tests plays them all, and fails on any that's wrong.
const autopilot_laps: [[Int; 5]; cup_count] = [
  // Cups 1 to 20.
  [25, 22, 26, 19, 13], [26, 22, 27, 15, 10], [25, 19, 21, 20, 12], [26, 22, 24, 21, 12],
  [26, 21, 25, 21, 12], [25, 24, 24, 20, 12], [25, 22, 25, 19, 11], [27, 21, 22, 23, 12],
  [24, 23, 24, 18, 13], [25, 22, 23, 11, 11], [25, 22, 24, 15, 12], [26, 21, 23, 20, 11],
  [26, 23, 24, 15, 15], [26, 21, 21, 16, 14], [25, 22, 25, 13, 10], [26, 23, 25, 13, 10],
  [26, 24, 22, 20, 12], [25, 24, 25, 20, 12], [26, 20, 24, 25, 13], [26, 23, 24, 20, 12],
  // Cups 21 to 40.
  [25, 23, 26, 16, 11], [26, 19, 21, 20, 16], [24, 23, 26, 18, 10], [26, 25, 24, 21, 11],
  [26, 22, 25, 25, 11], [26, 23, 26, 14, 13], [25, 22, 23, 18, 14], [24, 20, 22, 18, 11],
  [25, 24, 25, 16, 11], [25, 24, 24, 20, 14], [25, 21, 25, 15, 14], [26, 23, 24, 16, 12],
  [26, 22, 26, 21, 14], [24, 21, 23, 17, 12], [26, 24, 21, 20, 14], [26, 23, 20, 15, 12],
  [27, 22, 25, 18, 15], [26, 22, 26, 17, 12], [26, 23, 25, 14, 11], [25, 21, 25, 20, 10],
  // Cups 41 to 60.
  [26, 21, 25, 17, 7], [25, 23, 24, 19, 12], [26, 23, 26, 14, 12], [26, 23, 26, 21, 13],
  [27, 20, 23, 13, 9], [27, 24, 24, 22, 13], [25, 24, 25, 18, 12], [25, 23, 25, 16, 13],
  [27, 22, 25, 21, 10], [26, 24, 24, 23, 8], [25, 23, 20, 19, 12], [23, 23, 24, 18, 12],
  [25, 24, 22, 10, 13], [25, 24, 22, 19, 10], [26, 24, 25, 20, 11], [25, 24, 23, 19, 10],
  [25, 21, 25, 13, 11], [26, 22, 24, 21, 11], [24, 22, 24, 11, 12], [25, 24, 25, 25, 14],
  // Cups 61 to 80.
  [26, 23, 24, 19, 13], [26, 23, 25, 18, 12], [23, 23, 24, 22, 15], [25, 22, 26, 20, 13],
  [25, 23, 25, 14, 14], [25, 24, 26, 20, 10], [25, 23, 26, 19, 12], [24, 24, 26, 20, 16],
  [27, 23, 21, 20, 10], [27, 23, 25, 22, 10], [25, 21, 24, 16, 7], [25, 22, 22, 15, 10],
  [27, 23, 24, 22, 16], [26, 22, 26, 14, 12], [26, 21, 24, 18, 17], [25, 23, 24, 17, 13],
  [24, 23, 24, 20, 11], [27, 20, 24, 22, 13], [25, 21, 24, 19, 11], [25, 19, 25, 18, 10],
  // Cups 81 to 100.
  [26, 23, 26, 16, 15], [26, 24, 24, 20, 12], [25, 22, 25, 12, 13], [26, 20, 23, 21, 13],
  [25, 20, 25, 15, 14], [26, 23, 25, 20, 13], [26, 22, 24, 22, 13], [27, 20, 24, 17, 8],
  [26, 23, 25, 22, 11], [26, 23, 24, 17, 15], [26, 22, 24, 22, 13], [26, 24, 24, 20, 11],
  [26, 23, 26, 17, 16], [26, 20, 25, 17, 14], [26, 22, 22, 19, 8], [24, 24, 26, 20, 13],
  [26, 21, 25, 16, 11], [25, 23, 24, 18, 14], [26, 24, 25, 15, 13], [27, 24, 25, 20, 14],
]
