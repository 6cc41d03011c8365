import ./game { Game }
import ./stories { story }

test "two ripples that meet get one caption, but news from elsewhere stays up" {
  var captions = List<Caption>()
  update(edit captions, [:lap(7), :wave_ended(:met_another, 117)], 100)
  update(edit captions, [:wave_ended(:met_another, 118)], 102)
  expect captions.map(caption => caption.words) == ["+1 lap", "Wiped out"]
  update(edit captions, [], 160)
  expect captions.map(caption => caption.place) == [:stands(118)]
}

test "a press at a passing wave is too early, only just in time, or a rescue a lap later" {
  (tick, words, laps) = each((360, "Too early!", 2), (386, "Only just", 2), (715, "Rescued!", 4))
  told = story(Game(:puddle_lane), [0, 43, tick])
  expect told.words_at(tick).first() == words and told.end.laps() == laps
}

test "a wave that nobody feeds runs out of energy" {
  expect story(Game(:puddle_lane), [0, 43], until: 900).words_at(854) == ["Ran out of energy"]
}

test "a perfect feed doesn't get a wave past drummers who have just played" {
  told = story(Game(:the_cauldron), [520, 1080, 1364])
  expect told.words_at(1364) == ["Perfect!"] and told.words_at(1376) == ["Too tired here"]
  expect told.end.laps() == 2
}

test "a goal and a near miss each have a caption" {
  told = story(Game(:harbor_park), [], until: 1400)
  expect told.words_at(760) == ["GOAL!"] and told.words_at(1320) == ["Oooh!"]
}
