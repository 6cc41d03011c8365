test "two ripples that meet get one caption, but news from elsewhere stays up" {
  var captions = List<Caption>()
  update(edit captions, [:lap(7), :wave_ended(:met_another, 117)], 100)
  update(edit captions, [:wave_ended(:met_another, 118)], 102)
  expect captions.map(caption => caption.words) == ["+1 lap", "Wiped out"]
  update(edit captions, [], 160)
  expect captions.map(caption => caption.place) == [:stands(118)]
}
