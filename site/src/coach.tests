import ./helpers { launch, pass, quiet_stadium }
import ./stadium { Stadium }

test "the arrow on the button points the way that the wave will leave the fans" {
  expect cue(:launch(:clockwise)).0 == "Launch →" and cue(:launch(:anticlockwise)).0 == "← Launch"
}

test "the tip for a first wave allows for the tunnel" {
  has_tunnel = each(false, true)
  var crowd = Crowd(Stadium { ..quiet_stadium, has_tunnel })
  launch(edit crowd)
  pass(edit crowd, 30)
  expect tip(crowd) == if has_tunnel { :carry_it } else { :feed_it }
}

test "too late has the same dull color as the other cues that say not to press" {
  expect cue(:too_late) == ("Too late", cue(:resting).1)
}
