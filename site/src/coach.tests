import ./game { Game }
import ./helpers { launch, pass, played, press, quiet_stadium }
import ./stadium { Cheer, Stadium }
import ./venues { Venue }

test "the arrow on the button points the way that the wave will leave the fans" {
  expect cue(:launch(:clockwise)).0 == "Launch →" and cue(:launch(:anticlockwise)).0 == "← Launch"
}

test "the tip for a first wave allows for the tunnel" {
  has_tunnel = each(false, true)
  var crowd = Crowd(Stadium { ..quiet_stadium, has_tunnel })
  launch(edit crowd)
  pass(edit crowd, 30)
  expect tip(crowd) == if has_tunnel { :carry_it } else { :feed_it }
}

test "too late has the same dull color as the other cues that say not to press" {
  expect cue(:too_late) == ("Too late", cue(:resting).1)
}

test "after one stand the tip asks for one more, until the chance to launch has gone" {
  var crowd = Crowd(quiet_stadium), tips: List<Tip> = [tip(crowd)]
  press(edit crowd)
  while crowd.now < 200 {
    // The two ripples start and end a moment apart, which the page waits out.
    if crowd.waves.running(crowd.now).size != 1 {
      expect (tip(crowd) == :sit_tight) == (advice.advise(crowd) == :ripple)
      if tips.last() != tip(crowd) { tips.push(tip(crowd)) }
    }

    pass(edit crowd, 1)
  }

  expect tips == [:stand_twice, :stand_again, :sit_tight] and tip(crowd) == :stand_twice
}

test "after two stands that launched nothing, the tip is to wait until the row is over" {
  beat = Cheer { tick: 1000, cause: :drums, span: stadium.sections(1, 1), lasts: 0 }
  var crowd = Crowd(each(quiet_stadium, Stadium { cheers: [beat] }))
  first_tip = tip(crowd)
  for tick in 0..=150 { crowd.step(tick is 0 | 150) }
  while crowd.now < 350 {
    expect tip(crowd).idle_stands == 0
    pass(edit crowd, 1)
  }

  pass(edit crowd, 10)
  expect tip(crowd) == first_tip
}

test "with a wave going toward the old-timers, the tip warns that a launch would meet it" {
  (venue, presses, tick, button) = each(
    (Venue.puddle_lane, [2785, 3066], 3115, "Launch →"),
    (Venue.harbor_park, [1264, 1546], 1600, "← Launch"),
    (Venue.tunnel_road, [1020, 1305], 1360, "Launch →"),
  )
  game = played(Game(venue), presses, until: tick)
  expect cue(game.advice()).0 == button
  expect tip(game.crowd).words == "Keep feeding. A launch would meet your wave head-on."
}

test "that wave makes a second lap, unless a launch meets it" {
  expect played(Game(:puddle_lane), [2785, 3066]).laps() == 2
  expect played(Game(:puddle_lane), [2785, 3066, 3115]).laps() == 1
}

test "with a wave going away from the old-timers, the tip is to launch one behind it" {
  expect tip(played(Game(:puddle_lane), [0, 43, 393], until: 436).crowd).words
    == "There's room for another wave. Just after a feed, launch one behind it."
}

test "with three waves going, the tip is that there's no room for more" {
  crowd = played(Game(:puddle_lane), [0, 43, 393, 436, 672, 715], until: 760).crowd
  expect crowd.waves.running(760).size == 3
  expect tip(crowd).words == "That's a full house. Any more would jam, so just keep these fed."
}

test "with a wave going at The Cauldron, the tip is to launch another on the drums" {
  expect tip(played(Game(:the_cauldron), [120], until: 440).crowd).words
    == "Launch another on the drums, but only if it will go the same way."
}

test "at The Cauldron, the tip is to wait for the drummers until they've finished" {
  expect tip(played(Game(:the_cauldron), [], until: 72 * 40).crowd).words
    .starts_with("Wait for the drummers")
  expect tip(played(Game(:the_cauldron), [], until: each(74, 75, 80, 89) * 40).crowd).words
    == "The drummers have finished, and won't play again in this match."
}

test "once the drummers have finished, the tip is to keep a wave fed" {
  expect tip(played(Game(:the_cauldron), [2920], until: 3250).crowd).words
    == "Keep it fed. Stand as its crest passes over your twelve."
}
