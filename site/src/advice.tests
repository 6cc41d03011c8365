import ./helpers { launch, pass, press, quiet_stadium }
import ./stadium { Cheer, Span, Stadium }

const drumming = Cheer { tick: 0, cause: :drums, span: Span { first: 11, width: 12 }, lasts: 0 }

// Presses the button on a copy of the crowd, and says which ways a new wave got away.
fn headings_after_press(crowd: Crowd) -> List<Heading> {
  var trial = copy crowd
  press(edit trial)
  pass(edit trial, 70)
  Heading.all.filter(
    heading => trial.waves.all.any(
      (id, wave) => id.origin.tick == crowd.now
        and id.heading == heading
        and wave.lead.distance() > 15
    )
  )
}

test "whenever it says launch, one wave leaves, and it says so for long enough to react" {
  (stadium, presses_first, heading, least_ticks) = each(
    (quiet_stadium, true, Heading.clockwise, 36),
    (Stadium { old_timers: Span { first: 11, width: 8 } }, true, Heading.anticlockwise, 36),
    (Stadium { ..quiet_stadium, has_tunnel: true }, true, Heading.clockwise, 36),
    (Stadium { cheers: [drumming] }, false, Heading.anticlockwise, 15),
  )
  var crowd = Crowd(stadium), ticks = 0
  crowd.step(presses_first)
  while crowd.now < 120 {
    if advise(crowd) is :launch(advised) {
      expect advised == heading and headings_after_press(crowd) == [heading]
      ticks += 1
    }

    pass(edit crowd, 1)
  }

  expect ticks >= least_ticks
}

test "in a rested crowd, the button only makes ripples" {
  crowd = Crowd(quiet_stadium)
  expect advise(crowd) == :ripple
  expect headings_after_press(crowd) == [:clockwise, :anticlockwise]
}

test "it warns of a wave before offering to feed it, and then offers a launch behind it" {
  var crowd = Crowd(quiet_stadium), seen = List<Text>()
  launch(edit crowd)
  pass(edit crowd, 200)
  while crowd.now < 480 {
    word = match advise(crowd) {
      :wave_coming => "coming"
      :feed(_) => "feed"
      :launch(_) => "launch"
      else => ""
    }

    if word != "" and not seen.has(word) { seen.push(word) }
    pass(edit crowd, 1)
  }

  expect seen == ["coming", "feed", "launch"]
}
