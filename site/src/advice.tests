import random
import ./cups { Tie }
import ./game { Game }
import ./helpers { launch, pass, played, press, presses_wildly, quiet_stadium }
import ./stadium { Cheer, SnackBreak, Span, Stadium }
import ./stories { from_to, story, up_to_last_press }
import ./venues { Venue }

const drumming = Cheer { tick: 0, cause: :drums, span: Span { first: 11, width: 12 }, lasts: 0 }

// Presses the button on a copy of the crowd, and says which ways a new wave got away.
fn headings_after_press(crowd: Crowd, columns: Int = 16) -> List<Heading> {
  var trial = copy crowd
  press(edit trial)
  pass(edit trial, 70)
  Heading.all.filter(
    heading => trial.waves.all.any(
      (id, wave) => id.origin.tick == crowd.now
        and id.heading == heading
        and wave.lead.distance() >= columns
    )
  )
}

test "whenever it says launch, one wave leaves, and it says so for long enough to react" {
  (stadium, presses_first, heading, least_ticks) = each(
    (quiet_stadium, true, Heading.clockwise, 36),
    (Stadium { old_timers: Span { first: 11, width: 8 } }, true, Heading.anticlockwise, 36),
    (Stadium { ..quiet_stadium, has_tunnel: true }, true, Heading.clockwise, 36),
    (Stadium { cheers: [drumming] }, false, Heading.anticlockwise, 15),
  )
  var crowd = Crowd(stadium), ticks = 0
  crowd.step(presses_first)
  while crowd.now < 120 {
    if advise(crowd) is :launch(advised) {
      expect advised == heading and headings_after_press(crowd) == [heading]
      ticks += 1
    }

    pass(edit crowd, 1)
  }

  expect ticks >= least_ticks
}

// In a real match, a wave can run into another soon after it leaves. So this asks that it gets far
// enough to be marked as a wave, which is 8 columns, and that nothing gets so far the other way.
fn expect_true_launch(crowd: Crowd) {
  if advise(crowd) is :launch(heading) {
    expect headings_after_press(crowd, columns: 8) == [heading]
  }
}

test "it doesn't say launch when a slow ripple would outlast the tired side" {
  harbor_presses: List<Int> = [0, 43, 395, 438, 614, 657, 795, 861, 1024, 1139]
  (venue, presses, last_press) = each(
    (Venue.the_cauldron, List.filled(1, 2511), 2574),
    (Venue.harbor_park, harbor_presses, 1509),
    (Venue.harbor_park, List<Int>(), 907),
  )
  var crowd = Crowd(venue.stadium()), launches = 0
  while crowd.now < last_press - 20 { crowd.step(presses.has(crowd.now)) }
  expect_true_launch(crowd)
  while crowd.now < last_press {
    pass(edit crowd, 1)
    expect_true_launch(crowd)
    if advise(crowd) is :launch(_) { launches += 1 }
  }

  expect launches >= 8 and headings_after_press(crowd).size == 2
}

test "in every real match, a launch works at the first and the last moment that it's offered" {
  set_time_limit(120s)
  venue = each(Venue.all)
  plan = Tie { cup: each(1, 37), venue }.stadium()
  var crowd = Crowd(plan), rng = random.new(each(1, 2)), chances = 0
  var last_offer: Crowd? = none
  while crowd.now < 3600 {
    if advise(crowd) is :launch(_) {
      if last_offer is none { expect_true_launch(crowd) }
      last_offer = crowd
    } else if last_offer.take() is some(earlier) {
      expect_true_launch(earlier)
      chances += 1
    }

    // A press would cut the offer short, so few are taken up.
    is_pressed = presses_wildly(crowd, edit rng, 100)
    crowd.step(is_pressed and (last_offer is none or rng.below(50) == 0))
  }

  expect chances >= 3
}

test "in a rested crowd, the button only makes ripples" {
  crowd = Crowd(quiet_stadium)
  expect advise(crowd) == :ripple
  expect headings_after_press(crowd) == [:clockwise, :anticlockwise]
}

test "it warns of a wave before offering to feed it, and then offers a launch behind it" {
  var crowd = Crowd(quiet_stadium), seen = List<Text>()
  launch(edit crowd)
  pass(edit crowd, 200)
  while crowd.now < 480 {
    word = match advise(crowd) {
      :wave_coming => "coming"
      :feed(_) => "feed"
      :launch(_) => "launch"
      else => ""
    }

    if word != "" and not seen.has(word) { seen.push(word) }
    pass(edit crowd, 1)
  }

  expect seen == ["coming", "feed", "launch"]
}

// Returns whether a press would launch, if this is a moment when the button has to say.
fn expect_truth_before_beat(crowd: Crowd) -> Bool? {
  is_near =
    crowd.stadium.cheers.any(cheer => cheer.cause == :drums and 0 <= cheer.tick - crowd.now <= 6)
  if not is_near { return none }
  advised = advise(crowd)
  if advised is :resting | :feed(_) | :too_late | :wave_coming { return none }

  headings = headings_after_press(crowd, columns: 8)
  expect if advised is :launch(heading) { headings == [heading] } else { headings.size != 1 }
  headings.size == 1
}

test "before a beat it says launch just when that's true, however tired the drummers are" {
  set_time_limit(120s)
  beat = Cheer { ..drumming, tick: 80, span: Span { first: each(215, 11), width: 8 } }
  var answers = List<Bool>()
  for pressed_at in 10..40 {
    var crowd = Crowd(Stadium { cheers: [beat] })
    while crowd.now <= beat.tick {
      if expect_truth_before_beat(crowd) is some(answer) { answers.push(answer) }
      crowd.step(crowd.now == pressed_at)
    }
  }

  expect answers.has(true) and answers.has(false)
}

test "in wild play at The Cauldron, it says launch before a beat just when that's true" {
  set_time_limit(120s)
  var crowd = Crowd(Venue.the_cauldron.stadium()), rng = random.new(each(0..12)), chances = 0
  while crowd.now < 3000 {
    if expect_truth_before_beat(crowd) == true { chances += 1 }
    is_pressed = presses_wildly(crowd, edit rng, 100)
    crowd.step(is_pressed and not is_beat_near(crowd))
  }

  expect chances >= 7
}

test "a press at the first moment that The Cauldron offers a launch sends one wave that way" {
  (tick, heading) = each((114, Heading.clockwise), (1354, Heading.anticlockwise))
  var crowd = Crowd(Venue.the_cauldron.stadium())
  pass(edit crowd, tick)
  expect advise(crowd) == :launch(heading) and headings_after_press(crowd) == [heading]
}

// Goes by who is standing, and not by where the record has each wave's front.
fn has_wave_in(crowd: Crowd, columns: [Int], heading: Heading) -> Bool {
  columns.any(column => List.filled_by(row_count, row => Seat { column, row }).any(seat => {
    crowd.is_standing(seat) and crowd.trail_of(seat).travel * heading.sign >= shortest_run
  }))
}

fn goal(tick: Int, first: Int) -> Cheer {
  Cheer { tick, cause: :goal(:home), span: Span { first, width: 12 }, lasts: 200 }
}

test "with a wave on each side of the tunnel it's too late, whichever came first and however thin" {
  set_time_limit(120s)
  cheers: List<Cheer> = [goal(0, 192), goal(1, each(23..37))]
  snack = SnackBreak {
    from: -100,
    until: 900,
    span: stadium.sections(0, 1),
    rows_left: each(2, 5, 14),
  }

  var crowd = Crowd(Stadium { has_tunnel: true, cheers, snack_breaks: [snack] })
  var have_met = false
  while crowd.now < 100 {
    is_left_up = has_wave_in(crowd, [5, 6], :clockwise)
    is_right_up = has_wave_in(crowd, [11, 12], :anticlockwise)
    if is_left_up and is_right_up { have_met = true }
    if have_met and (is_left_up or is_right_up) { expect advise(crowd) == :too_late }
    pass(edit crowd, 1)
  }

  expect have_met
}

test "as a wave goes by unfed, the button says not yet, and then offers a launch behind it" {
  told = story(Game(:puddle_lane), [0, 43], until: 600)
  expect told.ticks_saying("Not yet") == from_to(412, 429)
  expect told.ticks_saying("Launch →") == [43] + from_to(430, 462)
}

test "The Cauldron offers a launch from six ticks before each beat" {
  expect story(Game(:the_cauldron), [], until: 500).ticks_saying("Launch →") == from_to(114, 135)
  expect story(Game(:the_cauldron), [], until: 1500).ticks_saying("← Launch") == from_to(1354, 1375)
  expect up_to_last_press(:the_cauldron, [each(114, 120, 1354)]).last_words() == ["Launched!"]
}

test "resting comes before a launch on the drums" {
  told = story(Game(:the_cauldron), [2511], until: 2600)
  expect told.ticks_saying("Resting…") == from_to(2512, 2553)
  expect told.ticks_saying("← Launch") == from_to(1354, 1375) + from_to(2554, 2569)
}

test "the button says it's too late once a wave has met a goal's ripple by the fans" {
  told = story(Game(:harbor_park), [1340, 1396], until: 1800)
  expect told.ticks_saying("Feed it!") == from_to(1739, 1743)
  expect told.ticks_saying("Too late") == from_to(1744, 1755)
}

test "a stand that's too late brings the twelve up, and gets no praise" {
  told = up_to_last_press(:harbor_park, [1340, 1396, 1750])
  expect told.end.crowd.have_fans_just_stood()
  expect told.last_words().is_empty()
  expect played(told.end, []).laps() == 1
}

test "it's too late for as long as two ripples face each other across the tunnel" {
  told = story(Game(:tunnel_road), [], until: 2400)
  expect told.ticks_saying("Too late") == from_to(2359, 2375)
  expect told.ticks_saying("Feed it!").is_empty() and told.ticks_saying("Rescue it!").is_empty()
}

test "a stand between those ripples is idle, and gets no praise" {
  tick = each(2359, 2366, 2373)
  told = up_to_last_press(:tunnel_road, [tick])
  expect told.last_words().is_empty() and told.end.crowd.idle_stands == 1
  expect told.news().last() == :pressed(:too_late)
  expect played(told.end, []).laps() == 0
}

test "a wave that's alone at the tunnel can be fed, and carried over it" {
  told = up_to_last_press(:tunnel_road, [0, 43, 396])
  expect told.last_words() == ["Perfect!", "+1 lap"] and played(told.end, []).laps() == 1
}
