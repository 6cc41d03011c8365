import ./stadium { Span }

test "cup 1 has the usual matches" {
  venue = each(Venue.all)
  expect Tie { cup: 1, venue }.stadium() == venue.stadium()
}

// All that a draw has to leave alone in a match's events.
fn ingredients(stadium: Stadium) -> List<Text> {
  cheers = stadium.cheers.map(cheer => match cheer.cause {
    :goal(team) => "goal {team.name} {cheer.span.width} {cheer.lasts}"
    :near_miss(team) => "miss {team.name} {cheer.span.width} {cheer.lasts}"
    :drums => "drums {cheer.tick} {cheer.span.first} {cheer.span.width} {cheer.lasts}"
  })

  snacks =
    stadium.snack_breaks.map(it => "snack {it.until - it.from} {it.span.width} {it.rows_left}")
  (cheers + snacks).sorted()
}

// Sections 11, 0 and 1 run from column 198 round to column 35.
fn is_clear_of_the_twelve(span: Span) -> Bool {
  span.first % 18 == 0 and span.first >= 36 and span.first + span.width <= 198
}

test "every tie has its stadium's events, in play, apart, and away from the twelve" {
  venue = each(Venue.all)
  (usual, drawn) = (venue.stadium(), Tie { cup: each(1..101), venue }.stadium())
  expect ingredients(drawn) == ingredients(usual)
  expect Stadium { ..drawn, cheers: usual.cheers, snack_breaks: usual.snack_breaks } == usual
  for cheer in drawn.cheers {
    expect drawn.cheers.count(other => (other.tick - cheer.tick).abs() < 120) == 1
    if cheer.cause == :drums { continue }
    expect 400 <= cheer.tick <= 3400 and cheer.tick % 40 == 0 and is_clear_of_the_twelve(cheer.span)
  }

  for snack in drawn.snack_breaks {
    expect 400 <= snack.from and snack.until <= 3400 and snack.from % 40 == 0
    expect is_clear_of_the_twelve(snack.span)
    expect drawn.snack_breaks.count(
      it => it.from < snack.until + 120 and snack.from < it.until + 120
    ) == 1
  }
}

test "no two cups have even one match in common" {
  venue = each(Venue.all)
  matches = List.filled_by(100, at => Tie { cup: at + 1, venue }.stadium())
  for drawn in matches { expect matches.count(other => other == drawn) == 1 }
}

// If this fails, people's saved runs and totals are of cups that no longer exist.
test "a number always gives the same cup" {
  var checksum = 0
  for cup in 1..=100 {
    for venue in Venue.all {
      drawn = Tie { cup, venue }.stadium()
      events = drawn.cheers.map(cheer => cheer.tick * 216 + cheer.span.first)
        + drawn.snack_breaks.map(snack => snack.from * 216 + snack.span.first)
      for event in events { checksum = (checksum * 31 + event) % 1_000_000_007 }
    }
  }

  expect checksum == 942_634_452
}

test read {
  "1"                    => 1
  " 100 "                => 100
  "-1"                   => none
  "1e1"                  => none
  "99999999999999999999" => none
}

expect Venue.all.map(venue => Tie { cup: 1, venue }.has_coach()) == [true, true, true, false, false]
