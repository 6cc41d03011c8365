import ./looks
import ./stadium { sections }
import ./venues { Venue }

fn outlined(venue: Venue, now: Int) -> List<(Text, Span)> {
  due(venue.stadium(), venue.snack, now).map(forecast => (forecast.name, forecast.span))
}

test "a goal's section is outlined for the three seconds before it" {
  for now in 1400..1520 {
    expect outlined(:puddle_lane, now) == [("Goal", sections(9, 1))]
  }

  expect outlined(:puddle_lane, each(1399, 1520)).is_empty()
}

test "the sections that go for pies are outlined for the three seconds before they go" {
  for now in 1680..1800 {
    expect outlined(:puddle_lane, now) == [("Pies", sections(5, 3))]
  }

  expect outlined(:puddle_lane, each(1679, 1800)).is_empty()
}

test "only the drummers who are about to play are outlined" {
  for now in 1240..1360 {
    expect outlined(:the_cauldron, now) == [("Drums", Span { first: 11, width: 8 })]
  }

  expect outlined(:the_cauldron, each(1239, 1360)).is_empty()
}

expect outlined(:harbor_park, 1200) == [("Near miss", sections(9, 1))]
expect outlined(:the_cauldron, 1740).map(((name, _)) => name) == ["Churros", "Drums"]

test "two signs never cover each other or leave the picture, wherever their stands are" {
  plan = Bowl(looks.of(each(Venue.all)).squareness)
  size = each(28.0, 42.0, 69.0)
  for snack_column in 36..163 by 9 {
    for cheer_column in 0..181 by 9 {
      both = [("Fish and chips", snack_column, 36), ("Near miss", cheer_column, 18)].map(
        ((name, first, width)) => Forecast {
          name,
          span: Span { first, width },
          ticks_to_go: 81,
          color: "",
        }
      )

      [a, b] = place_signs(plan, both, size) else panic("a sign is missing")
      expect a.words == "Fish and chips in 3" and b.words == "Near miss in 3"
      expect (a.center.y - b.center.y).abs() >= size
        or (a.center.x - b.center.x).abs() >= (a.width + b.width) / 2.0
      for sign in [a, b] {
        expect sign.width / 2.0 <= sign.center.x <= bowl.width - sign.width / 2.0
        expect size <= sign.center.y <= bowl.height - size
      }
    }
  }
}
