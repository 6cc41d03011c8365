import test_tabs { BrowserTab, TestColor, css, wait }
import ./paint { Point }
import ./playing { launch, start }

with test_tabs

fn color_at(tab: BrowserTab, point: Point) -> TestColor {
  box = tab.bounding_box(css("#overview"))

  // The canvas has a whole number of pixels, though its box may not.
  (width, height) = (box.width.round(), box.height.round())
  scale = min(width / bowl.width, height / bowl.height)
  x = ((width - bowl.width * scale) / 2.0).floor() + point.x * scale
  y = ((height - bowl.height * scale) / 2.0).floor() + point.y * scale
  tab.color_at(css("#overview"), x, y)
}

fn is_blue(color: TestColor) -> Bool { color.b > 160 and color.b > color.r + 50 }

fn is_gold(color: TestColor) -> Bool { color.r > 140 and color.g > 140 and color.b < 90 }

test "the overview shows who's tired, and how much of its lap the wave has done" {
  set_time_limit(120s)
  tab = start()
  tab.resize(1280, 900)
  plan = Bowl(looks.of(:puddle_lane).squareness)
  (old_timers, other_side) = (plan.at(3, 7.5), plan.at(14, 7.5))
  wait(200ms)
  expect not is_blue(color_at(tab, old_timers))

  tab.press("space")
  wait(1400ms)
  expect is_blue(color_at(tab, old_timers)) and not is_blue(color_at(tab, other_side))

  // Four seconds after its launch, the wave is a little over halfway round, going clockwise.
  tab.press("space")
  wait(4s)
  expect is_gold(color_at(tab, plan.corner(63, -1.1)))
    and not is_gold(color_at(tab, plan.corner(171, -1.1)))
}

test "the close-up shows the tired side on the same hand as the overview does" {
  set_time_limit(120s)
  (venue, tired_side) = each(("Puddle Lane", -1.0), ("Harbor Park", 1.0))
  tab = start(venue)
  tab.press("space")
  wait(1400ms)
  box = tab.bounding_box(css("#close-up"))

  // This is the foot of the board, under the fourth column from the fans.
  away = 5.5 * 31.0 * box.height / 184.0
  expect is_blue(
    tab.color_at(css("#close-up"), box.width / 2.0 + tired_side * away, box.height - 1.0)
  )
  expect not is_blue(
    tab.color_at(css("#close-up"), box.width / 2.0 - tired_side * away, box.height - 1.0)
  )
}

fn is_red(color: TestColor) -> Bool { color.r > 200 and color.g < 130 }

test "a wave's line turns red once it needs rescuing" {
  set_time_limit(120s)
  tab = start("Glacier Bowl")
  tab.resize(1280, 900)
  plan = Bowl(looks.of(:glacier_bowl).squareness)
  on_line = plan.corner(171, -1.1)
  launch(tab)

  // A wave lasts 11 seconds here, so it's down to 35% just after seven.
  wait(3s)
  expect is_gold(color_at(tab, on_line)) and not is_gold(color_at(tab, plan.corner(63, -1.1)))
  wait(3500ms)
  expect is_gold(color_at(tab, on_line))
  wait(1s)
  expect is_red(color_at(tab, on_line))
}

// Whether a canvas has as many pixels to the inch across as down, to within a pixel or two.
fn is_in_proportion(tab: BrowserTab, selector: Str) -> Bool {
  box = tab.bounding_box(css(selector))
  width = tab.attribute(css(selector), "width")?.to_float() else panic("no width")
  height = tab.attribute(css(selector), "height")?.to_float() else panic("no height")
  (width / height / (box.width / box.height)).is_near(1.0, 0.02)
}

test "the stadium isn't stretched on a 5K screen" {
  set_time_limit(120s)
  tab = start()
  tab.resize(2560, 700, pixel_ratio: 2.0)
  wait(100ms)
  expect is_in_proportion(tab, "#overview")
}

test "both pictures keep their proportions in a window of any shape" {
  set_time_limit(240s)
  tab = start()
  tab.press("escape")
  windows = [
    (390, 844, 3.0), (1366, 768, 1.0), (3440, 600, 1.25), (5120, 600, 1.0), (400, 2800, 2.0),
  ]
  for (width, height, pixel_ratio) in windows {
    tab.resize(width, height, pixel_ratio: pixel_ratio)
    wait(200ms)
    expect is_in_proportion(tab, "#overview") and is_in_proportion(tab, "#close-up")
  }
}

// How tall the stadium is drawn. Below about 110 pixels, a wave can't be followed round it.
fn stadium_height(tab: BrowserTab) -> F64 {
  box = tab.bounding_box(css("#overview"))
  min(box.height, box.width * bowl.height / bowl.width)
}

test "the stadium can be seen on a small phone that's on its side" {
  set_time_limit(120s)
  tab = start()
  tab.resize(640, 360)
  wait(200ms)
  expect stadium_height(tab) >= 110.0
}

test "the stadium and the button are in sight in every window from a small phone's up" {
  set_time_limit(240s)

  // This one has the longest name and the most on its timeline.
  tab = start("The Cauldron")
  tab.press("escape")
  for width in [320, 390, 480, 568, 640, 720, 721, 900] {
    for height in [320, 375, 480, 481, 568, 620, 621, 740] {
      if max(width, height) < 568 { continue }
      tab.resize(width, height)
      wait(100ms)
      button = tab.bounding_box(css("#stand"))
      expect (width, height, stadium_height(tab) >= 110.0) == (width, height, true)
      expect button.y + button.height <= F64(height) and not tab.overflows_horizontally(css("html"))
    }
  }
}

// How many pixels it is from the first of a color to the last, along a line through `center`.
fn width_of(tab: BrowserTab, is_wanted: fn(TestColor) -> Bool, center: Point, reach: Int) -> Int {
  pixel = bowl.height / stadium_height(tab)
  offsets = List.filled_by(2 * reach + 1, i => i - reach)
  found = offsets.filter(offset => is_wanted(color_at(tab, center.moved(F64(offset) * pixel, 0.0))))
  (found.last() else 0) - (found.first() else 0)
}

fn is_dial(color: TestColor) -> Bool { is_gold(color) or (color.r < 30 and color.g < 45) }

test "YOU and the dials are large enough to read on a phone" {
  set_time_limit(240s)
  (width, height, pixel_ratio) = each((320, 568, 2.0), (390, 844, 3.0), (640, 360, 1.0))
  tab = start()
  tab.resize(width, height, pixel_ratio: pixel_ratio)
  plan = Bowl(looks.of(:puddle_lane).squareness)
  wait(200ms)
  pixel = bowl.height / stadium_height(tab)
  expect paint.readable(14.0, pixel) / pixel >= 10.0

  // Three bold capitals of 10 pixels are about 20 across.
  expect width_of(tab, is_gold, plan.corner(9, 9.0).moved(0.0, -7.5 * pixel), 16) >= 19

  // The wave is now on the far side. Its dial is three times as wide as its number is tall.
  launch(tab)
  wait(4800ms)
  expect width_of(tab, is_dial, plan.corner(117, 0.0).moved(0.0, -18.0 * pixel), 45) >= 29
}

test "the close-up's names are clear of the rest bars" {
  set_time_limit(120s)
  tab = start()
  tab.resize(1280, 920)
  tab.press("space")
  wait(200ms)

  // The picture has a pixel to a unit, and the twelve's bars are nearly full.
  box = tab.bounding_box(css("#close-up"))
  expect box.height == 184.0
  across = List.filled_by(28, i => box.width / 2.0 + 2.0 + F64(i))
  expect across.all(x => is_blue(tab.color_at(css("#close-up"), x, box.height - 12.0)))
  expect not across.any(x => is_gold(tab.color_at(css("#close-up"), x, box.height - 24.0)))
  expect across.any(x => is_gold(tab.color_at(css("#close-up"), x, box.height - 33.0)))
}

fn is_pale(color: TestColor) -> Bool { color.r > 220 and color.g > 190 and color.b > 150 }

test "the overview outlines the stands for a goal, and then for the pies" {
  set_time_limit(240s)
  tab = start()
  plan = Bowl(looks.of(:puddle_lane).squareness)
  wait(34s)
  tab.resize(1280, 900)
  steps: List<(Duration, List<Int>)> = [
    (800ms, []),
    (400ms, [9]),
    (6600ms, []),
    (400ms, [5, 6, 7]),
    (3s, []),
  ]
  for (time, outlined) in steps {
    wait(time)
    sections = List.filled_by(12, section => section)
    expect sections.filter(at => is_pale(color_at(tab, plan.corner(18 * at + 5, 14.0)))) == outlined
  }
}
