import test_tabs { css, wait }
import ./helpers { loses_on_eight }
import ./playing { play, results, start_cup, text_of }

with test_tabs

test "extra time is shown and announced, fits the timeline, and ends with the winning lap" {
  set_time_limit(300s)
  tab = start_cup("1")
  play(tab, loses_on_eight + [3045, 3325], 3596)
  expect text_of(tab, "#extra-time") == ""
  expect tab.attribute(css("#extra-time"), "aria-live") == "assertive"
  wait(100ms)
  tab.press("space")
  wait(3s)
  expect text_of(tab, "#extra-time") == "Extra time" and text_of(tab, "#clock") == "93′"
  expect tab.bounding_box(css(".played")).width < tab.bounding_box(css(".timeline")).width
  wait(4s)
  expect text_of(tab, "#clock") == "95′" and results(tab) == ["Won on 10"]
}
