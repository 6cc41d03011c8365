import test_tabs { css, open_tab, wait }

test "two well-timed presses make a lap" with test_tabs {
  tab = open_tab("/")
  tab.set_frame_rate(10)
  tab.click("Stand")
  wait(1400ms)
  tab.click("Stand")
  wait(7s)
  expect tab.texts(css("#laps")) == ["0"]
  wait(2s)
  expect tab.texts(css("#laps")) == ["1"]
}
