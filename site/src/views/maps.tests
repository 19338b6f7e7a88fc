import test_tabs { css, open_tab, wait }
import ../student { percent_swept, point_at_belly, probe_place, slide_to, sweep_the_region }

with test_tabs

test "the probe follows a drag, stays on the belly, and stays put once it's let go" {
  tab = open_tab("/")
  point_at_belly(tab, 0.0, 0.0)
  tab.pointer_down()
  point_at_belly(tab, 40.0, 60.0)
  wait(500ms)
  expect probe_place(tab) == "translate(40 60) rotate(0)"
  point_at_belly(tab, 170.0, -60.0)
  tab.pointer_up()
  point_at_belly(tab, 0.0, 100.0)
  wait(500ms)
  expect probe_place(tab) == "translate(105 0) rotate(0)"
}

test "the maps and the percentage show what has been swept" {
  set_time_limit(2m)
  tab = open_tab("/")
  tab.type("Depth", "160")
  slide_to(tab, 0.0, 100.0)

  // Seven rows have been passed. At the top of the region, the fan is eight columns wide.
  expect tab.count(css(".belly .swept")) == 7 * 8 and tab.count(css(".belly .part-swept")) == 7 * 4

  // The top two layers are wider than the fan, which leaves six cells in each row.
  expect tab.count(css(".side .swept")) == 7 * 6 and tab.count(css(".side .part-swept")) == 7 * 2
  expect percent_swept(tab) == "46%"

  sweep_the_region(tab)
  expect percent_swept(tab) == "100%" and tab.count(css(".part-swept")) == 0
}

test "a pass up the left side is mapped on the left, and a shallow one near the top" {
  tab = open_tab("/")
  tab.type("Depth", "160")
  slide_to(tab, -45.0, 0.0)
  slide_to(tab, -45.0, 40.0)
  expect tab.count(css(`.belly .swept[x="-89.5"]`)) == 3
  expect tab.count(css(`.belly .swept[x="75.5"]`)) == 0

  tab.type("Depth", "80")
  slide_to(tab, -45.0, 100.0)
  expect tab.count(css(`.side .part-swept[x="90.5"][y="30.5"]`)) == 1
  expect tab.count(css(`.side rect[x="90.5"][y="135.5"]`)) == 0
}
