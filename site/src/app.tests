import test_tabs { css, open_tab, wait }
import ./student {
  guess, number_in, open_touch_screen, percent_swept, point_at_belly, probe_place, slide_to,
  sweep_the_region, tap_image,
}

with test_tabs

test "the probe follows a drag, stays on the belly, and stays put once it's let go" {
  tab = open_tab("/")
  point_at_belly(tab, 0.0, 0.0)
  tab.pointer_down()
  point_at_belly(tab, 40.0, 60.0)
  wait(500ms)
  expect probe_place(tab) == "translate(40 60) rotate(0)"
  point_at_belly(tab, 170.0, -60.0)
  tab.pointer_up()
  point_at_belly(tab, 0.0, 100.0)
  wait(500ms)
  expect probe_place(tab) == "translate(105 0) rotate(0)"
}

test "the sliders set the depth, the tilt and the turn" {
  tab = open_tab("/")
  expect tab.texts(css(".ruler text")) == ["5", "10"]
  tab.type("Depth", "200")
  tab.type("Tilt", "30")
  wait(500ms)
  expect tab.texts(css(".sliders b")) == ["20 cm", "30°", "0°"]
  expect tab.texts(css(".ruler text")) == ["5", "10", "15", "20"]

  // The mark for 10 cm is half way down the left edge, with its label a little above.
  expect number_in(tab, ".ruler text:nth-of-type(2)", "y").is_near(126.3, 0.1)

  // The middle of the fan's far edge is 200 mm away, at 30 degrees toward the head.
  expect (tab.attribute(css(".side .fan"), "points") else "").contains(" 100.0,173.2 ")
  tab.type("Turn", "-20")
  wait(500ms)
  expect probe_place(tab) == "translate(0 0) rotate(-20)"
}

test "the maps and the percentage show what has been swept" {
  set_time_limit(2m)
  tab = open_tab("/")
  tab.type("Depth", "160")
  slide_to(tab, 0.0, 100.0)

  // Seven rows have been passed. At the top of the region, the fan is eight columns wide.
  expect tab.count(css(".belly .swept")) == 7 * 8 and tab.count(css(".belly .part-swept")) == 7 * 4

  // The top two layers are wider than the fan, which leaves six cells in each row.
  expect tab.count(css(".side .swept")) == 7 * 6 and tab.count(css(".side .part-swept")) == 7 * 2
  expect percent_swept(tab) == "46%"

  sweep_the_region(tab)
  expect percent_swept(tab) == "100%" and tab.count(css(".part-swept")) == 0
}

test "a pass up the left side is mapped on the left, and a shallow one near the top" {
  tab = open_tab("/")
  tab.type("Depth", "160")
  slide_to(tab, -45.0, 0.0)
  slide_to(tab, -45.0, 40.0)
  expect tab.count(css(`.belly .swept[x="-89.5"]`)) == 3
  expect tab.count(css(`.belly .swept[x="75.5"]`)) == 0

  tab.type("Depth", "80")
  slide_to(tab, -45.0, 100.0)
  expect tab.count(css(`.side .part-swept[x="90.5"][y="30.5"]`)) == 1
  expect tab.count(css(`.side rect[x="90.5"][y="135.5"]`)) == 0
}

test "on a phone, nothing spills over, and a finger can slide and tag" {
  tab = open_touch_screen(360, 740)
  expect not tab.overflows_horizontally(css("html"))
  (screen, belly) = (tab.bounding_box(css(".screen")), tab.bounding_box(css(".belly")))
  expect belly.y + belly.height - screen.y < 640.0

  // A second finger that brushes the belly doesn't take the probe away from the first.
  tab.finger_down(css(".belly"), 0.0, 0.0)
  tab.finger_down(css(".belly"), 90.0, -200.0, finger: 2)
  tab.finger_up(finger: 2)
  tab.finger_move(css(".belly"), -8.0, -68.0)
  tab.finger_up()
  wait(1s)
  for _ in 0..2 {
    tap_image(tab, 320.0, 233.0)
    wait(600ms)
  }

  guess(tab, "Single")
  expect tab.is_visible("Tag 1 found it.") and not tab.overflows_horizontally(css("html"))
}

test "random use never breaks the page" {
  set_time_limit(2m)
  open_tab("/").run_random_steps(60)
}
