import test_tabs { css, open_tab, wait }
import ../rules/flock { first_flock }
import ../rules/kind { Kind }
import ../student { number_in, open_flock, point_at_belly, press_mouse, probe_place, readings }

with test_tabs

test "the sliders set the depth, the tilt and the turn" {
  tab = open_tab("/")
  expect tab.texts(css(".ruler text")) == ["5", "10"]
  tab.type("Depth", "200")
  tab.type("Tilt", "30")
  wait(500ms)
  expect readings(tab) == ["20 cm", "30°", "0°"]
  expect tab.texts(css(".ruler text")) == ["5", "10", "15", "20"]

  // The mark for 10 cm is half way down the left edge, with its label a little above.
  expect number_in(tab, ".ruler text:nth-of-type(2)", "y").is_near(126.3, 0.1)

  // The middle of the fan's far edge is 200 mm away, at 30 degrees toward the head.
  expect (tab.attribute(css(".side .fan"), "points") else "").contains(" 100.0,173.2 ")
  tab.type("Turn", "-20")
  wait(500ms)
  expect probe_place(tab) == "translate(0 0) rotate(-20)"
}

test "freezing stops a probe that's on its way" {
  tab = open_tab("/")
  point_at_belly(tab, 0.0, 200.0)
  press_mouse(tab)
  wait(200ms)
  tab.click("Freeze")
  frozen_at = probe_place(tab)
  wait(1s)
  expect tab.is_visible("FROZEN") and probe_place(tab) == frozen_at
  tab.click("Go live")
  wait(1s)
  expect tab.is_visible("LIVE") and probe_place(tab) == frozen_at
  expect frozen_at != "translate(0 200) rotate(0)"
}

test "each slider goes to both of its ends, and leaves the other two alone" {
  set_time_limit(2m)
  (kind, tilt) = each((Kind.clipped, 30), (Kind.hill, 70))
  tab = open_flock(kind, first_flock)
  for (slider, key, expected) in [
    ("Depth", "end", "24 cm 0° 0°"),
    ("Tilt", "end", "24 cm {tilt}° 0°"),
    ("Turn", "end", "24 cm {tilt}° 90°"),
    ("Depth", "home", "8 cm {tilt}° 90°"),
    ("Tilt", "home", "8 cm {-tilt}° 90°"),
    ("Turn", "home", "8 cm {-tilt}° -90°"),
  ] {
    tab.press_in(slider, key)
    expect readings(tab).join(" ") == expected
  }
}
