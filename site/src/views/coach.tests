import test_tabs { open_tab, wait }
import ../rules/probe { Probe }
import ../student {
  empty_hill_flock, open_flock, open_kirsty, percent_swept, says, slide_to, sweep_the_region,
  tag_below, tag_lamb_a, tag_lamb_b, tilt_to,
}

with test_tabs

test "doing what the vet says with the first ewe earns full marks" {
  set_time_limit(2m)
  tab = open_tab("/")
  expect says(tab, "Drag the probe slowly up her belly")
  slide_to(tab, 0.0, 68.0)
  expect says(tab, "There's a lamb.")
  tab.click("Freeze")
  expect says(tab, "Now click the lamb to tag it.")
  tag_below(tab, 67.0)
  expect says(tab, "That's one.")

  tag_below(tab, 74.0)
  expect says(tab, "Tag 2 is the same lamb as tag 1.")
  tab.click("Remove tag 2")
  tag_below(tab, 1.5)
  expect says(tab, "Tag 2 is on the belly wall")
  tab.click("Remove tag 2")

  tag_lamb_b(tab)
  expect says(tab, "is there a third?")
  sweep_the_region(tab)
  expect says(tab, "Make your call.")
  tab.click("Twins")
  expect tab.is_visible("100 / 100")
}

test "with later ewes she only gives advice" {
  tab = open_kirsty()
  expect says(tab, "Set the depth to 16 cm or more")
  tab.type("Depth", "160")
  wait(200ms)
  expect says(tab, "until every square is green")
  tag_below(tab, 60.0)
  expect says(tab, "Click a lamb to tag it")
}

test "on a hill ewe she asks for 20 cm, for a look under the gas, and for a tilt at the wool" {
  set_time_limit(2m)
  tab = open_flock(:hill, empty_hill_flock)
  expect says(tab, "Set the depth to 20 cm")
  tab.type("Depth", "200")
  slide_to(tab, -45.0, 45.0)
  expect says(tab, "Look under it from one side")
  slide_to(tab, -45.0, 180.0)
  expect says(tab, "That's the edge of the wool. Tilt forward")
}

test "she asks for a tilt or a turn to be set to 0° until it is, and then her passes earn 100" {
  set_time_limit(3m)
  (start, slider, request, other, stuck_at) = each(
    (Probe { x: -45, depth: 160, tilt: 20 }, "Tilt", "Set the tilt to 0°", "turn", "89%"),
    (Probe { x: -45, depth: 160, turn: 90 }, "Turn", "Set the turn to 0°", "tilt", "43%"),
  )

  tab = open_kirsty(start: start)
  expect says(tab, request) and not says(tab, other)
  for (x, y) in [(-45.0, 205.0), (45.0, 205.0), (45.0, 0.0)] { slide_to(tab, x, y) }
  expect percent_swept(tab) == stuck_at and says(tab, request)
  tab.type(slider, "0")
  wait(1s)
  expect says(tab, "Slide up one side") and not says(tab, "0°")
  for (x, y) in [(45.0, 205.0), (-45.0, 205.0), (-45.0, 0.0)] { slide_to(tab, x, y) }
  tab.click("Empty")
  expect tab.is_visible("100 / 100")
}

test "she names both the tilt and the turn, but asks for the depth first" {
  set_time_limit(2m)
  depth = each(180, 120)
  tab = open_kirsty(start: Probe { x: 30, y: 60, tilt: 20, turn: 15, depth })
  expect says(tab, "Set the tilt and the turn to 0°") == (depth == 180)
  expect says(tab, "Set the depth to 16 cm") == (depth == 120)
}

test "once the first ewe's lambs are tagged, she asks for the depth, the tilt and then the passes" {
  set_time_limit(2m)
  tab = open_tab("/")
  tag_lamb_a(tab)
  tag_lamb_b(tab)
  tilt_to(tab, 20)
  expect says(tab, "Set the depth to 16 cm") and not says(tab, "tilt")
  tab.type("Depth", "160")
  wait(200ms)
  expect tab.is_visible("LIVE") and says(tab, "Set the tilt to 0°")
  tilt_to(tab, 0)
  expect says(tab, "up one side and down the other") and not says(tab, "tilt")
  expect says(tab, "halfway between the midline and the dashed line")
}
