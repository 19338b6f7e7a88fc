import test_tabs { BrowserTab, css, open_tab, wait }
import ../student { guess, numbers_in, point_at_belly, probe_place, readings, tag_below }

with test_tabs

fn press_each(tab: BrowserTab, keys: Str) {
  for key in keys.split(' ') { tab.press(key) }
  wait(500ms)
}

test "each key moves the probe the way that the sheet says" {
  tab = open_tab("/")
  press_each(tab, "up up up down right right left w w s a a d e e q")
  expect probe_place(tab) == "translate(3 6) rotate(5)"
  expect readings(tab) == ["13 cm", "2°", "5°"]
  tab.press("?")
  expect tab.is_visible("Tag at the crosshair")
  press_each(tab, "up escape")
  expect probe_place(tab) == "translate(3 6) rotate(5)" and tab.count(css("dialog")) == 0
}

test "a key stops at the end of its control, and the opposite key comes straight back" {
  set_time_limit(2m)
  tab = open_tab("/")
  for (key, presses, depth, turn, x) in [
    ("e", 15, 24, 0, 0),
    ("q", 1, 23, 0, 0),
    ("q", 20, 8, 0, 0),
    ("e", 1, 9, 0, 0),
    ("d", 20, 9, -90, 0),
    ("a", 1, 9, -85, 0),
    ("left", 40, 9, -85, -105),
    ("right", 1, 9, -85, -102),
  ] {
    for _ in 0..presses { tab.press(key) }
    wait(1s)
    expect readings(tab) == ["{depth} cm", "0°", "{turn}°"]
    expect probe_place(tab) == "translate({x} 0) rotate({turn})"
  }
}

test "a lamb can be tagged without a pointer" {
  tab = open_tab("/")
  for _ in 0..23 { tab.press("up") }
  wait(500ms)
  press_each(tab, "f down down down down left left t")
  expect probe_place(tab) == "translate(0 69) rotate(0)"
  expect tab.attribute(css(".crosshair"), "transform") == "translate(308 234)"
  guess(tab, "Single")
  expect tab.is_visible("Tag 1 found it.")
}

test "the arrows work a slider that has the focus, and leave the probe where it is" {
  tab = open_tab("/")
  tab.press_in("Tilt", "right")
  wait(200ms)
  expect tab.value("Tilt") == "1" and probe_place(tab) == "translate(0 0) rotate(0)"
}

test "freezing in the middle of a drag lets go of the probe" {
  tab = open_tab("/")
  point_at_belly(tab, 0.0, 40.0)
  tab.pointer_down()
  wait(500ms)
  tab.press("f")
  point_at_belly(tab, 3.0, 43.0)
  wait(200ms)
  expect tab.is_visible("FROZEN") and probe_place(tab) == "translate(0 40) rotate(0)"
}

test "holding Enter on a live image freezes it, and doesn't go on to tag it" {
  tab = open_tab("/")
  tab.focus("The ultrasound image")
  tab.key_down("enter")
  tab.key_repeat("enter")
  tab.key_up("enter")
  expect tab.is_visible("FROZEN") and tab.count(css(".still")) == 0
  tab.press("enter")
  expect tab.count(css(".still")) == 1
}

// The other keys move something, and are meant to repeat.
test "holding a key that freezes or tags does what one press does" {
  set_time_limit(2m)
  (key, is_frozen) = (each("enter", "space", "f", "t"), each(false, true))
  (pressed, held) = (open_tab("/", browser: "pressed"), open_tab("/", browser: "held"))
  for tab in [pressed, held] {
    if is_frozen { tab.click("Freeze") }
    tab.focus("The ultrasound image")
  }

  pressed.press(key)
  held.key_down(key)
  for _ in 0..3 { held.key_repeat(key) }
  held.key_up(key)
  expect held.screen() == pressed.screen()
}

test "in the debrief, the arrows can point at a frozen image to have things named" {
  tab = open_tab("/")
  guess(tab, "Twins")
  press_each(tab, "f down down")
  expect tab.is_visible("FROZEN") and tab.texts(css(".screen .name")) == ["the bladder"]
}

test "on any frozen image, the arrows find out all that a pointer would" {
  set_time_limit(2m)
  (tags, is_called) = (each(0, 6), each(false, true))
  tab = open_tab("/")
  for tag in 0..tags { tag_below(tab, F64(20 + 10 * tag)) }
  if is_called { guess(tab, "Twins") }
  if tags == 0 { tab.click("Freeze") }

  tab.point_at(css(".screen svg"), 326.0, 216.0)
  by_pointer = tab.screen()
  tab.point_at(css(".screen svg"), 314.0, 96.0)
  expect tab.screen() != by_pointer
  for _ in 0..21 { tab.press("down") }
  press_each(tab, "up right right right left")
  expect tab.screen() == by_pointer
  crosshair = numbers_in(tab, css(".crosshair"), "transform")
  expect crosshair[0].is_near(326.0, 0.1) and crosshair[1].is_near(216.0, 0.1)
}

test "Space freezes the image, and then tags it at the crosshair" {
  tab = open_tab("/")
  tab.press_in("The ultrasound image", "space")
  expect tab.is_visible("FROZEN") and tab.count(css(".still")) == 0
  press_each(tab, "down left space")
  expect tab.count(css(".still")) == 1
  pin = numbers_in(tab, css(".screen .pin"), "transform")
  expect pin[0].is_near(314.0, 1.0) and pin[1].is_near(216.0, 1.0)
}

// A real <button> gets its keys from the browser. Anything else has to handle them itself.
test "on whatever is announced as a button, Space does what Enter does, and doesn't scroll" {
  set_time_limit(3m)
  (is_frozen, repeats) = (each(false, true), each(0, 3))
  (entered, spaced) = (open_tab("/", browser: "entered"), open_tab("/", browser: "spaced"))
  for tab in [entered, spaced] {
    tab.resize(1200, 400)
    if is_frozen { tab.click("Freeze") }

    // This step fails if there's ever more than one, so a new one can't go untried.
    tab.focus(css("[role=button]"))
  }

  before = spaced.bounding_box(css(".shed")).y
  entered.press("enter")
  spaced.key_down("space")
  for _ in 0..repeats { spaced.key_repeat("space") }
  spaced.key_up("space")
  wait(500ms)
  expect spaced.bounding_box(css(".shed")).y == before
  expect spaced.screen() == entered.screen()
  expect spaced.is_visible("FROZEN")
    and spaced.count(css(".still")) == if is_frozen { 1 } else { 0 }
}
