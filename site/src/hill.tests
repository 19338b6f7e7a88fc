// A hill flock on the page.
import sim { always }
import test_tabs { BrowserTab, css, open_tab, wait }
import ./pictures/camera { Camera }
import ./rules/ewe
import ./rules/flock { members }
import ./rules/gas { Pocket }
import ./rules/look { view_of }
import ./rules/probe { Probe }
import ./rules/space { point }
import ./student {
  empty_hill_flock, ewe_of, findings, guess, image_color, marks_shown, number_in, numbers_in,
  open_flock, percent_swept, point_at_belly, probe_place, readings, shows_slice, slide_to,
  sweep_under_the_wool, tag_below, tilt_to, twin_hill_flock,
}

with test_tabs

fn is_on_bare_skin(tab: BrowserTab) -> Bool {
  numbers_in(tab, css(".belly .handle"), "transform")[1] <= 90.0
}

test "the empty hill ewe that these tests use has her gas where they say" {
  plan = members(empty_hill_flock, :hill)[0].plan
  expect plan.lamb_count == 0 and plan.pockets == [Pocket { x: -45, y: 45, width: 40 }]
}

test "a drag and the keys stop at the wool, and at the end of each kind's tilt" {
  set_time_limit(3m)
  (is_hill, is_called) = (each(true, false), each(false, true))
  tab = if is_hill { open_flock(:hill, empty_hill_flock) } else { open_tab("/") }
  if is_called { guess(tab, "Twins") }
  slide_to(tab, 30.0, 180.0)
  expect probe_place(tab) == "translate(30 {if is_hill { 90 } else { 180 }}) rotate(0)"

  // What was asked for beyond the wool isn't remembered, so the down arrow moves it at once.
  for (key, hill, clipped) in [("up", 90, 183), ("down", 87, 180)] {
    tab.press(key)
    wait(100ms)
    expect probe_place(tab) == "translate(30 {if is_hill { hill } else { clipped }}) rotate(0)"
  }

  most = if is_hill { 70 } else { 30 }
  for (key, tilt) in [("w", most), ("s", -most)] {
    tab.key_down(key)
    for _ in 0..75 { tab.key_repeat(key) }
    tab.key_up(key)
    wait(1500ms)
    expect readings(tab)[1] == "{tilt}°" and tab.value("Tilt") == "{tilt}"
    expect numbers_in(tab, css(".side .handle"), "transform")[2].is_near(F64(-tilt), 0.01)
  }
}

test "a drag over the wool still follows across" {
  tab = open_flock(:hill, empty_hill_flock)
  point_at_belly(tab, 30.0, 180.0)
  tab.pointer_down()
  wait(500ms)
  point_at_belly(tab, -60.0, 150.0)
  wait(500ms)
  expect probe_place(tab) == "translate(-60 90) rotate(0)"
}

test "the maps and the model show the wool, and a fan that's tilted right under it" {
  set_time_limit(2m)
  tab = open_flock(:hill, empty_hill_flock)
  expect number_in(tab, ".belly .skin", "y") == -90.0
    and number_in(tab, ".belly .skin", "height") == 90.0
  expect numbers_in(tab, css(".side .wool"), "d")[0] == 90.0
  guess(tab, "Empty")
  tab.type("Depth", "200")
  slide_to(tab, 0.0, 90.0)
  tilt_to(tab, 70)

  // The middle of the fan's far edge is 200 mm away, at 70 degrees toward the head.
  lens = Camera {}.lens()
  tip = lens.trace([point(0.0, 277.94, 68.4)])
  for (drawing, place) in [(".belly", "0.0,277.9"), (".side", "277.9,68.4"), (".model", tip)] {
    expect (tab.attribute(css("{drawing} .fan"), "points") else "").contains(" {place} ")
  }

  edge = lens.trace([point(105.0, 90.0, 0.0)])
  for part in ["skin", "wool"] {
    expect (tab.attribute(css(".model .{part}"), "points") else "").contains(edge)
  }
}

test "without tilting, less than half of a hill ewe is swept" {
  set_time_limit(2m)
  tab = open_flock(:hill, empty_hill_flock)
  tab.type("Depth", "200")
  wait(200ms)
  for (x, y) in [(-45.0, 0.0), (-45.0, 90.0), (45.0, 90.0), (45.0, 0.0)] { slide_to(tab, x, y) }
  expect percent_swept(tab) == "48%"
  guess(tab, "Empty")
  expect numbers_in(tab, css(".missed"), "d").size == 2 * (1344 - 657)
}

test "what's behind the gas is left unswept, and is questioned" {
  set_time_limit(3m)
  tab = open_flock(:hill, empty_hill_flock)
  for _ in 0..2 { sweep_under_the_wool(tab) }
  tab.click("Empty")
  expect tab.has_text(css("dialog"), "You've swept 98% of the region.")
  tab.click("Call it")
  expect marks_shown(tab) == ["50 / 50", "24 / 50", "74 / 100"]
  expect numbers_in(tab, css(".missed"), "d").size == 2 * 15
}

test "looking under the gas earns full marks, with no question" {
  set_time_limit(3m)
  tab = open_flock(:hill, empty_hill_flock)
  sweep_under_the_wool(tab)
  slide_to(tab, -45.0, 0.0)
  tilt_to(tab, 60)
  expect percent_swept(tab) == "100%"
  tab.click("Empty")
  expect tab.count(css("dialog")) == 0 and marks_shown(tab) == ["50 / 50", "50 / 50", "100 / 100"]
}

test "a tag on gas is a stray, one in its shadow finds the lamb, and Look goes round both gas and wool" {
  set_time_limit(3m)
  tab = open_flock(:hill, twin_hill_flock)
  ewe = ewe_of(:hill, twin_hill_flock, 0)
  center = ewe.fetuses[0].center
  tab.type("Depth", "200")
  slide_to(tab, center.x - 0.5, center.y - 0.5)
  for range in [25.0, center.z] { tag_below(tab, range) }
  expect image_color(tab, ".screen", 320.5, 12.0 + 396.0 * center.z / 200.0).g < 20
  guess(tab, "Twins")
  expect findings(tab)
    == ["Tag 2 found it.", "You didn't tag this one.", "Tag 1 was on gas in the gut."]

  for lamb, letter in ["A", "B"] {
    always(
      () => is_on_bare_skin(tab),
      () => {
        tab.click("Look at lamb {letter}")
        wait(1500ms)
      },
    )

    tab.click("Freeze")
    expect shows_slice(
      tab,
      ".screen",
      ewe.anatomy,
      view_of(ewe.fetuses[lamb], ewe),
      is_colored: true,
    )
  }
}

test "a pocket's shadow is dark to the image's last row, live or frozen, under its bright edge" {
  set_time_limit(2m)
  tab = open_flock(:hill, empty_hill_flock)
  tab.type("Depth", "200")
  slide_to(tab, -45.0, 45.0)
  if each(false, true) { tab.click("Freeze") }
  greens = List.filled_by(408, row => image_color(tab, ".screen", 320.5, F64(row) + 0.5).g)
  expect greens[50..60] == [130, 164, 227, 255, 255, 255, 255, 155, 25, 7]

  // Row 130 is 6 cm down.
  expect greens[130..].filter(green => green > 10) == []
}

test "the pockets are drawn on the belly and in the model, but only after the call" {
  tab = open_flock(:hill, twin_hill_flock, called: 4)
  expect tab.count(css(".gas, .key-gas")) == 0
  guess(tab, "Twins")
  expect tab.count(css(".belly .gas")) == 3 and tab.count(css(".model .gas")) == 3
  for i, pocket in members(twin_hill_flock, :hill)[4].plan.pockets {
    (x, y, radius) = (F64(pocket.x), F64(pocket.y), F64(pocket.width) / 2.0)
    (on_belly, in_model) = (".belly .gas:nth-of-type({i + 1})", ".model .gas:nth-of-type({i + 1})")
    expect ["cx", "cy", "r"].map(name => number_in(tab, on_belly, name)) == [x, y, radius]
    (drawn, middle) =
      (numbers_in(tab, css(in_model), "transform"), Camera {}.lens().project(point(x, y, 25.0)))
    expect drawn[0].is_near(middle.x, 0.1) and drawn[1].is_near(middle.y, 0.1)
    expect number_in(tab, in_model, "rx").is_near(radius, 0.1)
  }
}

test "What you'll see has a picture of gas just for a hill flock" {
  expect open_flock(:hill, empty_hill_flock).is_visible("Gas in the gut")
  expect not open_tab("/", browser: "clipped").is_visible("Gas in the gut")
}

test "no hill ewe is colored in, even in a flock with the first one's seed" {
  tab = open_flock(:hill, 7)
  tab.point_at(css(".screen svg"), 320.0, 243.0)
  expect tab.count(css(".screen .name, .nudge")) == 0
  expect shows_slice(tab, ".screen", ewe_of(:hill, 7, 0).anatomy, Probe {})
}

test "random use never breaks a hill flock's page" {
  set_time_limit(2m)
  open_flock(:hill, twin_hill_flock, called: 4).run_random_steps(60)
}
