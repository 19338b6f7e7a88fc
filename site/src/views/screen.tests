import sim { always }
import test_tabs { BrowserTab, css, open_tab, wait }
import ../rules/anatomy { Anatomy }
import ../rules/ewe { Ewe }
import ../rules/flock { demonstration_plan, first_flock }
import ../rules/probe { Probe }
import ../rules/sweep { Sweep }
import ../student {
  click_image, ewe_of, findings, guess, image_color, open_kirsty, pass_on, patient, percent_swept,
  point_at_belly, press_mouse, probe_place, shows_slice, slide_to, tag_below,
}

with test_tabs

// The tilt that the side map shows, for a probe that isn't turned as well.
fn drawn_tilt(tab: BrowserTab) -> Int {
  transform = tab.attribute(css(".side .handle"), "transform") else ""
  lean = transform.cut_last('(').1?.strip_suffix(")")?.to_float() else panic("there's no lean")
  -lean.round().to_int_clamped(-90, 90)
}

// Whether the page is at one of the frames of a move from the start to `goal`, with that frame's
// slice on the screen, and with just the slices so far counted as swept.
fn is_on_the_way(tab: BrowserTab, anatomy: Anatomy, goal: Probe) -> Bool {
  (place, tilt, depth_marks) = (probe_place(tab), drawn_tilt(tab), tab.count(css(".ruler circle")))
  var probe = Probe {}, sweep = Sweep()
  loop {
    sweep.add(probe, [])
    is_placed = place == "translate({probe.x} {probe.y}) rotate({probe.turn})"
    if is_placed and tilt == probe.tilt and depth_marks == probe.depth / 10 {
      return shows_slice(tab, ".screen", anatomy, probe)
        and percent_swept(tab) == "{sweep.percent()}%"
    }

    if probe == goal { return false }
    probe = probe.step_toward(goal)
  }
}

test "at every frame of a slide, the screen shows the slice that's being swept" {
  set_time_limit(2m)
  tab = open_kirsty()
  anatomy = ewe_of(:clipped, first_flock, 1).anatomy
  always(
    () => is_on_the_way(tab, anatomy, Probe { x: 30, y: 70 }),
    () => {
      point_at_belly(tab, 30.0, 70.0)
      press_mouse(tab)
      wait(300ms)
    },
  )

  expect probe_place(tab) == "translate(30 70) rotate(0)"
}

test "the screen also keeps up as the probe tilts, turns or goes deeper" {
  set_time_limit(2m)
  (slider, setting, goal) = each(
    ("Tilt", "20", Probe { tilt: 20 }),
    ("Turn", "-40", Probe { turn: -40 }),
    ("Depth", "240", Probe { depth: 240 }),
  )
  tab = open_kirsty()
  anatomy = ewe_of(:clipped, first_flock, 1).anatomy
  always(
    () => is_on_the_way(tab, anatomy, goal),
    () => {
      tab.type(slider, setting)
      wait(200ms)
    },
  )

  expect shows_slice(tab, ".screen", anatomy, goal)
}

test "a hidden tab draws nothing, so it sweeps nothing" {
  tab = open_tab("/")
  point_at_belly(tab, 0.0, 200.0)
  press_mouse(tab)
  tab.hide()
  (place, swept) = (probe_place(tab), percent_swept(tab))
  wait(5s)
  expect probe_place(tab) == place and percent_swept(tab) == swept
  tab.show()
  wait(1s)
  expect probe_place(tab) == "translate(0 200) rotate(0)" and percent_swept(tab) != swept
}

test "a tag on a tilted image is judged by the slice that was shown" {
  set_time_limit(2m)
  tab = open_tab("/")
  twins = Ewe(demonstration_plan).anatomy

  // From between the twins, leaning back finds lamb A and leaning forward finds lamb B.
  slide_to(tab, -8.0, 108.0)
  for (tilt, range, name) in [(-30, 78.0, "lamb A's"), (30, 96.0, "lamb B's")] {
    tab.type("Tilt", "{tilt}")
    wait(600ms)
    tag_below(tab, range)
    expect tab.has_text(css(".screen .name"), name)
    expect shows_slice(tab, ".screen", twins, Probe { x: -8, y: 108, tilt }, is_colored: true)
  }

  for i, tilt in [-30, 30] {
    still = ".stills li:nth-child({i + 1})"
    expect shows_slice(tab, still, twins, Probe { x: -8, y: 108, tilt }, is_colored: true)
  }

  guess(tab, "Twins")
  expect findings(tab) == ["Tag 1 found it.", "Tag 2 found it."]
}

test "when a tag is removed, the next one's still takes its place" {
  tab = open_kirsty()
  anatomy = ewe_of(:clipped, first_flock, 1).anatomy
  tag_below(tab, 60.0)
  slide_to(tab, 20.0, 40.0)
  tag_below(tab, 60.0)
  tab.click("Remove tag 1")
  expect shows_slice(tab, ".still", anatomy, Probe { x: 20, y: 40 })
}

test "Show tag brings back that tag's very image, before the call and after it" {
  set_time_limit(2m)
  tab = open_kirsty()
  anatomy = ewe_of(:clipped, first_flock, 1).anatomy
  oblique = Probe { x: 20, y: 40, tilt: -12, turn: 35, depth: 150 }
  tag_below(tab, 60.0)
  for (slider, setting) in [("Tilt", "-12"), ("Turn", "35"), ("Depth", "150")] {
    tab.type(slider, setting)
  }

  slide_to(tab, 20.0, 40.0)
  for _ in 0..2 { click_image(tab, 420.0, 210.0) }
  expect tab.attribute(css(".stills li:nth-child(2) .pin"), "transform")
    == "translate(420 210) scale(4.5)"

  for is_called in [false, true] {
    if is_called { guess(tab, "Twins") }
    swept = percent_swept(tab)
    for (button, probe) in [("Show tag 1", Probe {}), ("Show tag 2", oblique)] {
      tab.click(button)
      expect shows_slice(tab, ".screen", anatomy, probe) and percent_swept(tab) == swept
    }
  }
}

test "nothing is swept while a dialog covers the screen" {
  set_time_limit(2m)
  (opener, motion) = (each("Empty", "Twins", "Keys", "?"), each("slide", "tilt", "drag"))
  tab = open_tab("/")
  if motion == "tilt" {
    tab.type("Tilt", "30")
  } else {
    point_at_belly(tab, 0.0, 200.0)
    tab.pointer_down()
    if motion == "slide" { tab.pointer_up() }
  }

  // A hand that's still on the mouse leaves only the keyboard to open a dialog.
  if opener == "?" { tab.press("?") } else { tab.press_in(opener, "enter") }
  (place, swept) = (probe_place(tab), percent_swept(tab))
  if motion == "drag" { tab.point_at(css("dialog"), 30.0, 30.0) }
  wait(1s)
  expect tab.count(css("dialog")) == 1
  expect (probe_place(tab), percent_swept(tab)) == (place, swept)

  // The probe works again once the dialog has gone.
  if motion == "drag" { tab.pointer_up() }
  tab.press("escape")
  slide_to(tab, 0.0, 200.0)
  expect probe_place(tab) == "translate(0 200) rotate(0)" and percent_swept(tab) != swept
}

// How much the pixel in the middle of lamb B's heart changes in half a second.
fn flicker(tab: BrowserTab) -> Int {
  var seen = List<Int>()
  for _ in 0..5 {
    seen.push(image_color(tab, ".screen", 326.0, 292.0).b)
    wait(100ms)
  }

  (seen.max() else 0) - (seen.min() else 0)
}

test "a heart flickers in a live image, and is still in a frozen one" {
  tab = open_tab("/")
  slide_to(tab, 4.0, 158.0)
  expect flicker(tab) > 60
  tab.click("Freeze")
  expect flicker(tab) == 0
}

test "the screen gives each ewe's name and day" {
  set_time_limit(2m)
  tab = open_tab("/")
  for (name, day) in [
    ("Peigi", 62), ("Kirsty", 62), ("Bella", 58), ("Effie", 58), ("Oighrig", 55), ("Una", 55),
  ] {
    expect patient(tab) == name and tab.is_visible("day {day}")
    pass_on(tab)
  }
}
