// A double click or tap never costs the student anything unasked.
import test_tabs { BrowserTab, css, open_tab, wait }
import ../pictures/camera { Camera }
import ../rules/probe { Probe }
import ../student {
  click_image, guess, marks_shown, open_kirsty, open_touch_screen, pass_on, percent_swept,
  press_mouse, probe_place, scroll_to, slide_to, start_at, sweep_the_region, tag_below, tap_image,
}

with test_tabs

type Stage = scanning | asked | debriefing

// Opens the page in a browser of its own, with two tags on a frozen image.
fn open_at(stage: Stage, browser: Str) -> BrowserTab {
  tab = open_tab("/", browser: browser)
  for range in [40.0, 60.0] { tag_below(tab, range) }
  match stage {
    :scanning => {}
    :asked => tab.click("Single")
    :debriefing => guess(tab, "Single")
  }

  tab
}

// The name of each button that can be pressed, which `screen` puts in square brackets.
fn buttons(tab: BrowserTab) -> List<Text> {
  if tab.count(css("dialog")) > 0 { return tab.texts(css("dialog button")) }
  tab.screen().split('[').list()[1..].map(piece => Text(piece.cut(']').0.cut(':').0))
}

// The probe, the image, the sweep, the tags, the marks, and how far the lesson has got.
fn work(tab: BrowserTab) -> List<Text> {
  tab.texts(css(".sliders b, .mode, .coverage b, .belly .pin, header li, .patient, h2"))
    + [probe_place(tab)]
}

test "a double click on any button leaves the student's work as one click does" {
  set_time_limit(5m)
  stage = each(Stage.all)
  names = buttons(open_at(stage, "list"))
  expect names.size >= 2
  for name in names {
    (once, twice) = (open_at(stage, "once {name}"), open_at(stage, "twice {name}"))
    wait(600ms)
    once.click(name)
    twice.double_click(name)
    wait(1s)
    expect (name, work(twice)) == (name, work(once))
    once.close()
    twice.close()
  }
}

test "a double click on a call that the vet doesn't question stops at its debrief" {
  set_time_limit(2m)
  tab = open_at(:scanning, "swept")
  sweep_the_region(tab)
  tab.double_click("Twins")
  expect tab.is_visible("She has twins") and tab.count(css(".belly .pin")) == 2
}

test "a double click on Remove takes off just that tag" {
  tab = open_tab("/")
  for range in [40.0, 60.0, 80.0] { tag_below(tab, range) }
  tab.double_click("Remove tag 1")
  expect tab.texts(css(".stills li span")) == ["Tag 1", "Tag 2"]
  expect tab.attribute(css(".side .pin", text: "1"), "transform") == "translate(0 60) scale(1.15)"
}

// A finger seldom comes down twice on the same place. `drift` is in pixels, which on the image are
// its own.
type Double = click | tap(drift: F64)

test "a double click or tap on the image does what one does, and a later one tags" {
  set_time_limit(3m)
  (double, is_frozen) = (each(Double.click, :tap(0.0), :tap(20.0)), each(false, true))
  tab = open_touch_screen(1280, 800)
  if is_frozen { tab.click("Freeze") }
  match double {
    :click => tab.double_click("The ultrasound image")
    :tap(drift) => {
      tap_image(tab, 320.0, 210.0)
      wait(150ms)
      tap_image(tab, 320.0, 210.0 + drift)
    }
  }

  tags = if is_frozen { 1 } else { 0 }
  expect tab.is_visible("FROZEN") and tab.count(css(".still")) == tags
  wait(600ms)
  if double == :click { click_image(tab, 320.0, 220.0) } else { tap_image(tab, 320.0, 220.0) }
  expect tab.count(css(".still")) == tags + 1
}

test "a double click on the live image only freezes it, and costs an empty call nothing" {
  set_time_limit(2m)
  tab = open_kirsty()
  sweep_the_region(tab)
  tab.double_click("The ultrasound image")
  expect tab.is_visible("FROZEN") and tab.count(css(".still")) == 0
  tab.click("Empty")
  expect tab.count(css("dialog")) == 0
  expect marks_shown(tab) == ["50 / 50", "50 / 50", "100 / 100"]
}

// Scrolls just far enough for a button to be in the window.
fn scroll_down_to(tab: BrowserTab, button: Str, height: F64) {
  box = tab.bounding_box(button)
  scroll_to(tab, max(0.0, box.y + box.height - tab.bounding_box(css(".shed")).y - height))
}

// Presses a button twice, this far from its top left corner, whatever is there the second time. The
// second half may be held, and dragged to the right.
fn press_twice(tab: BrowserTab, button: Str, x: F64, y: F64, double: Double, drag: F64 = 0.0) {
  (box, page) = (tab.bounding_box(button), css("html"))
  (across, down) = (box.x + x, box.y + y)
  match double {
    :click if drag == 0.0 => {
      tab.point_at(button, x, y)
      tab.double_click(button)
    }
    :click => {
      tab.point_at(button, x, y)
      press_mouse(tab)
      tab.pointer_down()
      tab.point_at(page, across + drag, down - tab.bounding_box(page).y)
      tab.pointer_up()
    }
    :tap(drift) => {
      tab.finger_down(button, x, y)
      tab.finger_up()
      wait(150ms)
      top = tab.bounding_box(page).y
      tab.finger_down(page, across + drift, down - top)
      if drag > 0.0 { tab.finger_move(page, across + drift + drag, down - top) }
      tab.finger_up()
    }
  }

  wait(1s)
}

test "a double click or tap on a new flock leaves her at his start, and a later press moves her probe" {
  set_time_limit(3m)
  (tab, button) = (open_touch_screen(390, 750), "Scan a hill flock")
  start_at(tab, Probe { x: -45, depth: 160 })
  pass_on(tab, ewes: 6)
  scroll_down_to(tab, button, 750.0)
  box = tab.bounding_box(button)
  press_twice(tab, button, box.width / 2.0, box.height / 2.0, each(Double.click, :tap(0.0)))
  expect probe_place(tab) == "translate(-45 0) rotate(0)" and percent_swept(tab) == "5%"
  if each(false, true) {
    tab.reload()
    expect tab.browser_messages().is_empty() and percent_swept(tab) == "5%"
  } else {
    slide_to(tab, 30.0, 60.0)
    expect probe_place(tab) == "translate(30 60) rotate(0)"
  }
}

test "a double click on a new flock doesn't set the slider that comes up under it" {
  set_time_limit(2m)
  (tab, button) = (open_tab("/"), "Scan a hill flock")
  tab.resize(1280, 800)
  pass_on(tab, ewes: 6)
  press_twice(tab, button, 160.0, 26.0, :click)
  expect tab.value("Tilt") == "0" and not tab.is_focused("Tilt")

  // The slider really is under the pointer, since a later press there sets it.
  press_mouse(tab)
  expect tab.value("Tilt") != "0" and tab.is_focused("Tilt")
}

test "a double click or tap on Keep scanning keeps his frozen image" {
  set_time_limit(2m)
  tab = open_touch_screen(390, 750)
  tab.click("Freeze")
  scroll_down_to(tab, "Empty", 750.0)
  tab.click("Empty")
  wait(1s)
  press_twice(tab, "Keep scanning", 20.0, 16.0, each(Double.click, :tap(0.0)))
  expect tab.is_visible("FROZEN") and tab.count(css("dialog")) == 0
  expect probe_place(tab) == "translate(0 0) rotate(0)" and percent_swept(tab) == "4%"
}

// Asks about a call, with the page scrolled so that this part is behind "Keep scanning". Returns a
// point of that button that's over the part, and clear of a slider's thumb.
fn ask_over(tab: BrowserTab, part: Str) -> (F64, F64) {
  tab.press_in("Empty", "enter")
  wait(1s)
  button = tab.bounding_box("Keep scanning")
  tab.press("escape")
  box = tab.bounding_box(part)
  middle = box.y + box.height / 2.0 - tab.bounding_box(css(".shed")).y
  scroll_to(tab, middle - button.y - button.height / 2.0)
  tab.press("enter")
  wait(1s)
  (max(box.x - button.x, 0.0) + 4.0, button.height / 2.0)
}

test "the second half does nothing to whatever comes up under it, though a later press does" {
  set_time_limit(5m)
  part = each("The ewe's belly", "Tilt", "Turn", "The ultrasound image", "Show tag 2")
  tab = open_touch_screen(390, 750)
  for range in [40.0, 60.0] { tag_below(tab, range) }
  tab.press_in("Depth", "right")
  wait(1s)
  tab.click("Freeze")
  before = work(tab)

  // A test's held press isn't counted as a second click, as a real mouse's is, and Stet goes by
  // that count on a button. So the drag is long enough to leave one.
  for double in [Double.click, :tap(0.0), :tap(20.0)] {
    for drag in [0.0, 120.0] {
      (x, y) = ask_over(tab, part)
      press_twice(tab, "Keep scanning", x, y, double, drag: drag)
      expect (double, drag, work(tab)) == (double, drag, before) and tab.is_focused("Empty")
    }
  }

  (x, y) = ask_over(tab, part)
  tab.point_at("Keep scanning", x, y)
  press_mouse(tab)
  wait(600ms)
  press_mouse(tab)
  wait(1s)
  expect work(tab) != before
}

test "a double click outside the sheet of keys closes it, and leaves the belly behind it alone" {
  tab = open_tab("/")
  before = work(tab)
  tab.point_at(css(".belly"), 30.0, -60.0)
  tab.press("?")
  wait(1s)
  for _ in 0..2 { press_mouse(tab) }
  wait(1s)
  expect tab.count(css("dialog")) == 0 and work(tab) == before
}

test "a double tap on Freeze or Go live does what one tap does, and Enter still works after it" {
  tab = open_touch_screen(390, 750)
  for (button, mode) in [("Freeze", "FROZEN"), ("Go live", "LIVE")] {
    press_twice(tab, button, 20.0, 20.0, :tap(20.0))
    expect tab.is_visible(mode)
  }

  tab.press_in("Freeze", "enter")
  expect tab.is_visible("FROZEN")
}

// Taps the middle of something, and after a pause taps again, this many pixels away.
fn tap_twice(tab: BrowserTab, target: Str, pause: Duration, right: F64 = 0.0, down: F64 = 0.0) {
  box = tab.bounding_box(target)
  tab.finger_down(target, box.width / 2.0, box.height / 2.0)
  tab.finger_up()
  wait(pause)
  tab.finger_down(target, box.width / 2.0 + right, box.height / 2.0 + down)
  tab.finger_up()
}

test "on the image, a second tap counts once it's 350 ms later or 24 px away" {
  set_time_limit(2m)
  (pause, down, tags) = each(
    (400ms, 0.0, 1),
    (150ms, 35.0, 1),
    (360ms, 0.0, 1),
    (340ms, 0.0, 0),
    (150ms, 25.0, 1),
    (150ms, 23.0, 0),
  )

  tab = open_touch_screen(1366, 800)
  tap_twice(tab, css(".screen"), pause, down: down)
  expect tab.is_visible("FROZEN") and tab.count(css(".still")) == tags
}

test "on Freeze, a second tap only counts once it's half a second later or 40 px away" {
  set_time_limit(2m)
  (pause, right, mode) = each(
    (400ms, 0.0, "FROZEN"),
    (150ms, 35.0, "FROZEN"),
    (550ms, 0.0, "LIVE"),
    (150ms, 42.0, "LIVE"),
  )

  tab = open_touch_screen(1366, 800)
  tap_twice(tab, css(".freeze"), pause, right: right)
  expect tab.is_visible(mode)
}

test "a double click on Turn the model turns it by 60°, as two separate clicks do" {
  (tab, button) = (open_tab("/"), "Turn the model")
  guess(tab, "Twins")
  wait(600ms)
  if each(false, true) {
    tab.double_click(button)
  } else {
    for _ in 0..2 {
      tab.click(button)
      wait(600ms)
    }
  }

  lens = Camera { yaw: Camera {}.yaw + 60.0 }.lens()
  expect tab.attribute(css(".model .fan"), "points") == lens.trace(Probe {}.fan().outline())
}

test "both halves count on a belly or a slider that was already there, even just after a button" {
  tab = open_touch_screen(390, 750)
  tab.tap("Start here")
  for x in [30.0, 50.0] {
    tab.finger_down(css(".belly"), x, -60.0)
    tab.finger_up()
    wait(150ms)
  }

  press_twice(tab, "Tilt", tab.bounding_box("Tilt").width / 2.0, 12.0, :tap(20.0))
  expect probe_place(tab) == "translate(50 60) rotate(0)"
    and (tab.value("Tilt").to_int() else 0) > 10
}
