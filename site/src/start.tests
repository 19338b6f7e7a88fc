// "Start here" on the page.
import test_tabs { BrowserTab, css, open_blank_tab, open_tab, wait }
import ./rules/flock { first_flock }
import ./rules/probe { Probe }
import ./student {
  cells_swept_at_call, empty_hill_flock, ewe_of, go_to, guess, marks_shown, numbers_in, open_flock,
  open_kirsty, pass_on, patient, percent_swept, point_at_belly, press_mouse, probe_place, says,
  shows_slice, slide_to, start_at, tag_below,
}

with test_tabs

const left_corner = Probe { x: -45, depth: 160 }
const message = "Each ewe will start here."

// The sliders and both maps have the probe here, and it stays here, on a live image with no tags.
fn expect_to_begin_at(tab: BrowserTab, probe: Probe) {
  for _ in 0..2 {
    expect ["Depth", "Tilt", "Turn"].map(slider => tab.value(slider))
      == [probe.depth, probe.tilt, probe.turn].map(setting => "{setting}")
    expect probe_place(tab) == "translate({probe.x} {probe.y}) rotate({probe.turn})"
    expect numbers_in(tab, css(".side .handle"), "transform")[0] == F64(probe.y)
    expect tab.is_visible("LIVE") and tab.count(css(".still")) == 0
    wait(200ms)
  }
}

test "each later ewe begins at his start, and can be swept from there" {
  set_time_limit(3m)
  tab = open_tab("/")
  start_at(tab, left_corner)
  expect tab.is_visible(message)
  slide_to(tab, 30.0, 150.0)
  expect not tab.is_visible(message)
  pass_on(tab)
  expect_to_begin_at(tab, left_corner)
  expect patient(tab) == "Kirsty" and percent_swept(tab) == "5%"
  expect says(tab, "Slide up one side") and not says(tab, "depth")
  expect shows_slice(tab, ".screen", ewe_of(:clipped, first_flock, 1).anatomy, left_corner)

  for (x, y) in [(-45.0, 205.0), (45.0, 205.0), (45.0, 0.0)] { slide_to(tab, x, y) }
  tab.click("Empty")
  expect marks_shown(tab).last() == "100 / 100"
  tab.click("Next ewe")
  expect_to_begin_at(tab, left_corner)
  expect patient(tab) == "Bella" and cells_swept_at_call(tab) == 77
}

test "until he presses it, a ewe begins in the middle at 12 cm" {
  set_time_limit(2m)
  tab = open_tab("/")
  go_to(tab, left_corner)
  slide_to(tab, 30.0, 150.0)
  pass_on(tab)
  expect_to_begin_at(tab, Probe {})
  expect percent_swept(tab) == "4%" and says(tab, "depth") and cells_swept_at_call(tab) == 62
}

test "a lesson that was saved before there were starts begins as it did, and keeps its marks" {
  set_time_limit(2m)
  lesson = `{"flock":7,"kind":"clipped","outcomes":[{"call":"twins","score":90}],"best":480,"hill_best":350}`
  tab = open_blank_tab()
  tab.store(:local, "lesson", lesson)
  tab.visit("/")
  expect_to_begin_at(tab, Probe {})
  expect patient(tab) == "Kirsty" and tab.texts(css("header li b"))[0] == "90"
  tab.click("Start here")
  expect tab.stored(:local, "lesson") == lesson and cells_swept_at_call(tab) == 62
}

test "a frozen image is kept with its tilt and turn, and stays frozen with its tag" {
  set_time_limit(2m)
  (tab, start) = (open_tab("/"), Probe { x: 30, y: 60, tilt: 20, turn: 15, depth: 180 })
  go_to(tab, start)
  tag_below(tab, 60.0)
  tab.click("Start here")
  expect tab.is_visible("FROZEN") and tab.count(css(".screen .pin")) == 1
  pass_on(tab)
  expect_to_begin_at(tab, start)
  expect percent_swept(tab) == "10%" and cells_swept_at_call(tab) == 137
  expect marks_shown(tab) == ["50 / 50", "2 / 50", "52 / 100"]
}

test "a press in the debrief replaces his start, and leaves her marks" {
  set_time_limit(2m)
  (tab, later) = (open_tab("/"), Probe { x: -52, y: 127, depth: 160 })
  start_at(tab, left_corner)
  guess(tab, "Twins")
  start_at(tab, later)
  expect marks_shown(tab).last() == "30 / 100" and tab.texts(css("header li b"))[0] == "30"
  tab.click("Next ewe")
  expect_to_begin_at(tab, later)
  expect percent_swept(tab) == "5%" and cells_swept_at_call(tab) == 75
}

test "his start outlasts reloads and lessons, and an untouched ewe isn't asked about" {
  set_time_limit(3m)
  tab = open_kirsty()
  start_at(tab, left_corner)
  slide_to(tab, -45.0, 205.0)
  for _ in 0..2 {
    tab.reload()
    expect_to_begin_at(tab, left_corner)
    expect patient(tab) == "Kirsty" and tab.browser_messages() == ["Leave site?"]
  }

  expect cells_swept_at_call(tab) == 77
  tab.click("Next ewe")
  pass_on(tab, ewes: 4)
  tab.click("Scan a clipped flock")
  expect_to_begin_at(tab, left_corner)
}

test "a hill ewe who begins over her gas has only what it leaves swept" {
  set_time_limit(2m)
  (tab, start) = (open_flock(:hill, empty_hill_flock), Probe { x: -45, y: 45, depth: 200 })
  start_at(tab, start)
  tab.reload()
  expect_to_begin_at(tab, start)
  expect percent_swept(tab) == "2%" and says(tab, "Look under it from one side")
  expect cells_swept_at_call(tab) == 30
}

test "a flock that doesn't allow his start stops at its limit, and the start is still there after" {
  set_time_limit(3m)
  (kind, other, start, stopped) = each(
    ("clipped", "hill", Probe { x: 30, y: 180 }, Probe { x: 30, y: 90 }),
    ("hill", "clipped", Probe { y: 60, tilt: 60 }, Probe { y: 60, tilt: 30 }),
  )

  tab = open_blank_tab()
  tab.store(:local, "lesson", "\{\"kind\":\"{kind}\"}")
  tab.visit("/")
  start_at(tab, start)
  for (flock, expected) in [(other, stopped), (kind, start)] {
    pass_on(tab, ewes: 6)
    tab.click("Scan a {flock} flock")
    expect_to_begin_at(tab, expected)
    tab.reload()
    expect_to_begin_at(tab, expected)
  }

  expect tab.browser_messages().is_empty()
}

test "after a reload, a hill ewe who stopped short of his start moves on from where she is" {
  set_time_limit(2m)
  tab = open_tab("/")
  start_at(tab, Probe { x: 30, y: 180 })
  pass_on(tab, ewes: 6)
  tab.click("Scan a hill flock")
  tab.reload()
  expect_to_begin_at(tab, Probe { x: 30, y: 90 })
  tab.press("down")
  wait(100ms)
  expect probe_place(tab) == "translate(30 87) rotate(0)"
}

test "a press in the middle of a glide keeps that moment's image, and the probe carries on" {
  set_time_limit(2m)
  tab = open_tab("/")
  point_at_belly(tab, 0.0, 200.0)
  press_mouse(tab)
  wait(300ms)
  tab.focus("Start here")
  at_press = probe_place(tab)
  tab.press("enter")
  wait(1s)
  expect probe_place(tab) == "translate(0 200) rotate(0)" and probe_place(tab) != at_press
  pass_on(tab)
  expect probe_place(tab) == at_press and at_press != "translate(0 0) rotate(0)"
}

test "two tabs share the latest start, and it moves no ewe who's already in the cradle" {
  set_time_limit(2m)
  (first, second) = (open_tab("/"), open_tab("/"))
  start_at(second, Probe { x: 30 })
  start_at(first, left_corner)
  expect_to_begin_at(second, Probe { x: 30 })
  pass_on(second)
  for tab in [first, second] {
    expect patient(tab) == "Kirsty"
    expect_to_begin_at(tab, left_corner)
  }
}

test "a damaged start costs no marks, and a damaged lesson doesn't lose his start" {
  set_time_limit(2m)
  (key, damaged, name, start) = each(
    ("start", `{"depth":900}`, "Kirsty", Probe {}),
    ("lesson", `{"outcomes":7}`, "Peigi", left_corner),
  )

  tab = open_tab("/")
  start_at(tab, left_corner)
  pass_on(tab)
  tab.store(:local, key, damaged)
  tab.reload()
  expect patient(tab) == name
  expect_to_begin_at(tab, start)
}

test "a start that can't be saved is still used for the next ewe" {
  set_time_limit(2m)
  tab = open_tab("/")
  tab.set_storage_full(true)
  start_at(tab, left_corner)
  pass_on(tab)
  expect_to_begin_at(tab, left_corner)
}

type Deed =
  | freeze_and_tag
  | call
  | press_again
  | push_at_the_edge
  | slide_and_return
  | deepen
  | tilt
  | turn
  | show_tag
  | next_ewe
  | other_tab_presses

test "the message stays until the probe moves, the next ewe comes in, or it's no longer true" {
  set_time_limit(3m)
  deed = each(Deed.all)
  tab = open_tab("/")
  tag_below(tab, 60.0)
  slide_to(tab, -12.0, 0.0)
  expect not tab.is_visible(message)
  tab.click("Start here")
  expect tab.texts(css(".start [role=status]")) == [message]
  match deed {
    :freeze_and_tag => tag_below(tab, 60.0)
    :call => guess(tab, "Twins")
    :press_again => tab.click("Start here")
    :push_at_the_edge => tab.press("down")
    :slide_and_return => for x in [-13.0, -12.0] { slide_to(tab, x, 0.0) }
    :deepen => tab.press("e")
    :tilt => tab.press("w")
    :turn => tab.press("a")
    :show_tag => tab.click("Show tag 1")
    :next_ewe => pass_on(tab)
    :other_tab_presses => start_at(open_tab("/"), left_corner)
  }

  wait(1s)
  expect tab.is_visible(message)
    == (deed is :freeze_and_tag | :call | :press_again | :push_at_the_edge)
}

test "a press adds the message to the page, and changes nothing else" {
  set_time_limit(2m)
  (is_frozen, is_called) = (each(false, true), each(false, true))
  tab = open_tab("/")
  tag_below(tab, 60.0)
  slide_to(tab, -8.0, 68.0)
  if is_called { guess(tab, "Single") }
  if is_frozen { tab.click("Freeze") }
  tab.hover("Start here")
  (before, place) = (tab.screen(), probe_place(tab))
  tab.click("Start here")
  wait(1s)
  expect tab.is_visible(message) and probe_place(tab) == place
  expect tab.screen().replace("\n{message}", "") == before
}

test "the button comes after Freeze for the keyboard, and Enter or Space presses it" {
  tab = open_tab("/")
  tab.press_in("Freeze", "tab")
  expect tab.is_focused("Start here")
  tab.press(each("enter", "space"))
  expect tab.is_visible(message) and tab.is_visible("LIVE")
}

test "a ewe can begin at the ends of every control, and be called with nothing swept" {
  set_time_limit(2m)
  (tab, start) = if each(false, true) {
    (open_flock(:hill, empty_hill_flock), Probe { x: -105, tilt: -70, depth: 240 })
  } else {
    (open_tab("/"), Probe { x: 105, y: 210, tilt: -30, turn: 90, depth: 80 })
  }

  start_at(tab, start)
  tab.reload()
  expect_to_begin_at(tab, start)
  expect percent_swept(tab) == "0%" and cells_swept_at_call(tab) == 0
  expect tab.count(css(".model .fan")) == 1 and marks_shown(tab).last() is not none
}
