// Morag's question before a call, and what an empty call earns.
import test_tabs { css, open_tab, wait }
import ../pictures/camera { Camera }
import ../rules/flock { first_flock }
import ../rules/space { point }
import ../student {
  cells_swept_at_call, findings, guess, marks_shown, numbers_in, open_flock, open_kirsty, pass_on,
  patient, percent_swept, point_at_belly, press_mouse, probe_place, scores, slide_to,
  sweep_the_region, tag_below, tag_lamb_a,
}

with test_tabs

test "the vet's question is the same whatever is in the ewe, and whatever the tag is on" {
  set_time_limit(2m)

  // Kirsty is empty, Bella has a single under this tag, and Effie has triplets.
  tab = open_flock(:clipped, first_flock, called: each(1, 2, 3))
  slide_to(tab, -52.0, 127.0)
  tag_below(tab, 67.0)
  for (call, more) in [
    ("Empty", " You have 1 tag, and that call means 0 lambs."),
    ("Single", ""),
    ("Twins", " You have 1 tag, and that call means 2 lambs."),
    ("Triplets", " You have 1 tag, and that call means 3 lambs."),
  ] {
    tab.click(call)
    expect tab.is_visible("You've swept 35% of the region. Full marks need all of it.{more}")
    tab.click("Keep scanning")
  }
}

test "a hasty empty call is questioned, and can be taken back" {
  tab = open_tab("/")
  tab.click("Empty")
  expect tab.is_visible("You've swept 4% of the region. Full marks need all of it.")
  tab.click("Keep scanning")
  expect tab.is_visible("Make your call")
  tab.click("Empty")
  tab.click("Call it")
  expect tab.is_visible("She has twins") and tab.is_visible("You called empty")
  expect marks_shown(tab) == ["0 / 50", "0 / 50", "−20", "0 / 100"]
}

test "the next ewe starts afresh, and a full sweep earns her empty call full marks" {
  set_time_limit(2m)
  tab = open_tab("/")
  expect patient(tab) == "Peigi" and tab.is_visible("6 ewes to scan before the vet's ferry comes.")
  tag_lamb_a(tab)
  pass_on(tab, call: "Single")
  expect patient(tab) == "Kirsty" and percent_swept(tab) == "4%" and tab.is_visible("LIVE")
  expect probe_place(tab) == "translate(0 0) rotate(0)" and tab.count(css(".pin")) == 0

  sweep_the_region(tab)
  tab.click("Empty")
  expect tab.is_visible("She is empty") and tab.is_visible("The sweep")
  expect scores(tab) == "5 100 – – – –"
}

test "an empty call that's right but early falls short" {
  tab = open_kirsty()
  tab.type("Depth", "160")
  slide_to(tab, 0.0, 100.0)
  guess(tab, "Empty")

  // The sweep is 46% done, and earns a quarter of that.
  expect marks_shown(tab) == ["50 / 50", "11 / 50", "61 / 100"]
}

test "an empty call at 99% is questioned and falls short, and the drawings show what's left" {
  set_time_limit(2m)
  tab = open_kirsty()
  tab.type("Depth", "160")

  // From 20 mm left of the midline, the fan misses the top left cell of each row but the first.
  for (x, y) in [(-45.0, 0.0), (-20.0, 0.0), (-20.0, 205.0), (45.0, 205.0), (45.0, 0.0)] {
    slide_to(tab, x, y)
  }

  expect tab.count(css(".belly .part-swept")) == 13 and tab.count(css(".side .part-swept")) == 13
  tab.click("Empty")
  expect tab.has_text(css("dialog"), "You've swept 99% of the region.")
  tab.click("Call it")
  expect marks_shown(tab) == ["50 / 50", "24 / 50", "74 / 100"]

  dots = numbers_in(tab, css(".missed"), "d")
  expect dots.size == 2 * 13
  for i, dot in dots.chunks(2).list() {
    middle = Camera {}.lens().project(point(-82.5, 22.5 + 15.0 * F64(i), 37.5))
    expect dot[0].is_near(middle.x, 0.1) and dot[1].is_near(middle.y, 0.1)
  }
}

test "an empty call in the middle of the last pass is marked on the sweep that the vet quoted" {
  set_time_limit(2m)
  tab = open_kirsty()
  tab.type("Depth", "160")
  for (x, y) in [(-45.0, 0.0), (-45.0, 205.0), (45.0, 205.0)] { slide_to(tab, x, y) }
  point_at_belly(tab, 45.0, 0.0)
  press_mouse(tab)
  tab.click("Empty")
  wait(2s)
  expect tab.has_text(css("dialog"), "You've swept 84% of the region.")
  tab.click("Call it")
  expect marks_shown(tab) == ["50 / 50", "21 / 50", "71 / 100"]
}

test "a tag on the rumen is a stray, and costs an empty call 10" {
  set_time_limit(2m)
  tab = open_kirsty()
  tab.type("Depth", "200")
  wait(200ms)
  slide_to(tab, 95.0, 210.0)
  tag_below(tab, 170.0)
  expect percent_swept(tab) == "72%" and cells_swept_at_call(tab) == 981
  expect findings(tab) == ["Tag 1 was on gas in the rumen."]
  expect marks_shown(tab) == ["50 / 50", "18 / 50", "−10", "58 / 100"]
}
