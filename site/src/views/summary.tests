import test_tabs { BrowserTab, css, open_tab, wait }
import ../pictures/camera { Camera }
import ../rules/flock { members }
import ../rules/marks { right_call }
import ../rules/space { point }
import ../student {
  guess, marks_shown, numbers_in, open_flock, open_kirsty, pass_on, patient, percent_swept,
  point_at_belly, press_mouse, probe_place, saved_outcomes, scores, slide_to, sweep_the_region,
  tag_lamb_a,
}

with test_tabs

test "the next ewe starts afresh, and a full sweep earns her empty call full marks" {
  set_time_limit(2m)
  tab = open_tab("/")
  expect patient(tab) == "Peigi" and tab.is_visible("6 ewes to scan before the vet's ferry comes.")
  tag_lamb_a(tab)
  pass_on(tab, call: "Single")
  expect patient(tab) == "Kirsty" and percent_swept(tab) == "4%" and tab.is_visible("LIVE")
  expect probe_place(tab) == "translate(0 0) rotate(0)" and tab.count(css(".pin")) == 0

  sweep_the_region(tab)
  tab.click("Empty")
  expect tab.is_visible("She is empty") and tab.is_visible("The sweep")
  expect scores(tab) == "5 100 – – – –"
}

test "an empty call that's right but early falls short" {
  tab = open_kirsty()
  tab.type("Depth", "160")
  slide_to(tab, 0.0, 100.0)
  guess(tab, "Empty")

  // The sweep is 46% done, and earns a quarter of that.
  expect marks_shown(tab) == ["50 / 50", "11 / 50", "61 / 100"]
}

test "an empty call at 99% is questioned and falls short, and the drawings show what's left" {
  set_time_limit(2m)
  tab = open_kirsty()
  tab.type("Depth", "160")

  // From 20 mm left of the midline, the fan misses the top left cell of each row but the first.
  for (x, y) in [(-45.0, 0.0), (-20.0, 0.0), (-20.0, 205.0), (45.0, 205.0), (45.0, 0.0)] {
    slide_to(tab, x, y)
  }

  expect tab.count(css(".belly .part-swept")) == 13 and tab.count(css(".side .part-swept")) == 13
  tab.click("Empty")
  expect tab.has_text(css("dialog"), "You've swept 99% of the region.")
  tab.click("Call it")
  expect marks_shown(tab) == ["50 / 50", "24 / 50", "74 / 100"]

  dots = numbers_in(tab, css(".missed"), "d")
  expect dots.size == 2 * 13
  for i, dot in dots.chunks(2).list() {
    middle = Camera {}.lens().project(point(-82.5, 22.5 + 15.0 * F64(i), 37.5))
    expect dot[0].is_near(middle.x, 0.1) and dot[1].is_near(middle.y, 0.1)
  }
}

test "a lesson ends with a list of its calls, and the next remembers its total" {
  set_time_limit(2m)
  tab = open_tab("/")
  for call in ["Twins", "Empty", "Twins", "Empty", "Twins"] { pass_on(tab, call: call) }
  expect tab.is_visible("1 ewe to scan before the vet's ferry comes.")
  guess(tab, "Single")
  tab.click("Finish the lesson")
  expect tab.is_visible("141 out of 600") and tab.is_visible("You called 4 of 6 correctly.")
  expect tab.texts(css("tbody td")).chunks(4).map(row => row.join(" ")) == [
    "Peigi Twins Twins 30", "Kirsty Empty Empty 51", "Bella Single Twins 0",
    "Effie Triplets Empty 0", "Oighrig Twins Twins 30", "Una Single Single 30",
  ]

  tab.click("Scan a clipped flock")
  expect scores(tab) == "– – – – – –"
  pass_on(tab, ewes: 6, call: "Single")
  expect tab.has_text(css(".summary p"), "Your best before this was 141.")
}

test "reloading after the debrief doesn't give a second go at the same ewe" {
  tab = open_tab("/")
  guess(tab, "Twins")
  tab.reload()
  expect patient(tab) == "Kirsty" and scores(tab) == "30 – – – – –"
}

test "two tabs that call the same ewe at once record one call" {
  (first, second) = (open_tab("/"), open_tab("/"))
  first.click("Twins")
  second.click("Triplets")
  first.click("Call it")
  second.click("Call it")
  expect scores(first) == "30 – – – – –" and scores(second) == "30 – – – – –"
  expect first.is_visible("She has twins")
  expect patient(second) == "Kirsty" and second.is_visible("Make your call")
}

test "the lesson goes on when it can't be saved" {
  tab = open_tab("/")
  tab.set_storage_full(true)
  for call in ["Twins", "Empty"] { pass_on(tab, call: call) }
  expect patient(tab) == "Bella" and scores(tab) == "30 51 – – – –"
}

test "a saved lesson that's damaged is started again" {
  tab = open_tab("/")
  tab.store(:local, "lesson", `{"flock":7,"outcomes":[{"call":"twins","score":900}]}`)
  tab.reload()
  expect patient(tab) == "Peigi" and scores(tab) == "– – – – – –"
}

test "saved marks and the best total stay as they were" {
  tab = open_tab("/")
  tab.store(:local, "lesson", `{"flock":7,"outcomes":[{"call":"twins","score":100}],"best":600}`)
  tab.reload()
  expect patient(tab) == "Kirsty" and scores(tab) == "100 – – – – –"
  pass_on(tab, ewes: 5, call: "Single")
  expect scores(tab) == "100 1 30 0 0 30" and tab.is_visible("161 out of 600")
  expect tab.has_text(css(".summary p"), "Your best before this was 600.")
}

test "clearing the saved lesson during a debrief doesn't leave the student stuck in it" {
  tab = open_tab("/")
  guess(tab, "Twins")
  tab.store(:local, "lesson", none)
  tab.click("Next ewe")
  expect patient(tab) == "Peigi" and tab.is_visible("Make your call")
}

test "an empty call in the middle of the last pass is marked on the sweep that the vet quoted" {
  set_time_limit(2m)
  tab = open_kirsty()
  tab.type("Depth", "160")
  for (x, y) in [(-45.0, 0.0), (-45.0, 205.0), (45.0, 205.0)] { slide_to(tab, x, y) }
  point_at_belly(tab, 45.0, 0.0)
  press_mouse(tab)
  tab.click("Empty")
  wait(2s)
  expect tab.has_text(css("dialog"), "You've swept 84% of the region.")
  tab.click("Call it")
  expect marks_shown(tab) == ["50 / 50", "21 / 50", "71 / 100"]
}

test "a double click on the live image only freezes it, and costs an empty call nothing" {
  set_time_limit(2m)
  tab = open_kirsty()
  sweep_the_region(tab)
  tab.double_click("The ultrasound image")
  expect tab.is_visible("FROZEN") and tab.count(css(".still")) == 0
  tab.click("Empty")
  expect tab.count(css("dialog")) == 0
  expect marks_shown(tab) == ["50 / 50", "50 / 50", "100 / 100"]
}

fn kind_shown(tab: BrowserTab) -> Text { tab.texts(css("header .kind")).join("") }

// A lesson with a total of 293, as it was saved before there were kinds.
fn open_old_summary() -> BrowserTab {
  tab = open_tab("/")
  tab.store(
    :local,
    "lesson",
    "\{\"flock\":7,{saved_outcomes([100, 100, 93, 0, 0, 0])},\"best\":480}",
  )
  tab.reload()
  tab
}

// Gives the lesson these marks, and leaves the rest of what the page saved as it is.
fn finish_with(tab: BrowserTab, earned: [Int]) {
  (before, after) = (tab.stored(:local, "lesson") else "").cut_text(`"outcomes":[`)
  rest = (after else panic("no lesson was saved")).cut(']').1 else ""
  tab.store(:local, "lesson", "{before}{saved_outcomes(earned)}{rest}")
  tab.reload()
}

test "an old lesson is clipped, the choice of flock outlasts a reload, and each kind has its best" {
  set_time_limit(2m)
  tab = open_old_summary()
  expect tab.is_visible("293 out of 600") and kind_shown(tab) == "A clipped flock."
  expect tab.has_text(css(".summary p"), "Your best before this was 480.")

  tab.click("Scan a hill flock")
  guess(tab, "Single")
  marked = scores(tab)
  tab.reload()
  expect kind_shown(tab) == "A hill flock." and tab.attribute("Tilt", "max") == "70"
  expect patient(tab) == tab.texts(css("header li span"))[1]
  expect scores(tab) == marked and marked.ends_with(" – – – – –") and not marked.starts_with("–")

  finish_with(tab, [100, 100, 100, 100, 100, 0])
  expect tab.is_visible("500 out of 600") and not tab.has_text(css(".summary p"), "best")
  for (kind, best) in [("clipped", 480), ("hill", 500)] {
    tab.click("Scan a {kind} flock")
    expect kind_shown(tab) == "A {kind} flock."
    finish_with(tab, [10; 6])
    expect tab.has_text(css(".summary p"), "Your best before this was {best}.")
  }
}

test "a hill flock's summary lists that flock's ewes" {
  tab = open_flock(:hill, 7, called: 6)
  expect tab.texts(css("tbody td")).chunks(4).map(row => "{row[0]} {row[1]}")
    == members(7, :hill).map(it => "{it.name} {right_call(it.plan.lamb_count).label}")
}

test "a second tab at the summary follows the first one's choice" {
  (first, second) = (open_old_summary(), open_tab("/"))
  expect second.is_visible("Scan a clipped flock")
  first.click("Scan a hill flock")
  wait(100ms)
  expect kind_shown(second) == "A hill flock." and patient(second) == patient(first)
  expect second.attribute("Tilt", "max") == "70"
}
