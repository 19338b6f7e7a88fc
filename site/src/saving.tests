// What becomes of a lesson and a scan after a reload, with a second tab, or when saving goes wrong.
import test_tabs { BrowserTab, css, open_tab, wait }
import ./student { guess, pass_on, patient, saved_outcomes, scores, slide_to, tag_below }

with test_tabs

test "reloading after the debrief doesn't give a second go at the same ewe" {
  tab = open_tab("/")
  guess(tab, "Twins")
  tab.reload()
  expect patient(tab) == "Kirsty" and scores(tab) == "30 – – – – –"
}

test "a reload asks first when it would lose a tag" {
  tab = open_tab("/")
  tag_below(tab, 60.0)
  tab.reload()
  expect tab.browser_messages() == ["Leave site?"]
}

type Deed = nothing | freeze | slide | deepen | tag | untag | call | next_ewe

// All that the page shows of the student's scan of a ewe who hasn't been called.
fn scan_so_far(tab: BrowserTab) -> List<Text> {
  tab.texts(css(".stills li span")) + tab.texts(css(".coverage b"))
}

test "a reload asks first just when it would lose some of a scan" {
  set_time_limit(2m)
  deed = each(Deed.all)
  tab = open_tab("/")
  if deed is :tag | :untag | :call | :next_ewe { tag_below(tab, 60.0) }
  match deed {
    :nothing | :tag => {}
    :freeze => tab.click("Freeze")
    :slide => slide_to(tab, 0.0, 20.0)
    :deepen => tab.type("Depth", "160")
    :untag => tab.click("Remove tag 1")
    :call | :next_ewe => guess(tab, "Single")
  }

  if deed == :next_ewe { tab.click("Next ewe") }
  wait(200ms)
  before = scan_so_far(tab)
  tab.reload()
  is_lost = deed != :call and scan_so_far(tab) != before
  expect is_lost == (deed is :slide | :deepen | :tag)
  expect tab.browser_messages().size == if is_lost { 1 } else { 0 }
}

test "the lesson goes on when it can't be saved" {
  tab = open_tab("/")
  tab.set_storage_full(true)
  for call in ["Twins", "Empty"] { pass_on(tab, call: call) }
  expect patient(tab) == "Bella" and scores(tab) == "30 51 – – – –"
}

test "a saved lesson that's damaged is started again" {
  tab = open_tab("/")
  tab.store(:local, "lesson", `{"flock":7,"outcomes":[{"call":"twins","score":900}]}`)
  tab.reload()
  expect patient(tab) == "Peigi" and scores(tab) == "– – – – – –"
}

test "clearing the saved lesson during a debrief doesn't leave the student stuck in it" {
  tab = open_tab("/")
  guess(tab, "Twins")
  tab.store(:local, "lesson", none)
  tab.click("Next ewe")
  expect patient(tab) == "Peigi" and tab.is_visible("Make your call")
}

test "saved marks and the best total stay as they were" {
  tab = open_tab("/")
  tab.store(:local, "lesson", `{"flock":7,"outcomes":[{"call":"twins","score":100}],"best":600}`)
  tab.reload()
  expect patient(tab) == "Kirsty" and scores(tab) == "100 – – – – –"
  pass_on(tab, ewes: 5, call: "Single")
  expect scores(tab) == "100 1 30 0 0 30" and tab.is_visible("161 out of 600")
  expect tab.has_text(css(".summary p"), "Your best before this was 600.")
}

fn kind_shown(tab: BrowserTab) -> Text { tab.texts(css("header .kind")).join("") }

// A lesson with a total of 293, as it was saved before there were kinds.
fn open_old_summary() -> BrowserTab {
  tab = open_tab("/")
  tab.store(
    :local,
    "lesson",
    "\{\"flock\":7,{saved_outcomes([100, 100, 93, 0, 0, 0])},\"best\":480}",
  )
  tab.reload()
  tab
}

// Gives the lesson these marks, and leaves the rest of what the page saved as it is.
fn finish_with(tab: BrowserTab, earned: [Int]) {
  (before, after) = (tab.stored(:local, "lesson") else "").cut_text(`"outcomes":[`)
  rest = (after else panic("no lesson was saved")).cut(']').1 else ""
  tab.store(:local, "lesson", "{before}{saved_outcomes(earned)}{rest}")
  tab.reload()
}

test "an old lesson is clipped, the choice of flock outlasts a reload, and each kind has its best" {
  set_time_limit(2m)
  tab = open_old_summary()
  expect tab.is_visible("293 out of 600") and kind_shown(tab) == "A clipped flock."
  expect tab.has_text(css(".summary p"), "Your best before this was 480.")

  tab.click("Scan a hill flock")
  guess(tab, "Single")
  marked = scores(tab)
  tab.reload()
  expect kind_shown(tab) == "A hill flock." and tab.attribute("Tilt", "max") == "70"
  expect patient(tab) == tab.texts(css("header li span"))[1]
  expect scores(tab) == marked and marked.ends_with(" – – – – –") and not marked.starts_with("–")

  finish_with(tab, [100, 100, 100, 100, 100, 0])
  expect tab.is_visible("500 out of 600") and not tab.has_text(css(".summary p"), "best")
  for (kind, best) in [("clipped", 480), ("hill", 500)] {
    tab.click("Scan a {kind} flock")
    expect kind_shown(tab) == "A {kind} flock."
    finish_with(tab, [10; 6])
    expect tab.has_text(css(".summary p"), "Your best before this was {best}.")
  }
}

test "two tabs that call the same ewe at once record one call" {
  (first, second) = (open_tab("/"), open_tab("/"))
  first.click("Twins")
  second.click("Triplets")
  first.click("Call it")
  second.click("Call it")
  expect scores(first) == "30 – – – – –" and scores(second) == "30 – – – – –"
  expect first.is_visible("She has twins")
  expect patient(second) == "Kirsty" and second.is_visible("Make your call")
}

test "a second tab at the summary follows the first one's choice" {
  (first, second) = (open_old_summary(), open_tab("/"))
  expect second.is_visible("Scan a clipped flock")
  first.click("Scan a hill flock")
  wait(100ms)
  expect kind_shown(second) == "A hill flock." and patient(second) == patient(first)
  expect second.attribute("Tilt", "max") == "70"
}
