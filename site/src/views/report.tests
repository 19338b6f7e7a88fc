import test_tabs { BrowserTab, css, open_tab, wait }
import ../pictures/camera { Camera }
import ../rules/flock { first_flock }
import ../rules/kind { Kind }
import ../rules/probe { Probe }
import ../student {
  ewe_of, findings, guess, is_colored, marks_shown, numbers_in, open_flock, open_kirsty, pass_on,
  percent_swept, probe_place, readings, shows_slice, slide_to, sweep_the_region, tag_below,
  tag_lamb_a, tag_lamb_b, twin_hill_flock,
}

with test_tabs

fn mark_labels(tab: BrowserTab) -> List<Text> { tab.texts(css(".marks dt")) }
fn is_called_lucky(tab: BrowserTab) -> Bool { tab.has_text(css(".report blockquote"), "lucky") }

test "twins that are each tagged once earn full marks after a full sweep" {
  set_time_limit(2m)
  tab = open_tab("/")
  tag_lamb_b(tab)
  tag_lamb_a(tab)
  expect tab.count(css(".lamb-0, .lamb-1")) == 0
  sweep_the_region(tab)
  tab.click("Twins")
  expect tab.is_visible("She has twins") and tab.is_visible("You called twins")
  expect findings(tab) == ["Tag 2 found it.", "Tag 1 found it."]
  expect marks_shown(tab) == ["50 / 50", "50 / 50", "100 / 100"]
  expect tab.texts(css(".belly .lamb-0 .pin")) == ["2"]
    and tab.texts(css(".belly .lamb-1 .pin")) == ["1"]
}

test "the debrief names a lamb that was counted twice, one that was missed, and a stray tag" {
  tab = open_tab("/")
  tag_lamb_a(tab)
  slide_to(tab, 0.0, 0.0)
  tag_below(tab, 70.0)
  tag_lamb_a(tab, x: -20.0)
  tab.click("Twins")
  expect tab.is_visible(
    "You've swept {percent_swept(tab)} of the region. Full marks need all of it. You have 3 tags, and that call means 2 lambs."
  )
  tab.click("Call it")
  expect findings(tab)
    == ["Tags 1 and 3 were the same lamb.", "You didn't tag this one.", "Tag 2 was on the bladder."]
  expect marks_shown(tab) == ["50 / 50", "25 / 50", "−20", "−20", "35 / 100"]
  tab.reload()
  expect tab.texts(css("header li b"))[0] == "35"
}

test "the probe still moves in the debrief, but it neither sweeps nor tags" {
  tab = open_tab("/")
  tag_lamb_a(tab)
  guess(tab, "Single")
  swept = percent_swept(tab)
  tag_lamb_b(tab)
  expect percent_swept(tab) == swept and tab.count(css(".belly .pin")) == 1
  expect marks_shown(tab) == ["0 / 50", "25 / 50", "−20", "5 / 100"]
  tab.click("Show tag 1")
  expect tab.texts(css(".screen .lamb-0 .pin")) == ["1"]
}

test "the first ewe's lambs are colored in, and what's under the pointer is named" {
  tab = open_tab("/")
  tab.point_at(css(".screen svg"), 320.0, 243.0)
  expect tab.texts(css(".screen .name")) == ["the bladder"]
  slide_to(tab, -8.0, 68.0)
  tab.point_at(css(".screen svg"), 320.0, 233.0)
  expect tab.has_text(css(".screen .name"), "lamb A's")
  expect is_colored(tab, ".screen", 320.0, 233.0) and not is_colored(tab, ".screen", 320.0, 20.0)
}

test "a later ewe's lamb is neither colored nor named until the call" {
  tab = open_kirsty()
  pass_on(tab, call: "Empty")
  center = ewe_of(:clipped, first_flock, 2).fetuses[0].center
  tab.type("Depth", "160")
  slide_to(tab, center.x, center.y)
  y = 12.0 + 396.0 * center.z / 160.0
  tab.point_at(css(".screen svg"), 320.0, y)
  expect not is_colored(tab, ".screen", 320.0, y) and tab.count(css(".screen .name")) == 0
  tag_below(tab, center.z)
  expect not is_colored(tab, ".still", 320.0, y)
  tab.click("Remove tag 1")
  guess(tab, "Single")
  tab.point_at(css(".screen svg"), 320.0, y)
  expect is_colored(tab, ".screen", 320.0, y) and tab.has_text(css(".screen .name"), "lamb A's")
}

test "Look takes the probe to a lamb that was missed" {
  tab = open_tab("/")
  guess(tab, "Single")
  tab.click("Look at lamb B")
  wait(1s)
  tab.point_at(css(".screen svg"), 320.0, 240.0)
  expect tab.has_text(css(".screen .name"), "lamb B's")
}

test "Look ends at just the same view of each twin, on a clipped ewe and on a hill ewe" {
  set_time_limit(2m)
  (kind, flock, lamb_a, lamb_b) = each(
    (
      Kind.clipped,
      first_flock,
      Probe { x: -17, y: 65, turn: 17, depth: 130 },
      Probe { x: 4, y: 158, turn: 2, depth: 140 },
    ),
    (
      Kind.hill,
      twin_hill_flock,
      Probe { x: 45, y: 30, tilt: 28, turn: 30, depth: 150 },
      Probe { x: 45, y: 90, tilt: 30, turn: 30, depth: 170 },
    ),
  )

  tab = open_flock(kind, flock)
  guess(tab, "Twins")
  for (letter, end) in [("A", lamb_a), ("B", lamb_b)] {
    tab.click("Look at lamb {letter}")
    wait(1s)
    expect probe_place(tab) == "translate({end.x} {end.y}) rotate({end.turn})"
    expect readings(tab) == ["{end.depth / 10} cm", "{end.tilt}°", "{end.turn}°"]
  }
}

test "the first ewe of a later flock gives nothing away" {
  tab = open_flock(:clipped, first_flock + 1)
  tab.point_at(css(".screen svg"), 320.0, 243.0)
  expect tab.count(css(".screen .name")) == 0
  expect shows_slice(tab, ".screen", ewe_of(:clipped, first_flock + 1, 0).anatomy, Probe {})
}

test "triplets' tags are sorted by lamb, in the list and in the model" {
  set_time_limit(2m)
  tab = open_flock(:clipped, first_flock, called: 3)
  fetuses = ewe_of(:clipped, first_flock, 3).fetuses
  tab.type("Depth", "160")
  for (lamb, aside) in [(2, 0.0), (0, 0.0), (1, 0.0), (2, 4.0)] {
    center = fetuses[lamb].center
    slide_to(tab, center.x, center.y + aside)
    tag_below(tab, center.z)
  }

  guess(tab, "Triplets")
  expect tab.texts(css(".findings b")) == ["Lamb A", "Lamb B", "Lamb C"]
  expect findings(tab) == ["Tag 2 found it.", "Tag 3 found it.", "Tags 1 and 4 were the same lamb."]
  expect marks_shown(tab) == ["50 / 50", "50 / 50", "−10", "−20", "70 / 100"]
  for lamb, numbers in ["2", "3", "1 4"] {
    expect tab.texts(css(".findings .lamb-{lamb} .tag")).join(" ") == numbers
    expect tab.texts(css(".model .lamb-{lamb} .pin")).join(" ") == numbers
  }

  // Both ends of the line are at lamb C's middle, and so are her two pins.
  middle = Camera {}.lens().project(fetuses[2].center)
  ends = numbers_in(tab, css(".link"), "points")
  pins = [1, 4].flat_map(n => numbers_in(tab, css(".model .pin", text: "{n}"), "transform")[..2])
  expect ends.size == 4 and pins.size == 4
  for pair in (ends + pins).chunks(2) {
    expect pair[0].is_near(middle.x, 5.0) and pair[1].is_near(middle.y, 5.0)
  }
}

// Slides straight to Bella's lamb, tags it and presses Single.
fn stop_at_the_first_lamb() -> BrowserTab {
  tab = open_flock(:clipped, first_flock, called: 2)
  slide_to(tab, -52.0, 127.0)
  tag_below(tab, 67.0)
  tab.click("Single")
  tab
}

test "stopping at the first lamb is questioned, costs 20, and is called lucky" {
  tab = stop_at_the_first_lamb()
  expect tab.has_text(css("dialog"), "You've swept 35% of the region.")
  tab.click("Call it")
  expect is_called_lucky(tab) and tab.texts(css("header li b"))[2] == "80"

  // Looking at the rest afterward changes nothing.
  slide_to(tab, 45.0, 205.0)
  expect mark_labels(tab) == ["The call", "Lambs shown", "Only 35% swept", "Marks"]
  expect marks_shown(tab) == ["50 / 50", "50 / 50", "−20", "80 / 100"]
}

test "going back to sweep the rest earns full marks, with no second question" {
  set_time_limit(2m)
  tab = stop_at_the_first_lamb()
  tab.click("Keep scanning")
  sweep_the_region(tab)
  tab.click("Single")
  expect tab.count(css("dialog")) == 0 and not is_called_lucky(tab)
  expect marks_shown(tab) == ["50 / 50", "50 / 50", "100 / 100"]
}

test "a wrong call loses the 20 too, unless the sweep is full" {
  set_time_limit(2m)
  (is_swept, expected) =
    each((false, "0 / 50, 33 / 50, −20, 13 / 100"), (true, "0 / 50, 33 / 50, 33 / 100"))
  tab = open_flock(:clipped, first_flock, called: 3)
  tab.type("Depth", "160")
  for fetus in ewe_of(:clipped, first_flock, 3).fetuses[..2] {
    slide_to(tab, fetus.center.x, fetus.center.y)
    tag_below(tab, fetus.center.z)
  }

  if is_swept { sweep_the_region(tab) }
  tab.click("Twins")
  if not is_swept { tab.click("Call it") }
  expect marks_shown(tab).join(", ") == expected and not is_called_lucky(tab)
}

test "the first ewe gets one question about both the sweep and the tags, and loses for both" {
  tab = open_tab("/")
  tag_lamb_a(tab)
  tag_lamb_b(tab)
  tag_lamb_a(tab, x: -20.0)
  tab.click("Twins")
  expect tab.has_text(css("dialog"), "You've swept {percent_swept(tab)} of the region.")
  expect tab.has_text(css("dialog"), "You have 3 tags")
  tab.click("Call it")
  expect marks_shown(tab) == ["50 / 50", "50 / 50", "−10", "−20", "70 / 100"]
    and not is_called_lucky(tab)
}

test "without a sweep, an empty ewe has no line for a loss, and a pregnant one stops at 0" {
  tab = open_flock(:clipped, first_flock, called: 1)
  guess(tab, "Empty")
  expect marks_shown(tab) == ["50 / 50", "1 / 50", "51 / 100"]
  tab.click("Next ewe")
  guess(tab, "Twins")
  expect mark_labels(tab) == ["The call", "Lambs shown", "Only 4% swept", "Marks"]
  expect marks_shown(tab) == ["0 / 50", "0 / 50", "−20", "0 / 100"]
}
