import test_tabs { BrowserTab, css, open_tab, wait }
import ../rules/ewe { Ewe }
import ../rules/flock { first_flock, members }
import ../student { guess, is_colored, percent_swept, slide_to, tag_below, tag_lamb_a, tag_lamb_b }

with test_tabs

fn findings(tab: BrowserTab) -> List<Text> { tab.texts(css(".findings small")) }
fn marks(tab: BrowserTab) -> List<Text> { tab.texts(css(".marks dd")) }

test "twins that are each tagged once earn full marks" {
  tab = open_tab("/")
  tag_lamb_b(tab)
  tag_lamb_a(tab)
  expect tab.count(css(".lamb-0, .lamb-1")) == 0
  tab.click("Twins")
  expect tab.is_visible("She has twins") and tab.is_visible("You called twins")
  expect findings(tab) == ["Tag 2 found it.", "Tag 1 found it."]
  expect marks(tab) == ["50 / 50", "50 / 50", "100 / 100"]
  expect tab.texts(css(".belly .lamb-0 .pin")) == ["2"]
    and tab.texts(css(".belly .lamb-1 .pin")) == ["1"]
}

test "the debrief names a lamb that was counted twice, one that was missed, and a stray tag" {
  tab = open_tab("/")
  tag_lamb_a(tab)
  slide_to(tab, 0.0, 0.0)
  tag_below(tab, 70.0)
  tag_lamb_a(tab, x: -20.0)
  tab.click("Twins")
  expect tab.is_visible("You have 3 tags, and that call means 2 lambs.")
  tab.click("Call it")
  expect findings(tab)
    == ["Tags 1 and 3 were the same lamb.", "You didn't tag this one.", "Tag 2 was on the bladder."]
  expect marks(tab) == ["50 / 50", "25 / 50", "−20", "55 / 100"]
}

test "a hasty empty call is questioned, and can be taken back" {
  tab = open_tab("/")
  tab.click("Empty")
  expect tab.is_visible(
    "You've swept 4% of the region. An empty call needs all of it for full marks."
  )
  tab.click("Keep scanning")
  expect tab.is_visible("Make your call")
  tab.click("Empty")
  tab.click("Call it")
  expect tab.is_visible("She has twins") and tab.is_visible("You called empty")
  expect marks(tab) == ["0 / 50", "0 / 50", "0 / 100"]
}

test "the probe still moves in the debrief, but it neither sweeps nor tags" {
  tab = open_tab("/")
  tag_lamb_a(tab)
  tab.click("Single")
  swept = percent_swept(tab)
  tag_lamb_b(tab)
  expect percent_swept(tab) == swept and tab.count(css(".belly .pin")) == 1
  expect marks(tab) == ["0 / 50", "25 / 50", "25 / 100"]
  tab.click("Show tag 1")
  expect tab.texts(css(".screen .lamb-0 .pin")) == ["1"]
}

test "the first ewe's lambs are colored in, and what's under the pointer is named" {
  tab = open_tab("/")
  tab.point_at(css(".screen svg"), 320.0, 243.0)
  expect tab.texts(css(".screen .name")) == ["the bladder"]
  slide_to(tab, -8.0, 68.0)
  tab.point_at(css(".screen svg"), 320.0, 233.0)
  expect tab.has_text(css(".screen .name"), "lamb A's")
  expect is_colored(tab, ".screen", 320.0, 233.0) and not is_colored(tab, ".screen", 320.0, 20.0)
}

test "a later ewe's lamb is neither colored nor named until the call" {
  tab = open_tab("/")
  for call in ["Twins", "Empty"] {
    guess(tab, call)
    tab.click("Next ewe")
  }

  center = Ewe(members(first_flock)[2].plan).fetuses[0].center
  tab.type("Depth", "160")
  slide_to(tab, center.x, center.y)
  y = 12.0 + 396.0 * center.z / 160.0
  tab.point_at(css(".screen svg"), 320.0, y)
  expect not is_colored(tab, ".screen", 320.0, y) and tab.count(css(".screen .name")) == 0
  guess(tab, "Single")
  tab.point_at(css(".screen svg"), 320.0, y)
  expect is_colored(tab, ".screen", 320.0, y) and tab.has_text(css(".screen .name"), "lamb A's")
}

test "Look takes the probe to a lamb that was missed" {
  tab = open_tab("/")
  guess(tab, "Single")
  tab.click("Look at lamb B")
  wait(1s)
  tab.point_at(css(".screen svg"), 320.0, 240.0)
  expect tab.has_text(css(".screen .name"), "lamb B's")
}
