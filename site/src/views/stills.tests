import test_tabs { BrowserTab, css, open_tab, wait }
import ../student { click_image, is_colored, probe_place, slide_to, tag_below, tag_lamb_a }

with test_tabs

fn pin_on(tab: BrowserTab, drawing: Str) -> Text? {
  tab.attribute(css("{drawing} .pin"), "transform")
}

test "a click freezes a live image, and the next one tags it" {
  tab = open_tab("/")
  slide_to(tab, 30.0, 80.0)
  click_image(tab, 420.0, 210.0)
  expect tab.is_visible("FROZEN") and tab.count(css(".pin")) == 0

  // At a depth of 12 cm there are 3.3 pixels to a millimetre, so this is 30 across and 60 down.
  click_image(tab, 420.0, 210.0)
  expect tab.texts(css(".stills li span")) == ["Tag 1"]
  expect pin_on(tab, ".screen") == "translate(420 210) scale(1)"
  expect pin_on(tab, ".belly") == "translate(60 -80) scale(1)"
  expect pin_on(tab, ".side") == "translate(80 60) scale(1.15)"
}

test "a second click on a tag, or a click outside the fan, adds nothing" {
  tab = open_tab("/")
  tag_below(tab, 60.0)
  tag_below(tab, 60.0)
  click_image(tab, 30.0, 30.0)
  expect tab.count(css(".still")) == 1
}

test "a tag leaves the screen when the probe moves on, and its still brings the image back" {
  tab = open_tab("/")
  slide_to(tab, 0.0, 40.0)
  tag_below(tab, 60.0)
  tab.type("Depth", "200")
  slide_to(tab, 0.0, 90.0)
  expect tab.is_visible("LIVE") and tab.count(css(".screen .pin")) == 0
  tab.click("Show tag 1")
  wait(1s)
  expect tab.is_visible("FROZEN") and tab.count(css(".screen .pin")) == 1
  expect probe_place(tab) == "translate(0 40) rotate(0)" and tab.value("Depth") == "120"
}

test "there's room for six tags, and removing one renumbers the rest" {
  tab = open_tab("/")
  for range in 2..=8 { tag_below(tab, F64(range * 10)) }
  expect tab.count(css(".still")) == 6
  expect tab.is_visible("That's all 6 tags. Remove one to make another.")
  for _ in 0..5 { tab.click("Remove tag 1") }
  expect tab.texts(css(".stills li span")) == ["Tag 1"]
  expect pin_on(tab, ".side") == "translate(0 70) scale(1.15)"
  tab.click("Remove tag 1")
  expect tab.is_visible("No tags yet. Freeze the image, and tag each lamb once.")
}

test "a still keeps the image that its tag was made on" {
  tab = open_tab("/")
  tag_lamb_a(tab)
  slide_to(tab, 0.0, 0.0)
  expect is_colored(tab, ".still", 320.0, 233.0) and not is_colored(tab, ".screen", 320.0, 233.0)
}
