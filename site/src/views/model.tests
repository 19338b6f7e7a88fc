import test_tabs { BrowserTab, css, open_tab }
import ../student { slide_to, tag_lamb_a, tag_lamb_b }

with test_tabs

fn dots(tab: BrowserTab) -> Int {
  (tab.attribute(css(".missed"), "d") else "").bytes.count(it => it == 'M')
}

test "the model shows the lambs and the unswept cells, but only after the call" {
  tab = open_tab("/")
  tab.type("Depth", "160")
  slide_to(tab, 0.0, 100.0)
  expect tab.count(css(".model")) == 0
  tab.click("Twins")
  tab.click("Call it")
  expect tab.texts(css(".model .letter")) == ["A", "B"]
  expect tab.count(css(".model .near-wall")) == 3 and tab.count(css(".model .link")) == 0

  // One pass up the middle sweeps 90 cells in each of the seven rows that it reaches.
  expect dots(tab) == 1344 - 7 * 90
}

test "a line joins two tags on one lamb, and follows the model as it's turned" {
  tab = open_tab("/")
  tag_lamb_b(tab)
  tag_lamb_a(tab)
  tag_lamb_a(tab, x: -20.0)
  tab.click("Triplets")
  expect tab.texts(css(".model .lamb-0 .pin")) == ["2", "3"]

  // One turn and a long drag down give almost the belly map's view, centered on y = 105.
  tab.click("Turn the model")
  tab.point_at(css(".model > svg"), 0.0, -100.0)
  tab.pointer_down()
  tab.point_at(css(".model > svg"), 0.0, 100.0)
  tab.pointer_up()

  // Once it has been let go, the model ignores the pointer.
  tab.point_at(css(".model > svg"), 100.0, 0.0)
  ends = (tab.attribute(css(".link"), "points") else "").replace(",", " ").split(' ').list()
  expected = [-6.4, 37.2, -18.4, 37.7]
  expect ends.size == 4
  for i, number in ends {
    expect (number.to_float() else 0.0).is_near(expected[i], 0.5)
  }
}
