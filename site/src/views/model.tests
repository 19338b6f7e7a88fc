import test_tabs { BrowserTab, css, open_tab, wait }
import ../student {
  guess, number_in, open_flock, slide_to, tag_below, tag_lamb_a, tag_lamb_b, twin_hill_flock,
}

with test_tabs

// How many separate dots or squares there are in one of the model's paths.
fn shapes_in(tab: BrowserTab, selector: Str) -> Int {
  (tab.attribute(css(selector), "d") else "").bytes.count(it => it == 'M')
}

test "the model shows the lambs and the unswept cells, but only after the call" {
  tab = open_tab("/")
  tab.type("Depth", "160")
  slide_to(tab, 0.0, 100.0)
  expect tab.count(css(".model")) == 0
  guess(tab, "Twins")
  expect tab.texts(css(".model .letter")) == ["A", "B"]
  expect tab.count(css(".model .near-wall")) == 3 and tab.count(css(".model .link")) == 0

  // One pass up the middle sweeps 90 cells in each of the seven rows that it reaches.
  expect shapes_in(tab, ".missed") == 1344 - 7 * 90

  // That volume has two ends of 90 squares, two sides of 7 by 8, and a top and bottom of 7 by 12.
  // The fourth path is the dots.
  walls = [1, 2, 3, 5, 6, 7].map(n => shapes_in(tab, ".model > svg > path:nth-of-type({n})"))
  expect walls.sorted() == [56, 56, 84, 84, 90, 90]
}

test "a line joins two tags on one lamb, and follows the model as it's turned" {
  tab = open_tab("/")
  tag_lamb_b(tab)
  tag_lamb_a(tab)
  tag_lamb_a(tab, x: -20.0)
  guess(tab, "Triplets")
  expect tab.texts(css(".model .lamb-0 .pin")) == ["2", "3"]

  // One turn and a long drag down give almost the belly map's view, centered on y = 105.
  tab.click("Turn the model")
  tab.point_at(css(".model > svg"), 0.0, -100.0)
  tab.pointer_down()
  tab.point_at(css(".model > svg"), 0.0, 100.0)
  tab.pointer_up()

  // Once it has been let go, the model ignores the pointer.
  tab.point_at(css(".model > svg"), 100.0, 0.0)
  ends = (tab.attribute(css(".link"), "points") else "").replace(",", " ").split(' ').list()
  expected = [-6.4, 37.2, -18.4, 37.7]
  expect ends.size == 4
  for i, number in ends {
    expect (number.to_float() else 0.0).is_near(expected[i], 0.5)
  }

  // Lamb A's trunk is at (-7.5, 67.5), and lamb B's is at (-7.5, 157.5). Letters hang 34 below.
  expect tab.count(css(`.piece.lamb-0[transform^="translate(-6.18"]`)) == 1
  expect tab.count(css(`.piece.lamb-1[transform^="translate(-9.32"]`)) == 1
  expect number_in(tab, ".letter.lamb-0", "y").is_near(71.7, 0.1)
  expect number_in(tab, ".letter.lamb-1", "y").is_near(-18.2, 0.1)
}

test "the model can be seen from above and from the side without a pointer" {
  tab = open_tab("/")
  guess(tab, "Twins")
  tab.press_in("Turn the model", "enter")

  // The probe is on the skin, 105 mm short of the model's middle and 72 mm above it.
  for height in [23.3, 104.9, -72.0, 23.3] {
    tab.press_in("Tip the model", "enter")
    expect number_in(tab, ".model .probe", "cy").is_near(height, 0.1)
  }
}

test "six tags in a huddle each have a number that can be read, in every drawing" {
  set_time_limit(2m)
  tab = open_tab("/")
  slide_to(tab, -8.0, 68.0)
  for tag in 0..6 { tag_below(tab, 60.0 + 2.0 * F64(tag)) }
  guess(tab, "Single")
  for _ in 0..3 {
    for drawing in [".model", ".belly", ".side", ".screen"] {
      heads = List.filled_by(6, i => tab.bounding_box(css("{drawing} .pin", text: "{i + 1}")))
      for i, head in heads {
        expect heads[..i].all(other => (head.x - other.x).hypot(head.y - other.y) > head.width)
      }
    }

    tab.press_in("Tip the model", "enter")
  }
}

test "the udder and the head are labelled clear of the volume and the fan, on either kind of ewe" {
  set_time_limit(2m)
  tab = if each(false, true) { open_flock(:hill, twin_hill_flock) } else { open_tab("/") }
  guess(tab, "Twins")
  tab.type("Depth", "200")
  wait(200ms)
  expect tab.texts(css(".model .end")) == ["udder", "head"]

  // From above, at these turns, both are square to the page, so their boxes are tight.
  tab.press_in("Turn the model", "enter")
  for _ in 0..2 { tab.press_in("Tip the model", "enter") }
  for _ in 0..3 {
    for word in ["udder", "head"] {
      label = tab.bounding_box(css(".model .end", text: word))
      for part in [".model .missed", ".model .fan"] {
        box = tab.bounding_box(css(part))
        is_beside = label.x > box.x + box.width or box.x > label.x + label.width
        expect is_beside or label.y > box.y + box.height or box.y > label.y + label.height
      }
    }

    for _ in 0..3 { tab.press_in("Turn the model", "enter") }
  }
}
