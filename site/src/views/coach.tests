import test_tabs { BrowserTab, css, open_tab, wait }
import ../student {
  empty_hill_flock, guess, open_hill_flock, slide_to, sweep_the_region, tag_below, tag_lamb_b,
}

with test_tabs

fn says(tab: BrowserTab, words: Str) -> Bool { tab.has_text(css(".coach blockquote"), words) }

test "doing what the vet says with the first ewe earns full marks" {
  set_time_limit(2m)
  tab = open_tab("/")
  expect says(tab, "Drag the probe slowly up her belly")
  slide_to(tab, 0.0, 68.0)
  expect says(tab, "There's a lamb.")
  tab.click("Freeze")
  expect says(tab, "Now click the lamb to tag it.")
  tag_below(tab, 67.0)
  expect says(tab, "That's one.")

  tag_below(tab, 74.0)
  expect says(tab, "Tag 2 is the same lamb as tag 1.")
  tab.click("Remove tag 2")
  tag_below(tab, 1.5)
  expect says(tab, "Tag 2 is on the belly wall")
  tab.click("Remove tag 2")

  tag_lamb_b(tab)
  expect says(tab, "is there a third?")
  sweep_the_region(tab)
  expect says(tab, "Make your call.")
  tab.click("Twins")
  expect tab.is_visible("100 / 100")
}

test "with later ewes she only gives advice" {
  tab = open_tab("/")
  guess(tab, "Twins")
  tab.click("Next ewe")
  expect says(tab, "Set the depth to 16 cm or more")
  tab.type("Depth", "160")
  wait(200ms)
  expect says(tab, "until every square is green")
  tag_below(tab, 60.0)
  expect says(tab, "Click a lamb to tag it")
}

test "on a hill ewe she asks for 20 cm, for a look under the gas, and for a tilt at the wool" {
  set_time_limit(2m)
  tab = open_hill_flock(empty_hill_flock)
  expect says(tab, "Set the depth to 20 cm")
  tab.type("Depth", "200")
  slide_to(tab, -45.0, 45.0)
  expect says(tab, "Look under it from one side")
  slide_to(tab, -45.0, 180.0)
  expect says(tab, "That's the edge of the wool. Tilt forward")
}
