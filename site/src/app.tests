import test_tabs { BrowserTab, TestColor, css, open_tab, wait }
import ./student {
  click_image, image_color, marks_shown, percent_swept, point_at_belly, says, sweep_the_region,
}

with test_tabs

// Drags the probe slowly up the midline until Morag sees a lamb, and returns how far it has come.
fn drag_to_a_lamb(tab: BrowserTab, from: Int) -> Int {
  point_at_belly(tab, 0.0, F64(from))
  tab.pointer_down()
  for y in from..=210 by 4 {
    point_at_belly(tab, 0.0, F64(y))
    wait(50ms)
    if says(tab, "There's a lamb.") {
      tab.pointer_up()
      return y
    }
  }

  panic("she never saw a lamb")
}

// Freezes the image, and clicks the middle of this color on the line below the probe.
fn tag_by_color(tab: BrowserTab, is_wanted: fn(TestColor) -> Bool) {
  click_image(tab, 320.0, 100.0)
  wait(1s)
  rows = List.filled_by(80, i => 12.5 + 5.0 * F64(i))
  colored = rows.filter(y => is_wanted(image_color(tab, ".screen", 320.5, y)))
  click_image(tab, 320.5, colored[colored.size / 2])
}

test "README.md's example scans Peigi to 100" {
  set_time_limit(2m)
  tab = open_tab("/")
  first = drag_to_a_lamb(tab, 0)
  tag_by_color(tab, color => color.r > color.b + 20)
  _ = drag_to_a_lamb(tab, first)
  tag_by_color(tab, color => color.b > color.r + 20)
  sweep_the_region(tab)
  expect percent_swept(tab) == "100%"
  tab.click("Twins")
  expect tab.count(css("dialog")) == 0 and tab.is_visible("She has twins")
  expect marks_shown(tab).last() == "100 / 100"
}

test "random use never breaks the page" {
  set_time_limit(2m)
  open_tab("/").run_random_steps(60)
}
