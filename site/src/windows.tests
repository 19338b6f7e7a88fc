// He can watch the image while he drags the probe, in small windows as well as large ones.
import test_tabs { BrowserTab, css, open_tab }
import ./student { empty_hill_flock, open_hill_flock, pass_on, slide_to }

with test_tabs

fn open_kirsty() -> BrowserTab {
  tab = open_tab("/")
  pass_on(tab)
  tab
}

fn is_in_view(tab: BrowserTab, selector: Str, width: Int, height: Int) -> Bool {
  box = tab.bounding_box(css(selector))
  0.0 <= box.x <= F64(width) - box.width and 0.0 <= box.y <= F64(height) - box.height
}

test "one scroll position shows the whole image, and the probe at both ends of its reach" {
  set_time_limit(5m)
  tab = if each(false, true) { open_hill_flock(empty_hill_flock) } else { open_kirsty() }
  for (width, height) in [
    (667, 375), (640, 360), (568, 320), (683, 650), (375, 553), (390, 750), (844, 340),
  ] {
    tab.resize(width, height)
    slide_to(tab, 105.0, 210.0)
    top = min(tab.bounding_box(css(".screen")).y, tab.bounding_box(css(".belly .handle")).y)
    tab.scroll_by(css(".belly"), 0.0, top.floor() - 1.0)
    image = tab.bounding_box(css(".screen"))
    expect is_in_view(tab, ".screen", width, height) and image.width >= 300.0
    expect is_in_view(tab, ".belly .handle", width, height)

    slide_to(tab, -105.0, 0.0)
    expect is_in_view(tab, ".belly .handle", width, height)
    expect tab.bounding_box(css(".screen")) == image and not tab.overflows_horizontally(css("html"))
  }
}
