// A slip of the finger, such as a double click or a reload, never costs the student anything
// unasked.
import test_tabs { BrowserTab, css, open_tab, wait }
import ./student { guess, tag_below }

with test_tabs

type Stage = scanning | asked | debriefing

// Opens the page in a browser of its own, with two tags on a frozen image.
fn open_at(stage: Stage, browser: Str) -> BrowserTab {
  tab = open_tab("/", browser: browser)
  for range in [40.0, 60.0] { tag_below(tab, range) }
  match stage {
    :scanning => {}
    :asked => tab.click("Single")
    :debriefing => guess(tab, "Single")
  }

  tab
}

// The name of each button that can be pressed, which `screen` puts in square brackets.
fn buttons(tab: BrowserTab) -> List<Text> {
  if tab.count(css("dialog")) > 0 { return tab.texts(css("dialog button")) }
  tab.screen().split('[').list()[1..].map(piece => Text(piece.cut(']').0.cut(':').0))
}

// The tags, the marks, and how far the lesson has got.
fn work(tab: BrowserTab) -> List<Text> { tab.texts(css(".belly .pin, header li, .patient, h2")) }

test "a double click on any button leaves the student's work as one click does" {
  set_time_limit(3m)
  stage = each(Stage.all)
  names = buttons(open_at(stage, "list"))
  expect names.size >= 2
  for name in names {
    (once, twice) = (open_at(stage, "once {name}"), open_at(stage, "twice {name}"))
    wait(600ms)
    once.click(name)
    twice.double_click(name)
    expect (name, work(twice)) == (name, work(once))
    once.close()
    twice.close()
  }
}

// The other keys move something, and are meant to repeat.
test "holding a key that freezes or tags does what one press does" {
  set_time_limit(2m)
  (key, is_frozen) = (each("enter", "space", "f", "t"), each(false, true))
  (pressed, held) = (open_tab("/", browser: "pressed"), open_tab("/", browser: "held"))
  for tab in [pressed, held] {
    if is_frozen { tab.click("Freeze") }
    tab.focus("The ultrasound image")
  }

  pressed.press(key)
  held.key_down(key)
  for _ in 0..3 { held.key_repeat(key) }
  held.key_up(key)
  expect held.screen() == pressed.screen()
}

test "a reload asks first when it would lose a tag" {
  tab = open_tab("/")
  tag_below(tab, 60.0)
  tab.reload()
  expect tab.browser_messages() == ["Leave site?"]
}
