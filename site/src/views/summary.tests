import test_tabs { css, open_blank_tab, open_tab }
import ../rules/flock { members }
import ../rules/marks { right_call }
import ../student { guess, open_flock, pass_on, saved_outcomes, scores }

with test_tabs

test "a lesson ends with a list of its calls, and the next remembers its total" {
  set_time_limit(2m)
  tab = open_tab("/")
  for call in ["Twins", "Empty", "Twins", "Empty", "Twins"] { pass_on(tab, call: call) }
  expect tab.is_visible("1 ewe to scan before the vet's ferry comes.")
  guess(tab, "Single")
  tab.click("Finish the lesson")
  expect tab.is_visible("141 out of 600") and tab.is_visible("You called 4 of 6 correctly.")
  expect tab.texts(css("tbody td")).chunks(4).map(row => row.join(" ")) == [
    "Peigi Twins Twins 30", "Kirsty Empty Empty 51", "Bella Single Twins 0",
    "Effie Triplets Empty 0", "Oighrig Twins Twins 30", "Una Single Single 30",
  ]

  tab.click("Scan a clipped flock")
  expect scores(tab) == "– – – – – –"
  pass_on(tab, ewes: 6, call: "Single")
  expect tab.has_text(css(".summary p"), "Your best before this was 141.")
}

test "a hill flock's summary lists that flock's ewes" {
  tab = open_flock(:hill, 7, called: 6)
  expect tab.texts(css("tbody td")).chunks(4).map(row => "{row[0]} {row[1]}")
    == members(7, :hill).map(it => "{it.name} {right_call(it.plan.lamb_count).label}")
}

test "Morag's farewell changes at totals of 420 and 560, and the ferry is in" {
  (earned, total, words) = each(
    ([100, 100, 100, 100, 100, 60], 560, "Keep the scanner till I'm back"),
    ([100, 100, 100, 100, 100, 59], 559, "You've a good eye"),
    ([100, 100, 100, 100, 20, 0], 420, "You've a good eye"),
    ([100, 100, 100, 100, 19, 0], 419, "Set the depth first"),
  )

  tab = open_blank_tab()
  tab.store(:local, "lesson", "\{{saved_outcomes(earned)}}")
  tab.visit("/")
  expect tab.is_visible("{total} out of 600") and tab.is_visible("The ferry is in.")
  expect tab.has_text(css(".summary blockquote"), words)
}
