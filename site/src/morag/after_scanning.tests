import ../rules/marks { full_sweep, mark }
import ../rules/sweep { Sweep }
import ../rules/tags { Finding }

expect doubt(:twins, 2, 100) is none
expect doubt(:twins, 2, 30) == "You've swept 30% of the region. Full marks need all of it."
expect doubt(:empty, 0, 100) is none
expect doubt(:empty, 0, 99)?.starts_with("You've swept 99%") == true
expect doubt(:empty, 1, 100) == "You have 1 tag, and that call means 0 lambs."
expect doubt(:single, 2, 100) == "You have 2 tags, and that call means 1 lamb."

expect doubt(:empty, 1, 99)
  == "You've swept 99% of the region. Full marks need all of it. You have 1 tag, and that call means 0 lambs."

fn said(
  call: Call,
  lambs: LambCount,
  findings: List<Finding>,
  sweep: Sweep = Sweep(),
  kind: Kind = :clipped,
) -> Text {
  verdict(Debrief { call, marks: mark(call, lambs, findings, sweep), findings }, lambs, kind)
}

expect said(:single, 1, [:first(0)], sweep: full_sweep()).starts_with("Nothing missed")
expect said(:single, 1, [:first(0)]).contains("it was lucky")
expect said(:triplets, 3, [:first(2), :first(0), :first(1)]).contains("it was lucky")
expect said(:twins, 2, [:first(0), :first(1), :repeat(0, 0)]).contains("one lamb more than once")
expect said(:twins, 2, [:first(0), :repeat(0, 0)]).contains("one lamb more than once")
expect said(:single, 1, [:first(0), :stray(:placentome)]).contains("not every tag")
expect said(:empty, 0, []).contains("too soon")
expect said(:twins, 2, []).contains("a guess")
expect said(:twins, 2, [:first(1)]).contains("didn't show me every lamb")
expect said(:empty, 1, []).contains("the mart")
expect said(:single, 0, [:stray(:bladder)]).contains("no lamb in her")
expect said(:twins, 3, [:first(0), :first(1)]).contains("more than you called")
expect said(:twins, 1, [:first(0), :repeat(0, 0)]).contains("same lamb twice")
expect said(:twins, 1, [:first(0)]).contains("fewer than you called")

// A tag may be under the wool, where the probe can't be slid to it.
test "she never says to slide from tag to tag on a hill ewe, or to sweep her in straight lines" {
  lambs = each(1, 2)
  expect said(:twins, lambs, [:first(0), :repeat(0, 0)]).contains("Slide from tag to tag")
  words = said(:twins, lambs, [:first(0), :repeat(0, 0)], kind: :hill)
  expect words.contains("Tilt the beam from tag to tag") and not words.contains("Slide")
  expect farewell(0, :clipped).contains("straight lines")
    and farewell(0, :hill).contains("tilt forward")
}
