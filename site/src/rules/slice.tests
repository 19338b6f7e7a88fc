import ./ewe { Ewe, Plan }
import ./region
import ./sweep { Sweep }

test "a slice along the ewe agrees with one across her, where the two meet" {
  twins = Ewe(Plan { seed: 7, level: :easy, lamb_count: 2 })
  over = twins.fetuses[1].center
  across = Probe { x: over.x.to_int_clamped(-90, 90), y: over.y.to_int_clamped(0, 210), depth: 160 }
  first = cut(twins.anatomy, across)[beams / 2]
  second = cut(twins.anatomy, across.nudged(turn: 90))[beams / 2]
  expect first.any(matter => matter.lamb == 1)

  // No beam is exactly in the middle, so the two may differ by a step at the edge of a part.
  for step in 1..steps - 1 {
    if first[step - 1].lamb == 1 and first[step + 1].lamb == 1 { expect second[step].lamb == 1 }
  }
}

test "no shadow of the ewe's rumen or pelvis falls on the region" (plan: Plan, probe: Probe) {
  inside = Ewe(plan).anatomy
  for beam in 0..beams by 16 {
    ray = probe.fan().ray(angle_of(beam))
    blocked =
      trace_beam(inside, ray).find_where(matter => matter.tissue is :rumen | :pelvis) else steps
    for step in blocked..steps { expect region.cell_at(ray.at(step)) is none }
  }
}

test "a slide can't sweep a lamb's cell without showing that lamb" (plan: Plan, held: Probe) {
  ewe = Ewe(plan)
  for lamb, fetus in ewe.fetuses {
    cell = region.cell_at(fetus.center) else panic("a lamb is outside the region")

    // The first slice to reach the cell is the one that only just clips it.
    for y in 0..=210 by 4 {
      probe = Probe { ..held, y }
      var sweep = Sweep()
      sweep.add(probe, ewe.pockets)
      if not sweep.has(cell) { continue }
      expect cut(ewe.anatomy, probe).any(beam => beam.any(matter => matter.lamb == lamb))
      break
    }
  }
}
