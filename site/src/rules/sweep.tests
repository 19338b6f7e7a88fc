import ./ewe { Ewe, Plan }
import ./gas { Pocket }
import ./probe { half_angle }
import ./slice { cut }

fn cell(column: Int, row: Int, layer: Int) -> Cell {
  Cell.of(column, row, layer) else panic("there's no such cell")
}

// Slides from the udder toward the head, once at each of these distances from the midline.
pub fn swept_along(lines: [Int], depth: Int, up_to: Int = 210) -> Sweep {
  var sweep = Sweep()
  for x in lines {
    for y in 0..=up_to by 4 { sweep.add(Probe { x, y, depth }, []) }
  }

  sweep
}

test "one slice sweeps its own row, as far as its fan reaches" {
  var sweep = Sweep()
  expect sweep.percent() == 0 and sweep.missed().size == 1344
  sweep.add(Probe { y: 50, depth: 100 }, [])
  expect sweep.has(cell(6, 3, 0)) and sweep.has(cell(6, 3, 4))
  expect not sweep.has(cell(6, 2, 0)) and not sweep.has(cell(6, 4, 0))

  // One is too deep, and the other is beside the narrow top of the fan.
  expect not sweep.has(cell(6, 3, 5)) and not sweep.has(cell(0, 3, 0))
}

test "a tilted slice sweeps rows that are farther ahead the deeper they are" {
  var sweep = Sweep()
  sweep.add(Probe { y: 50, tilt: 30, depth: 200 }, [])
  expect sweep.has(cell(6, 4, 0)) and sweep.has(cell(6, 8, 7)) and not sweep.has(cell(6, 3, 7))
}

test "two deep passes sweep the region, but not one, nor two shallow ones" {
  expect swept_along([-45, 45], 160).is_complete()
  expect not swept_along([0], 240).is_complete()
  expect swept_along([-45, 45], 120).missed().any(it => it.layer == 7)
}

test "the percentage is of the cells that are swept" {
  half = swept_along([-45, 45], 160, up_to: 104)
  expect half.percent() == 50 and half.missed().size == 672
  expect half.missed().all(it => it.row >= 7)
}

test "a cell is swept even if the slices only clip its corner" {
  for depth in [150, 160] { expect swept_along([-23, 23], depth).percent() == 100 }
}

// `angle` and `range` pick any point of the fan, whether or not a spot falls on it.
test "a fan that gets 1.3 mm into a cell sweeps it" (probe: Probe, angle: u8, range: u8) {
  ray = probe.fan().ray((F64(angle) / 127.5 - 1.0) * half_angle)
  var sweep = Sweep()
  sweep.add(probe, [])
  for part in 0..40 {
    at = ray.from + ray.span * ((F64(part) + F64(range) / 255.0) / 40.0)
    crossed = cell_at(at) else continue
    if (at - crossed.center()).max_abs_component() <= 7.5 - 1.3 { expect sweep.has(crossed) }
  }
}

// A slow model, which reads each beam of the image itself as far as its first spot of gas.
test "a slice sweeps just the cells that it has a spot in, in front of any gas" (
  plan: Plan,
  pocket: Pocket,
  held: Probe,
) {
  ewe = Ewe(Plan {
    ..plan,
    kind: :hill,
    pockets: plan.pockets[..min(2, plan.pockets.size)] + [pocket],
  })

  // The probe is near the pocket, since most slices would miss it.
  probe = Probe { ..held, x: pocket.x + held.x / 4, y: pocket.y + held.y / 8 - 13 }
  var seen = Set<Cell>(), sweep = Sweep()
  for beam, matters in cut(ewe.anatomy, probe) {
    for step in 0..steps {
      if matters[..step].any(matter => matter.tissue == :gut_gas) { break }
      if cell_at(probe.point_at(Spot { beam, step })) is some(found) { seen.add(found) }
    }
  }

  sweep.add(probe, ewe.pockets)
  expect sweep.missed().size == 1344 - seen.size and seen.all(it => sweep.has(it))
}
