import ../rules/probe { Spot, beams, steps }
import ../rules/region { Cell, cell_count }
import ../rules/space { Bounds }
import ./camera { Camera }

// Whether a place is within the letters of "udder", which is the longer word.
fn is_under(label: Label, at: Place) -> Bool {
  (at.x - label.middle.x).abs() < 19.0 and (at.y - label.middle.y).abs() < 8.0
}

test "however the model is turned and the probe held, its labels are in sight and clear of it" (
  yaw: u8,
  pitch: u8,
  held: Probe,
  spots: [Spot; 6],
) {
  lens = Camera { yaw: F64(yaw) * 360.0 / 256.0, pitch: F64(pitch % 91) }.lens()
  probe = Probe { ..held, depth: each(held.depth, 240) }
  tags = spots.map(spot => probe.point_at(spot))

  var drawn = List<Point>()
  for index in 0..cell_count {
    center = Cell.from_index(index).center()
    drawn.append(Bounds { low: center - 7.5, high: center + 7.5 }.corners())
  }

  for beam in 0..beams by 2 {
    for step in 0..steps by 3 { drawn.push(probe.point_at(Spot { beam, step })) }
  }

  [udder, head] = end_labels(lens, probe, tags) else panic("there should be two")
  covered = flattened(drawn, lens) + pin_heads(flattened(tags, lens), pin_scale, clear_frame)
  for label in [udder, head] {
    expect label.middle.x.abs() < 226.0 and -132.0 < label.middle.y < 87.0
    expect not covered.any(at => is_under(label, at))
  }

  apart = (udder.middle - head.middle).abs()
  expect apart.x > 38.0 or apart.y > 16.0
}

test "from the side, each label is at its own end" {
  [udder, head] = end_labels(Camera { yaw: -90.0, pitch: 0.0 }.lens(), Probe {}, [])
    else panic("there should be two")
  expect udder.text == "udder" and udder.middle.x < -105.0 and udder.end.x.is_near(-105.0, 0.01)
  expect head.text == "head" and head.middle.x > 105.0 and head.end.x.is_near(105.0, 0.01)
}
