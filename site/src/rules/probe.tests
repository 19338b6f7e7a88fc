const far_middle = Spot { beam: beams / 2, step: steps - 1 }
const far_right = Spot { beam: beams - 1, step: steps - 1 }

fn is_near(a: Point, b: Point) -> Bool { (a - b).length() < 2.0 }

test "sliding, tilting, turning and the depth each move the slice as they should" {
  probe = Probe { x: 20, y: 100, depth: 200 }
  expect is_near(probe.point_at(far_middle), point(20.0, 100.0, 200.0))
  expect is_near(probe.point_at(far_right), point(173.2, 100.0, 128.6))
  expect is_near(probe.nudged(depth: -100).point_at(far_middle), point(20.0, 100.0, 100.0))
  expect is_near(probe.nudged(tilt: 30).point_at(far_middle), point(20.0, 200.0, 173.2))
  expect is_near(probe.nudged(tilt: 70).point_at(far_middle), point(20.0, 287.9, 68.4))
  expect is_near(probe.nudged(turn: 90).point_at(far_right), point(20.0, 253.2, 128.6))
  expect is_near(probe.nudged(tilt: 30, turn: 90).point_at(far_middle), point(-80.0, 100.0, 173.2))
}

test "a fan is flat, and isn't stretched" (probe: Probe, spot: Spot) {
  fan = probe.fan()
  offset = probe.point_at(spot) - fan.apex
  expect offset.dot(fan.right.cross(fan.down)).abs() < 1e-9
  expect (offset.length() - range_of(spot.step) * F64(probe.depth)).abs() < 1e-9
}

test "a nudge stops at the end of each control" {
  expect Probe {}.nudged(x: 999, y: -1, tilt: -99, turn: 999, depth: 999)
    == Probe { x: 105, y: 0, tilt: -70, turn: 90, depth: 240 }
}

// Turns the point (a, b) about the origin.
fn rotated(a: F64, b: F64, degrees: Int) -> (F64, F64) {
  angle = F64(degrees).to_radians()
  (a * angle.cos() - b * angle.sin(), a * angle.sin() + b * angle.cos())
}

test "a spot is where an upright fan has it, once that's tilted, turned and slid" (
  probe: Probe,
  spot: Spot,
) {
  angle = (100.0 * (F64(spot.beam) + 0.5) / 192.0 - 50.0).to_radians()
  range = F64(probe.depth) * (F64(spot.step) + 0.5) / 208.0
  (z, ahead) = rotated(range * angle.cos(), 0.0, probe.tilt)
  (x, y) = rotated(range * angle.sin(), ahead, probe.turn)
  expect (probe.point_at(spot) - point(F64(probe.x) + x, F64(probe.y) + y, z)).length() < 1e-9
}

test "the spot that's nearest to a spot's place is that spot" (probe: Probe, spot: Spot) {
  expect probe.fan().spot_near(probe.point_at(spot)) == spot
}
