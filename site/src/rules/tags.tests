import ./anatomy { Part }
import ./shape { Shape }
import ./space { point }

fn ball(y: F64, z: F64, radius: F64, matter: Matter) -> Part {
  Part { shape: Shape.ball(point(0.0, y, z), radius), matter }
}

// One lamb lies right under the other, and they touch at a depth of 80 mm.
pub fn stacked_twins() -> Anatomy {
  Anatomy {
    lamb_count: 2,
    parts: [
      ball(100.0, 60.0, 20.0, Matter { tissue: :flesh, lamb: 0 }),
      ball(100.0, 100.0, 20.0, Matter { tissue: :flesh, lamb: 1 }),
      ball(100.0, 80.0, 60.0, Matter { tissue: :fluid }),
    ],
  }
}

// A tag on the middle beam, this many millimetres from the probe.
pub fn tag_at(y: Int, range: Int, tilt: Int = 0) -> Tag {
  Tag { probe: Probe { y, tilt, depth: 208 }, spot: Spot { beam: 96, step: range } }
}

expect judge(stacked_twins(), []) == []

test "tags that are far apart on one lamb are repeats, and close ones on two lambs aren't" {
  tags = [tag_at(100, 81), tag_at(100, 78), tag_at(100, 42), tag_at(100, 130), tag_at(115, 60)]
  expect judge(stacked_twins(), tags)
    == [:first(1), :first(0), :repeat(0, 1), :stray(:fluid), :repeat(0, 1)]
}

test "a lamb that's seen again from another angle is a repeat" {
  expect judge(stacked_twins(), [tag_at(100, 100), tag_at(42, 115, tilt: 30)])
    == [:first(1), :repeat(1, 0)]
}

test "two tags on the same fluid aren't repeats" {
  expect judge(stacked_twins(), [tag_at(100, 130), tag_at(100, 130)])
    == [:stray(:fluid), :stray(:fluid)]
}
