import ../rules/anatomy { Anatomy, Part }
import ../rules/shape { Shape }
import ../rules/slice { cut }
import ../rules/space { point }
import ../rules/tissue { Tissue }

// At this depth a step is a millimetre.
const centered = Probe { y: 100, depth: 208 }

// An image of a ball that reaches from 60 to 100 mm below the probe.
fn image_of(tissue: Tissue, is_beat: Bool = false) -> List<F64> {
  ball = Part { shape: Shape.ball(point(0.0, 100.0, 80.0), 20.0), matter: Matter { tissue } }
  brightness(cut(Anatomy { lamb_count: 0, parts: [ball] }, centered), centered, is_beat: is_beat)
}

fn patch(image: [F64], beam: Int, step: Int) -> List<F64> {
  var found = List<F64>()
  for near in beam - 8..beam + 8 { found.extend(image[near * steps + step..][..10]) }
  found
}

fn mean(values: [F64]) -> F64 { values.sum() / F64(values.size) }

test "fluid is dark, and what's behind it is brighter than what's beside that" {
  image = image_of(:fluid)
  expect mean(patch(image, 96, 75)) < 0.06
  expect mean(patch(image, 96, 130)) > 1.1 * mean(patch(image, 30, 130))
}

test "bone is bright where the sound meets it, and casts a shadow" {
  image = image_of(:bone)
  expect mean(patch(image, 96, 60)) > 1.5 * mean(patch(image, 30, 60))
  expect mean(patch(image, 96, 130)) < 0.2 * mean(patch(image, 30, 130))
}

test "gas casts a shadow too" {
  image = image_of(:gas)
  expect mean(patch(image, 96, 130)) < 0.2 * mean(patch(image, 30, 130))
}

test "even tissue is grainy, and has the same grain each time" {
  grain = patch(image_of(:gut), 96, 75)
  expect (grain.max() else 0.0) > 1.5 * (grain.min() else 0.0)
  expect image_of(:gut) == image_of(:gut)
}

test "only a heart beats" {
  expect image_of(:heart, is_beat: true) != image_of(:heart)
  expect image_of(:stomach, is_beat: true) == image_of(:stomach)
}

test "a pocket of gas has a bright edge, and nothing shows behind even one spot of it" {
  probe = Probe { y: 100, depth: each(80, 200, 240) }
  var slice = cut(Anatomy { lamb_count: 0, parts: [] }, probe)
  for edit beam in slice { beam[50] = Matter { tissue: :gut_gas } }
  image = brightness(slice, probe)
  for beam in 0..beams {
    expect image[beam * steps + 50] > 0.8

    // Every image has a bright rim, where a beam's last spot is blurred with the next one's first.
    expect image[beam * steps..][52..steps - 1].all(level => level < 0.07)
  }

  for edit beam in slice { beam[60] = Matter { tissue: :bone, lamb: 0 } }
  expect brightness(slice, probe) == image
}
