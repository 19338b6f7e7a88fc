import ../rules/anatomy { Anatomy, Part }
import ../rules/probe { Spot }
import ../rules/shape { Shape }
import ../rules/slice { cut }
import ../rules/space { point }
import ../rules/tissue { Tissue }

// At this depth a step is a millimetre.
const centered = Probe { y: 100, depth: 208 }

// An image of a ball that reaches from 60 to 100 mm below the probe.
fn image_of(tissue: Tissue, is_beat: Bool = false) -> List<F64> {
  ball = Part { shape: Shape.ball(point(0.0, 100.0, 80.0), 20.0), matter: Matter { tissue } }
  brightness(cut(Anatomy { lamb_count: 0, parts: [ball] }, centered), centered, is_beat: is_beat)
}

fn patch(image: [F64], beam: Int, step: Int) -> List<F64> {
  var found = List<F64>()
  for near in beam - 8..beam + 8 { found.extend(image[near * steps + step..][..10]) }
  found
}

fn mean(values: [F64]) -> F64 { values.sum() / F64(values.size) }

test "fluid is dark, and what's behind it is brighter than what's beside that" {
  image = image_of(:fluid)
  expect mean(patch(image, 96, 75)) < 0.06
  expect mean(patch(image, 96, 130)) > 1.1 * mean(patch(image, 30, 130))
}

test "bone is bright where the sound meets it, and casts a shadow" {
  image = image_of(:bone)
  expect mean(patch(image, 96, 60)) > 1.5 * mean(patch(image, 30, 60))
  expect mean(patch(image, 96, 130)) < 0.2 * mean(patch(image, 30, 130))
}

test "the rumen casts a shadow too" {
  image = image_of(:rumen)
  expect mean(patch(image, 96, 130)) < 0.2 * mean(patch(image, 30, 130))
}

test "even tissue is grainy, and has the same grain each time" {
  grain = patch(image_of(:gut), 96, 75)
  expect (grain.max() else 0.0) > 1.5 * (grain.min() else 0.0)
  expect image_of(:gut) == image_of(:gut)
}

test "only a heart beats" {
  expect image_of(:heart, is_beat: true) != image_of(:heart)
  expect image_of(:stomach, is_beat: true) == image_of(:stomach)
}

test "a pocket of gas has a bright edge, and nothing shows behind even one spot of it" {
  probe = Probe { y: 100, depth: each(80, 200, 240) }
  var slice = cut(Anatomy { lamb_count: 0, parts: [] }, probe)
  for edit beam in slice { beam[50] = Matter { tissue: :gut_gas } }
  image = brightness(slice, probe)
  for beam in 0..beams {
    expect image[beam * steps + 50] > 0.8
    expect image[beam * steps..][52..steps].all(level => level < 0.07)
  }

  for edit beam in slice { beam[60] = Matter { tissue: :bone, lamb: 0 } }
  expect brightness(slice, probe) == image
}

fn filled_with(tissue: Tissue) -> Slice {
  List.filled(beams, List.filled(steps, Matter { tissue }))
}

test "a thing shows only where it is, and in the shadow behind it" (
  probe: Probe,
  tissue: Tissue,
  anywhere: Spot,
) {
  set_time_limit(2m)
  plain = brightness(filled_with(:gut), probe)
  for spot in [anywhere, Spot { ..anywhere, step: 0 }, Spot { ..anywhere, step: steps - 1 }] {
    var slice = filled_with(:gut)
    slice[spot.beam][spot.step] = Matter { tissue }
    for i, level in brightness(slice, probe) {
      is_reached = (i / steps - spot.beam).abs() <= 2 and i % steps >= spot.step - 1
      if not is_reached { expect level == plain[i] }
    }
  }
}

// The womb takes nothing out of the beam, and the grain evens out over many slices.
test "even tissue is as bright along each edge of the fan as it is just inside" {
  set_time_limit(2m)
  depth = each(80, 160, 240)
  var by_beam = List.filled(beams, 0.0), by_step = List.filled(steps, 0.0)
  for y in 0..=210 by 2 {
    for i, level in brightness(filled_with(:womb), Probe { y, depth }) {
      by_beam[i / steps] += level
      by_step[i % steps] += level
    }
  }

  for inward in [by_beam, by_beam.reversed(), by_step.reversed()] {
    for level in inward[..3] { expect (level / mean(inward[3..8])).is_near(1.0, 0.03) }
  }
}
