import ../rules/anatomy { Matter, Part }
import ../rules/ewe { Ewe }
import ../rules/flock { demonstration_plan }
import ../rules/probe { Spot }
import ../rules/shape { Shape }
import ../rules/tags { judge }
import ../rules/tissue { Tissue }
import ./drawing { Place }
import ./sector { pixel_of, spot_at, width }

// Where the pixels that pass a test of their red, green and blue are, on average.
fn middle_of(picture: Picture, is_wanted: fn([u8]) -> Bool) -> Place {
  var found = List<Place>()
  for i, color in picture.pixels.chunks(4).list() {
    if color[3] > 0 and is_wanted(color) { found.push(Dot { x: i % width, y: i / width }.middle()) }
  }

  Place { x: found.sum(it => it.x) / F64(found.size), y: found.sum(it => it.y) / F64(found.size) }
}

// A lamb that's only a ball, some 40 pixels wide, at a spot of this probe's image.
fn ball_at(probe: Probe, spot: Spot, tissue: Tissue) -> Anatomy {
  shape = Shape.ball(probe.point_at(spot), F64(probe.depth) / 20.0)
  Anatomy { lamb_count: 1, parts: [Part { shape, matter: Matter { tissue, lamb: 0 } }] }
}

test "however the probe is held, a thing is drawn where a click tags it" (
  probe: Probe,
  is_left: Bool,
) {
  spot = Spot { beam: if is_left { 40 } else { 130 }, step: 150 }
  anatomy = ball_at(probe, spot, :fluid)
  dark = middle_of(scan(anatomy, probe, false, false), color => color[1] < 20)
  expect dark.x.is_near(pixel_of(spot).x, 2.0) and dark.y.is_near(pixel_of(spot).y, 2.0)

  clicked = spot_at(dark) else panic("that's outside the fan")
  expect judge(anatomy, [Tag { probe, spot: clicked }]) == [:first(0)]
}

const oblique = Probe { x: -8, y: 90, tilt: -18, turn: 10, depth: 140 }

test "until the lambs are colored in, the image doesn't say what belongs to one" {
  twins = Ewe(demonstration_plan).anatomy
  unowned = Anatomy {
    lamb_count: 0,
    parts: twins.parts.map(part => Part { ..part, matter: Matter { tissue: part.matter.tissue } }),
  }

  expect scan(twins, oblique, false, false) == scan(unowned, oblique, false, false)
  expect scan(twins, oblique, false, true) != scan(unowned, oblique, false, true)
}

test "each lamb has a color of its own" {
  tints = [tint_of(0), tint_of(1), tint_of(2)]
  expect tints[0].red > tints[0].green > tints[0].blue
  expect tints[1].blue > tints[1].green > tints[1].red
  expect tints[2].red > tints[2].blue > tints[2].green
}
