// The body of an unborn lamb, built from eggs, rods and rings.
import ./anatomy { Lamb, Matter, Part }
import ./shape { Form, Shape }
import ./space { Axes, Point, point }
import ./tissue { Tissue }

// How a lamb lies. Its center is the middle of its trunk, its head is ahead, and its back is up.
// The offsets and sizes in this file are shares of its length from crown to rump.
pub data Fetus { center: Point, axes: Axes, length: F64 }

fn Fetus.at(self, offset: Point) -> Point { @center + @axes.apply(offset * @length) }

// The head reaches farther from the center than the rump does, so this is a little ahead of it.
pub fn Fetus.middle_of_body(self) -> Point { @at(point(0.0, 0.1, 0.0)) }

fn Fetus.solid(self, offset: Point, radii: Point, form: Form = :egg) -> Shape {
  Shape(@at(offset), radii * @length, axes: @axes, form: form)
}

fn Fetus.ball(self, offset: Point, radius: F64) -> Shape {
  Shape.ball(@at(offset), radius * @length)
}

fn Fetus.rod(self, from: Point, to: Point, radius: F64) -> Shape {
  Shape.rod(@at(from), @at(to), radius * @length)
}

// What's innermost comes first, since the earliest part wins.
pub fn Fetus.parts(self, lamb: Lamb) -> List<Part> {
  claim every part in result { part.matter.lamb == lamb }

  made_of(:brain, lamb, [@skull().grown_by(-0.018 * @length)])
    + made_of(:bone, lamb, @skeleton())
    + made_of(:heart, lamb, [@ball(point(0.0, 0.12, -0.03), 0.058)])
    + made_of(:stomach, lamb, [@ball(point(0.04, -0.1, -0.04), 0.055)])
    + made_of(:flesh, lamb, @body())
}

fn made_of(tissue: Tissue, lamb: Lamb, shapes: [Shape]) -> List<Part> {
  shapes.map(shape => Part { shape, matter: Matter { tissue, lamb } })
}

const trunk_radii = point(0.165, 0.34, 0.175)

pub fn Fetus.trunk(self) -> Shape { @solid(point(0.0, 0.0, 0.0), trunk_radii) }

fn Fetus.skull(self) -> Shape { @solid(point(0.0, 0.5, -0.02), point(0.105, 0.125, 0.105)) }

// The shapes that make the lamb's outline.
pub fn Fetus.body(self) -> List<Shape> {
  neck = @rod(point(0.0, 0.12, 0.03), point(0.0, 0.56, 0.03), 0.085)
  muzzle = @rod(point(0.0, 0.48, 0.02), point(0.0, 0.62, -0.28), 0.072)
  [@trunk(), neck, @skull().grown_by(0.02 * @length), muzzle] + @legs(0.042, overhang: 0.3)
}

fn Fetus.skeleton(self) -> List<Shape> {
  var bones: List<Shape> = [@skull(), @rod(point(0.0, 0.55, -0.1), point(0.0, 0.61, -0.25), 0.02)]
  for vertebra in 0..12 {
    ahead = -0.28 + 0.058 * F64(vertebra)
    bones.push(@ball(point(0.0, ahead, max(0.06, 0.135 * girth_at(ahead))), 0.019))
  }

  for rib in 0..5 {
    ahead = 0.052 * F64(rib)
    radius = 0.15 * girth_at(ahead)
    bones.push(@solid(point(0.0, ahead, 0.0), point(radius, 0.01, radius), form: :ring))
  }

  bones + @legs(0.014, overhang: 0.0)
}

// How thick the trunk is this far along it, as a share of its thickest.
fn girth_at(ahead: F64) -> F64 { max(0.0, 1.0 - (ahead / trunk_radii.y).powi(2)).sqrt() }

// The top, the knee and the foot of a foreleg and of a hind leg, on one side of the body.
const leg_joints = [
  (point(0.09, 0.19, -0.09), point(0.08, 0.14, -0.25), point(0.05, 0.29, -0.34)),
  (point(0.09, -0.2, -0.08), point(0.08, -0.11, -0.24), point(0.05, -0.25, -0.35)),
]

// Flesh has to overhang its bone, or a leg would be pinched to nothing at the knee.
fn Fetus.legs(self, radius: F64, overhang: F64) -> List<Shape> {
  var rods = List<Shape>()
  for mirror in [point(1.0, 1.0, 1.0), point(-1.0, 1.0, 1.0)] {
    for (top, knee, foot) in leg_joints {
      for (from, to) in [(top * mirror, knee * mirror), (knee * mirror, foot * mirror)] {
        rods.push(@rod(from.mix(to, -overhang), to.mix(from, -overhang), radius))
      }
    }
  }

  rods
}

// A few balls that together hold the whole lamb, for keeping other things clear of it.
pub fn Fetus.room(self) -> List<Shape> {
  [
    @ball(point(0.0, -0.17, 0.0), 0.19),
    @ball(point(0.0, 0.0, 0.0), 0.19),
    @ball(point(0.0, 0.1, 0.0), 0.172),
    @ball(point(0.0, 0.21, 0.0), 0.19),
    @ball(point(0.0, 0.48, -0.02), 0.18),
    @ball(point(0.0, 0.58, -0.19), 0.12),
    @ball(point(0.0, 0.21, -0.24), 0.2),
    @ball(point(0.0, -0.17, -0.24), 0.2),
  ]
}

// The pool of fluid that the lamb floats in.
pub fn Fetus.sac(self) -> Shape { @solid(point(0.0, 0.14, -0.09), point(0.36, 0.72, 0.43)) }
