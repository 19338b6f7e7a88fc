const origin = point(0.0, 0.0, 0.0)

test "an egg reaches as far as each of its radii" {
  egg = Shape(point(10.0, 20.0, 30.0), point(1.0, 5.0, 2.0))
  expect egg.contains(point(10.0, 24.9, 30.0)) and not egg.contains(point(10.0, 25.1, 30.0))
  expect egg.contains(point(10.9, 20.0, 30.0)) and not egg.contains(point(11.1, 20.0, 30.0))
  expect egg.contains(point(10.0, 20.0, 28.1)) and not egg.contains(point(10.9, 24.9, 30.0))
}

test "a slanted rod is whole from tip to tip, and thin" {
  rod = Shape.rod(origin, point(30.0, 40.0, 0.0), 2.0)
  expect rod.contains(point(0.3, 0.4, 0.0)) and rod.contains(point(29.7, 39.6, 0.0))
  expect not rod.contains(point(30.3, 40.4, 0.0))
  expect rod.contains(point(15.0, 20.0, 1.9)) and not rod.contains(point(19.0, 17.0, 0.0))
}

test "a cup has a bottom and a rim, and a ring has only a rim" {
  cup = Shape(origin, point(10.0, 10.0, 10.0), form: :cup)
  ring = Shape(origin, point(10.0, 2.0, 10.0), form: :ring)
  expect cup.contains(point(0.0, -5.0, 0.0)) and cup.contains(point(9.0, 2.0, 0.0))
  expect not cup.contains(point(0.0, 5.0, 0.0))
  expect ring.contains(point(0.0, 0.0, 9.0)) and not ring.contains(origin)
}

test "a shape's box never cuts a piece off it" (x: i8, y: i8, z: i8, roll: u8, form: Form) {
  axes = Axes.facing(point(F64(x), F64(y), F64(z)), roll: F64(roll))
  shape = Shape(point(1.0, 2.0, 3.0), point(9.0, 5.0, 2.0), axes: axes, form: form).grown_by(0.5)
  for i in 0..20 * 20 * 20 {
    at = shape.center + point(F64(i % 20), F64(i / 20 % 20), F64(i / 400)) - 9.5
    expect shape.contains(at) == shape.fills(at)
  }
}

test "a slanted ring keeps its edge" {
  ring = Shape(origin, point(10.0, 5.0, 10.0), axes: Axes.facing(point(0.0, 2.0, 1.0)), form: :ring)
  expect ring.contains(ring.axes.ahead * 4.9 + point(0.0, 1.0, -2.0) * (8.28 / 5.0.sqrt()))
}
