import ./space { Bounds }

// The middle of a shape, and its six tips.
fn landmarks(shape: Shape) -> List<Point> {
  var found: List<Point> = [shape.center]
  for way in [point(1.0, 0.0, 0.0), point(0.0, 1.0, 0.0), point(0.0, 0.0, 1.0)] {
    reach = shape.axes.apply(way * shape.radii * 0.999)
    found.extend([shape.center + reach, shape.center - reach])
  }

  found
}

test "a plan always gives the same ewe, with just the lambs that it asks for" (plan: Plan) {
  ewe = Ewe(plan)
  expect ewe == Ewe(plan)
  lambs = Set.of(ewe.anatomy.parts.filter_map(part => part.matter.lamb))
  expect ewe.anatomy.lamb_count == plan.lamb_count and lambs.size == plan.lamb_count
  expect lambs.all(lamb => lamb < plan.lamb_count)
}

test "every lamb fills a whole cell, so a full sweep can't miss it" (plan: Plan) {
  ewe = Ewe(plan)
  for lamb, fetus in ewe.fetuses {
    expect region.cell_at(fetus.center)?.layer != 0
    middle = (region.cell_at(fetus.center) else panic("a lamb is outside the region")).center()
    cell = Bounds { low: middle - region.cell_size / 2.0, high: middle + region.cell_size / 2.0 }

    // A trunk is convex, so if it holds the corners it holds the cell.
    for corner in cell.corners() {
      expect fetus.trunk().contains(corner) and ewe.anatomy.matter_at(corner).lamb == lamb
    }
  }
}

test "each lamb is inside the region, and nothing else is in its place" (plan: Plan) {
  ewe = Ewe(plan)
  for lamb, fetus in ewe.fetuses {
    for at in fetus.body().flat_map(landmarks) {
      expect region.bounds.contains(at) and ewe.anatomy.matter_at(at).lamb == lamb
      expect fetus.room().any(ball => ball.contains(at))
    }
  }
}

test "three big lambs always find room" (seed: u32) {
  expect Ewe(Plan { seed, level: :easy, lamb_count: 3 }).fetuses.size == 3
}

// Points all over the outside of a shape.
fn surface(shape: Shape, seed: u32) -> List<Point> {
  var rng = random.new(seed), found = List<Point>()
  for _ in 0..500 {
    found.push(shape.center + shape.axes.apply(any_direction(edit rng) * shape.radii))
  }

  found
}

// Rooms are proved to be apart and inside the region, so this carries that over to the lambs.
test "every bit of a lamb is inside its room" (seed: u32, level: Level) {
  fetus = Ewe(Plan { seed, level, lamb_count: 1 }).fetuses[0]
  room = fetus.room()
  for at in fetus.parts(0).flat_map(piece => surface(piece.shape, seed)) {
    expect room.any(ball => ball.contains(at))
  }
}

test "the top of a lamb's back, between its middle and its shoulders, is inside its room" {
  fetus = Fetus { center: point(0.0, 0.0, 0.0), axes: space.upright, length: 100.0 }
  back = point(0.0, 10.5, 16.6)
  expect fetus.trunk().contains(back) and fetus.room().any(ball => ball.contains(back))
}

test "a lamb is fat enough to fill its cell whichever way it lies" (seed: u32, level: Level) {
  var rng = random.new(seed)
  for _ in 0..100 {
    trunk = random_fetus(level, edit rng).trunk()
    expect region.cell_at(trunk.center)?.center() == trunk.center
    expect min(trunk.radii.x, min(trunk.radii.y, trunk.radii.z)) > point(7.5, 7.5, 7.5).length()
  }
}

// Every beam starts level with the region and goes down, so it can't come back from either place.
test "but for her pockets, the ewe's own gas and bone are all below the region or behind it" (
  plan: Plan,
) {
  parts = Ewe(plan).anatomy.parts[plan.pockets.size..]
  blocking = parts.filter(it => it.matter.lamb is none and it.matter.tissue.loss > 0.01)
  expect blocking.size == 3
  for at in blocking.flat_map(it => surface(it.shape, plan.seed)) {
    expect at.z > 150.0 or at.y < 0.0
  }
}

test "pockets displace what was there, and change nothing else" (plan: Plan, pocket: Pocket) {
  clipped = Ewe(Plan { ..plan, kind: :clipped, pockets: [] })
  hill = Ewe(Plan { ..plan, kind: :hill, pockets: [pocket] })
  expect hill.fetuses == clipped.fetuses and hill.anatomy.parts[1..] == clipped.anatomy.parts
  expect clipped.anatomy.parts.all(it => it.matter.tissue != :gut_gas)
  for at in landmarks(pocket.shape()) {
    expect hill.anatomy.matter_at(at) == Matter { tissue: :gut_gas } and at.z < region.bounds.low.z
  }
}
