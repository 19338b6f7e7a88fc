// Makes up a ewe. The same plan always gives the same ewe.
import math { tau }
import random { Rng }
import ./anatomy { Anatomy, Lamb, LambCount, Matter, Part }
import ./fetus { Fetus }
import ./gas { Pocket, most_pockets }
import ./kind { Kind }
import ./region { Cell }
import ./shape { Shape }
import ./space { Axes, Point, point }
import ./tissue { Tissue }

// A ewe's level says how hard she is to scan, and never how many lambs she has. `spread` is the
// farthest that a lamb's center may be from the first lamb's, and `pockets` is how many of gas
// she has if she's a hill ewe.
pub table Level | days: Int | lamb_length: F64 | fat: F64 | spread: F64 | pockets: Size {
  easy          | 62        | 112.0            | 3.0      | 200.0       | 1
  middling      | 58        | 100.0            | 7.0      | 110.0       | 2
  hard          | 55        | 88.0             | 12.0     | 70.0        | 3
}

pub data Plan {
  seed: u32,
  level: Level,
  lamb_count: LambCount,
  kind: Kind = :clipped,
  pockets: List<Pocket> = [],
} where pockets.size <= if kind == :hill { most_pockets } else { 0 }

pub data Ewe {
  level: Level,
  kind: Kind,
  pockets: List<Shape>,
  fetuses: List<Fetus>,
  anatomy: Anatomy,
}

pub fn Ewe.new(plan: Plan) -> Ewe {
  claim result.anatomy.lamb_count == plan.lamb_count and result.fetuses.size == plan.lamb_count
  claim result.kind == plan.kind

  // Her pockets are just the plan's, whatever lambs she has, and they displace all else.
  claim result.pockets == plan.pockets.map(pocket => pocket.shape())
  claim every at: Point {
    if result.pockets.any(pocket => pocket.contains(at)) {
      result.anatomy.matter_at(at) == Matter { tissue: :gut_gas }
    }
  }

  // A tag can't find a lamb that the right call leaves out, so an empty ewe has none anywhere.
  claim every at: Point {
    if result.anatomy.matter_at(at).lamb is some(lamb) { lamb < plan.lamb_count }
  }

  var rng = random.new(plan.seed)
  fetuses = place_lambs(plan, edit rng)

  pockets = plan.pockets.map(pocket => pocket.shape())
  var parts = pockets.map(pocket => part(:gut_gas, pocket))
  for i, fetus in fetuses {
    parts.append(fetus.parts(Lamb.of(i) else panic("too many lambs")))
  }

  parts.append(belly_wall(plan.level))
  parts.append(if fetuses.is_empty() { empty_womb(edit rng) } else { womb(fetuses, edit rng) })
  parts.append(other_organs(edit rng))
  Ewe {
    level: plan.level,
    kind: plan.kind,
    pockets,
    fetuses,
    anatomy: Anatomy { lamb_count: plan.lamb_count, parts },
  }
}

fn between(edit rng: Rng, low: F64, high: F64) -> F64 { low + (high - low) * rng.float() }

fn any_direction(edit rng: Rng) -> Point {
  point(rng.normal(), rng.normal(), rng.normal()).normalize_or_zero()
}

fn anywhere_in(edit rng: Rng, low: Point, high: Point) -> Point {
  low + (high - low) * point(rng.float(), rng.float(), rng.float())
}

fn part(tissue: Tissue, shape: Shape) -> Part { Part { shape, matter: Matter { tissue } } }

fn lined(tissue: Tissue, shapes: [Shape], thickness: F64) -> List<Part> {
  claim every own in result { own.matter.lamb is none }

  shapes.map(shape => part(tissue, shape))
    + shapes.map(shape => part(:lining, shape.grown_by(thickness)))
}

// Lambs are tried at random until they fit. The first may leave no room for the others, so after
// many tries this starts again.
fn place_lambs(plan: Plan, edit rng: Rng) -> List<Fetus> {
  claim result.size == plan.lamb_count
  claim every i, fetus in result {
    every ball in fetus.room() {
      region.bounds.contains(ball.bounds.low)
        and region.bounds.contains(ball.bounds.high)
        and every j in 0..i {
          every other in result[j].room() {
            (ball.center - other.center).length() >= ball.radii.x + other.radii.x
          }
        }
    }
  }

  var placed = List<Fetus>(), tries = 0
  while placed.size < plan.lamb_count {
    tries += 1
    if tries % 500 == 0 { placed.clear() }
    fetus = random_fetus(plan.level, edit rng)
    is_near = placed.is_empty() or (placed[0].center - fetus.center).length() <= plan.level.spread
    if is_near and fetus.room().all(ball => is_in_region(ball) and is_clear_of(ball, placed)) {
      placed.push(fetus)
    }
  }

  placed
}

// A lamb is centered on a cell, and is fat enough to fill it. So no sweep that reaches every cell
// can pass a lamb by.
fn random_fetus(level: Level, edit rng: Rng) -> Fetus {
  cell = Cell {
    column: rng.below(region.columns),
    row: rng.below(region.rows),
    layer: rng.below(region.layers),
  }

  heading = between(edit rng, 0.0, tau)
  direction = point(heading.cos(), heading.sin(), between(edit rng, -0.4, 0.4))
  Fetus {
    center: cell.center(),
    axes: Axes.facing(direction, roll: between(edit rng, 0.0, tau)),
    length: level.lamb_length * between(edit rng, 0.96, 1.04),
  }
}

fn is_in_region(shape: Shape) -> Bool {
  region.bounds.contains(shape.bounds.low) and region.bounds.contains(shape.bounds.high)
}

fn is_clear_of(ball: Shape, fetuses: [Fetus]) -> Bool {
  fetuses.all(fetus => fetus.room().all(other => {
    (ball.center - other.center).length() >= ball.radii.x + other.radii.x
  }))
}

// Skin, fat and two sheets of muscle. Each is a very wide egg, of which only the lower half is
// seen.
fn belly_wall(level: Level) -> List<Part> {
  claim every own in result { own.matter.lamb is none }

  sheets: List<(Tissue, F64)> = [
    (:belly_wall, 4.0),
    (:fat, 4.0 + level.fat),
    (:belly_wall, 8.0 + level.fat),
    (:fat, 11.0 + level.fat),
    (:lining, 13.0 + level.fat),
  ]
  sheets.map(((tissue, depth)) => {
    part(tissue, Shape(point(0.0, 105.0, 0.0), point(420.0, 520.0, depth)))
  })
}

// Two of the pools hold no lamb, so counting pools doesn't count lambs.
fn womb(fetuses: [Fetus], edit rng: Rng) -> List<Part> {
  claim every own in result { own.matter.lamb is none }

  var pools = fetuses.map(fetus => fetus.sac())
  for _ in 0..2 {
    from = fetuses[rng.below(fetuses.size)].center
    to = anywhere_in(edit rng, point(-90.0, 30.0, 50.0), point(90.0, 200.0, 130.0))
    pools.push(Shape.rod(from.mix(to, -0.1), to + any_direction(edit rng) * 25.0, 24.0))
  }

  placentomes(pools, fetuses, edit rng) + lined(:fluid, pools, 3.0)
}

// Placentomes are the buttons of placenta that stud the womb's wall. They're what a beginner most
// often takes for a lamb.
fn placentomes(pools: [Shape], fetuses: [Fetus], edit rng: Rng) -> List<Part> {
  var cups = List<Shape>()
  for pool in pools {
    for _ in 0..40 {
      outward = pool.axes.apply(any_direction(edit rng) * pool.radii)
      radius = between(edit rng, 8.0, 11.5)
      radii = point(radius, radius * 0.7, radius)
      cup = Shape(pool.center + outward * 0.88, radii, axes: Axes.facing(-outward), form: :cup)
      is_on_wall = not pools.any(other => other.contains(pool.center + outward * 1.05))
      is_alone = cups.all(other => (other.center - cup.center).length() > 23.0)
      if is_on_wall and is_alone and is_clear_of(cup, fetuses) { cups.push(cup) }
    }
  }

  cups.map(cup => part(:placentome, cup))
}

fn empty_womb(edit rng: Rng) -> List<Part> {
  fork = anywhere_in(edit rng, point(-15.0, 35.0, 75.0), point(15.0, 55.0, 100.0))
  horns = [-1.0, 1.0].map(side => Shape.rod(fork, fork + point(side * 35.0, 55.0, -10.0), 9.0))
  lined(:womb, horns, 2.0)
}

// The rumen and the pelvis lie beyond the region, so that their shadows never fall on it.
fn other_organs(edit rng: Rng) -> List<Part> {
  claim every own in result { own.matter.lamb is none }

  bladder = Shape(
    anywhere_in(edit rng, point(-15.0, -20.0, 55.0), point(15.0, -5.0, 75.0)),
    point(28.0, 34.0, 22.0) * between(edit rng, 0.8, 1.2),
  )
  var organs = lined(:bladder, [bladder], 2.0) + [
    part(:rumen, Shape(point(95.0, 215.0, 215.0), point(95.0, 120.0, 60.0))),
    part(:pelvis, Shape.rod(point(-20.0, -70.0, 90.0), point(-125.0, 10.0, 215.0), 11.0)),
    part(:pelvis, Shape.rod(point(20.0, -70.0, 90.0), point(125.0, 10.0, 215.0), 11.0)),
  ]
  for _ in 0..44 {
    middle = anywhere_in(edit rng, point(-170.0, 20.0, 35.0), point(170.0, 280.0, 200.0))
    half = any_direction(edit rng) * between(edit rng, 30.0, 60.0)
    gut = Shape.rod(middle - half, middle + half, between(edit rng, 8.0, 14.0))
    organs.append(lined(:gut_contents, [gut], 2.0))
  }

  organs
}
