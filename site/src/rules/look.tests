import ./ewe { Plan }
import ./exam { Exam, Move, follow, tagged_through_gas, tilting_route }
import ./flock { members }
import ./gas { Pocket }
import ./marks { right_call }
import ./probe { beams, steps }
import ./region { Cell, cell_at, cell_count }
import ./slice { cut }

// The spots of the image that are in a lamb's trunk, and have no gas in front of them.
fn trunk_spots(ewe: Ewe, lamb: Int, probe: Probe) -> List<Spot> {
  (trunk, slice) = (ewe.fetuses[lamb].trunk(), cut(ewe.anatomy, probe))
  var spots = List<Spot>()
  for beam in 0..beams {
    for step in 0..steps {
      if slice[beam][step].tissue == :gut_gas { break }
      spot = Spot { beam, step }
      if slice[beam][step].lamb == lamb and trunk.contains(probe.point_at(spot)) {
        spots.push(spot)
      }
    }
  }

  spots
}

test "Look stays on the bare skin, and shows each twin's trunk past the gas" {
  var exam = tagged_through_gas()
  ewe = copy exam.ewe
  for lamb, fetus in ewe.fetuses {
    goal = view_of(fetus, ewe)
    while exam.probe != goal {
      next = exam.probe.step_toward(goal)
      expect next.y <= 90
      exam.apply(:place(next))
    }

    expect trunk_spots(ewe, lamb, exam.probe).size > 500
  }
}

test "Look shows plenty of any hill lamb's trunk" (plan: Plan, pockets: [Pocket; 3]) {
  ewe = Ewe(Plan { ..plan, kind: :hill, pockets })
  for lamb, fetus in ewe.fetuses {
    probe = view_of(fetus, ewe)
    expect probe.y <= 90 and trunk_spots(ewe, lamb, probe).size > 200
  }
}

test "Look goes straight over a clipped ewe's lamb" (plan: Plan) {
  ewe = Ewe(Plan { ..plan, kind: :clipped, pockets: [] })
  expect ewe.fetuses.all(fetus => view_of(fetus, ewe) == view_from_above(fetus))
}

test "the view from above passes through a lamb's middle and along its length" (plan: Plan) {
  for fetus in Ewe(plan).fetuses {
    fan = view_from_above(fetus).fan()
    through = fan.right.cross(fan.down)
    expect (fetus.center - fan.apex).dot(through).abs() < 1.0 and fetus.center.z < fan.depth - 40.0
    expect fetus.axes.ahead.dot(through).abs() < 0.01
  }
}

// Where the beam to a spot is 25 mm down. Only a pocket that's centered within `reach` of there can
// touch it. That's 20 mm for an upright beam, and more for one that slants through its thickness.
data Crossing { at: Point, reach: F64 }

fn crossing(probe: Probe, spot: Spot) -> Crossing {
  apex = probe.fan().apex
  slope = (probe.point_at(spot) - apex) / probe.point_at(spot).z
  Crossing { at: apex + slope * 25.0, reach: 20.0.hypot(4.0 * slope.x.hypot(slope.y)) }
}

test "a pocket only hides a spot if it's within reach of the beam's crossing" (
  pocket: Pocket,
  held: Probe,
) {
  probe = Probe { ..held, x: pocket.x + held.x / 4, y: pocket.y + held.y / 8 - 13 }
  egg = pocket.shape()
  for beam in 0..beams {
    spot = Spot { beam, step: steps - 1 }
    line = crossing(probe, spot)
    expect not hides([egg], probe, spot) or (line.at - egg.center).length() <= line.reach
  }
}

// Whether some of these beams must be clear, wherever three pockets are. That's so if one is out of
// any pocket's reach, or if there are four of which no pocket can touch two.
fn outnumber_the_pockets(lines: [Crossing]) -> Bool {
  (low, high) = (point(-75.0, 15.0, 25.0), point(75.0, 75.0, 25.0))
  if lines.any(line => (line.at - line.at.max(low).min(high)).length() > line.reach) { return true }
  has_apart(lines.sorted_by(line => line.at.x.to_int_clamped(-999, 999)), 4)
}

fn has_apart(lines: [Crossing], count: Int) -> Bool {
  if count == 0 { return true }
  for i, line in lines {
    rest = lines[i + 1..].filter(it => (it.at - line.at).length() > it.reach + line.reach)
    if has_apart(rest, count - 1) { return true }
  }

  false
}

// The beams from the bare skin that have a spot at this point of a cell.
fn lines_to(target: Point, cell: Cell) -> List<Crossing> {
  views_from_bare_skin(target).filter_map(probe => {
    spot = try probe.fan().spot_near(target)
    if probe.y <= 90 and cell_at(probe.point_at(spot)) == cell {
      crossing(probe, spot)
    } else {
      none
    }
  })
}

// A lamb is centered on a cell and fills it, and is too big to be centered in the top layer.
test "no three pockets can hide any cell from the bare skin, or any lamb's middle from Look" {
  set_time_limit(3m)
  for index in 0..cell_count {
    cell = Cell.from_index(index)
    targets = if cell.layer > 0 {
      List.filled(1, cell.center())
    } else {
      [(-6.0, -6.0), (-6.0, 6.0), (6.0, -6.0), (6.0, 6.0)].map(
        ((x, y)) => cell.center() + point(x, y, 6.0)
      )
    }

    expect (cell, outnumber_the_pockets(targets.flat_map(at => lines_to(at, cell)))) == (cell, true)
  }
}

test "a hill ewe earns 100 for a full sweep and a tag on each lamb, all from her bare skin" (
  seed: u32,
  position: u8,
) {
  set_time_limit(2m)
  ewe = Ewe(members(seed, :hill)[position % 6].plan)
  var exam = Exam(ewe)
  follow(edit exam, tilting_route)
  for cell in exam.sweep.missed() {
    if exam.sweep.has(cell) { continue }
    target = cell.center() + point(0.0, 0.0, 5.0)
    view = views_from_bare_skin(target).first_where(probe => {
      clear_spot(probe, target, ewe.pockets) is some(spot) and cell_at(probe.point_at(spot)) == cell
    })

    exam.apply(:place(view else panic("a cell can't be seen")))
  }

  for lamb, fetus in ewe.fetuses {
    probe = view_of(fetus, ewe)
    for move in [Move.place(probe), :freeze, :tag(trunk_spots(ewe, lamb, probe)[0])] {
      exam.apply(move)
    }
  }

  exam.apply(:call(right_call(ewe.anatomy.lamb_count)))
  expect exam.debrief()?.marks.total() == 100
}
