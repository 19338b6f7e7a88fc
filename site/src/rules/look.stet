// Where the debrief's Look takes the probe, to show a lamb.
import ./ewe { Ewe }
import ./fetus { Fetus }
import ./gas { hides, is_hidden }
import ./kind { Kind }
import ./probe {
  Across, Along, Depth, Probe, Spot, Tilt, Turn, least_depth, most_depth, most_turn, reach_across,
  reach_along,
}
import ./shape { Shape }
import ./space { Point, point }

pub fn view_of(fetus: Fetus, ewe: Ewe) -> Probe {
  claim if ewe.kind == :hill {
    result.y <= 90 and any spot: Spot {
      fetus.trunk().contains(result.point_at(spot)) and not is_hidden(ewe.pockets, result, spot)
    }
  }

  match ewe.kind {
    :clipped => view_from_above(fetus)
    :hill => view_past_wool_and_gas(fetus, ewe.pockets)
  }
}

// Straight over the lamb, and turned to see it from head to tail.
fn view_from_above(fetus: Fetus) -> Probe {
  (middle, ahead) = (fetus.middle_of_body(), fetus.axes.ahead)
  heading = (ahead.y.atan2(ahead.x).to_degrees() + 90.0).floor_mod(180.0) - 90.0
  Probe {
    x: middle.x.round().to_int_clamped(-reach_across, reach_across),
    y: middle.y.round().to_int_clamped(0, reach_along),
    turn: heading.round().to_int_clamped(-most_turn, most_turn),
    depth: depth_to_show(middle.z),
  }
}

fn view_past_wool_and_gas(fetus: Fetus, pockets: [Shape]) -> Probe {
  // It's best to see the trunk from end to end, but its middle will do.
  trunk = fetus.trunk()
  tips =
    [-1.0, -0.5, 0.5, 1.0].map(share => trunk.center + trunk.axes.ahead * trunk.radii.y * share)
  views = views_from_bare_skin(trunk.center).sorted_by(probe => awkwardness(probe, trunk))
  for also_wanted in [tips, []] {
    for probe in views {
      spot = clear_spot(probe, trunk.center, pockets) else continue
      if not Kind.hill.allows(probe) or not trunk.contains(probe.point_at(spot)) { continue }
      if also_wanted.all(at => clear_spot(probe, at, pockets) is not none) { return probe }
    }
  }

  panic("three pockets can't hide a lamb from everywhere")
}

// Slices through a point, from places all over a hill ewe's bare skin.
pub fn views_from_bare_skin(target: Point) -> List<Probe> {
  var views = List<Probe>()
  for x in -reach_across..=reach_across by 15 {
    for y in 0..=Kind.hill.bare_to by 15 {
      for turn in -75..=90 by 15 {
        if aimed_at(target, x, y, turn) is some(probe) { views.push(probe) }
      }
    }
  }

  views
}

// The tilt and the depth that take a slice through a point, or none if it won't tilt so far.
fn aimed_at(target: Point, x: Across, y: Along, turn: Turn) -> Probe? {
  upright = Probe { x, y, turn }.fan()
  offset = target - upright.apex
  tilt = offset.dot(upright.down.cross(upright.right)).atan2(offset.z).to_degrees()
  Probe {
    x,
    y,
    turn,
    tilt: try Tilt.of(try tilt.round().to_int()),
    depth: depth_to_show(offset.length()),
  }
}

// The image goes this many millimetres past a lamb's middle. That's about half a big lamb's length,
// which leaves room for the rest of it.
const room_beyond = 55.0

// The depth for a lamb that's this far from the probe. It's rounded up to a whole centimetre, since
// those are the steps of the Depth slider.
fn depth_to_show(distance: F64) -> Depth {
  (((distance + room_beyond) / 10.0).ceil() * 10.0).to_int_clamped(least_depth, most_depth)
}

// A good view is along the lamb's length, close to it, and has it in the middle of the image.
fn awkwardness(probe: Probe, trunk: Shape) -> Int {
  fan = probe.fan()
  offset = trunk.center - fan.apex
  askew = trunk.axes.ahead.dot(fan.right.cross(fan.down)).abs()
  (200.0 * askew + offset.length() + offset.dot(fan.right).abs()).to_int_clamped(0, 9999)
}

fn clear_spot(probe: Probe, at: Point, pockets: [Shape]) -> Spot? {
  spot = try probe.fan().spot_near(at)
  if hides(pockets, probe, spot) { none } else { spot }
}
