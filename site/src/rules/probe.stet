// Where the probe is, and the fan of points that it looks at.
import json { Json }
import ./space { Point, point }

// No ewe allows more than these, and each kind of ewe has a tighter limit of its own.
pub const reach_across = 105
pub const reach_along = 210
pub const most_tilt = 70
pub const most_turn = 90
pub const least_depth = 80
pub const most_depth = 240

pub type Across = Int where -reach_across <= it <= reach_across
pub type Along = Int where 0 <= it <= reach_along
pub type Tilt = Int where -most_tilt <= it <= most_tilt
pub type Turn = Int where -most_turn <= it <= most_turn
pub type Depth = Int where least_depth <= it <= most_depth

// The corners of a strip that goes right across the probe's reach.
pub fn strip_of_skin(from: Along, to: Along) -> List<Point> {
  (side, near, far) = (F64(reach_across), F64(from), F64(to))
  [point(-side, near, 0.0), point(side, near, 0.0), point(side, far, 0.0), point(-side, far, 0.0)]
}

// Lengths are in millimetres and angles in degrees. Unturned, the fan lies across the ewe, and a
// positive tilt leans it toward her head.
pub data Probe { x: Across = 0, y: Along = 0, tilt: Tilt = 0, turn: Turn = 0, depth: Depth = 120 }
pub Probe is Json

// The student's start is a saved probe, and is what comes back after a reload.
pub proof fn probe_reads_back(probe: Probe) {
  claim json.decode<Probe>(json.encode(probe)) == probe
}

// Returns the probe with each setting changed by this much, or as far as it goes.
pub fn Probe.nudged(
  self,
  x: Int = 0,
  y: Int = 0,
  tilt: Int = 0,
  turn: Int = 0,
  depth: Int = 0,
) -> Probe {
  Probe {
    x: (@x + x).clamp(-reach_across, reach_across),
    y: (@y + y).clamp(0, reach_along),
    tilt: (@tilt + tilt).clamp(-most_tilt, most_tilt),
    turn: (@turn + turn).clamp(-most_turn, most_turn),
    depth: (@depth + depth).clamp(least_depth, most_depth),
  }
}

// One frame of a steady hand's move. It never jumps, so a slide leaves no gaps between its slices.
pub fn Probe.step_toward(self, goal: Probe) -> Probe {
  claim result.is_step_from(self)
  claim self == goal or result.distance_to(goal) < @distance_to(goal)

  Probe {
    x: goal.x.clamp(@x - 4, @x + 4),
    y: goal.y.clamp(@y - 4, @y + 4),
    tilt: goal.tilt.clamp(@tilt - 2, @tilt + 2),
    turn: goal.turn.clamp(@turn - 4, @turn + 4),
    depth: goal.depth.clamp(@depth - 20, @depth + 20),
  }
}

pub spec fn Probe.is_step_from(self, last: Probe) -> Bool {
  (@x - last.x).abs() <= 4
    and (@y - last.y).abs() <= 4
    and (@tilt - last.tilt).abs() <= 2
    and (@turn - last.turn).abs() <= 4
    and (@depth - last.depth).abs() <= 20
}

spec fn Probe.distance_to(self, goal: Probe) -> Int {
  (goal.x - @x).abs()
    + (goal.y - @y).abs()
    + (goal.tilt - @tilt).abs()
    + (goal.turn - @turn).abs()
    + (goal.depth - @depth).abs()
}

pub const beams = 192
pub const steps = 208

// The fan spreads this many radians to each side, which is 50 degrees.
pub const half_angle = 0.8726646259971648

pub type Beam = Int where 0 <= it < beams
pub type Step = Int where 0 <= it < steps

// One sample of an image. Beams count from the left, and steps from the skin.
pub data Spot { beam: Beam, step: Step }

// The plane of a slice. `right` and `down` are the screen's directions, in the ewe.
pub data Fan { apex: Point, right: Point, down: Point, depth: F64 }

pub fn Probe.fan(self) -> Fan {
  (tilt, turn) = (F64(@tilt).to_radians(), F64(@turn).to_radians())
  Fan {
    apex: point(F64(@x), F64(@y), 0.0),
    right: point(turn.cos(), turn.sin(), 0.0),
    down: point(-turn.sin() * tilt.sin(), turn.cos() * tilt.sin(), tilt.cos()),
    depth: F64(@depth),
  }
}

pub fn angle_of(beam: Beam) -> F64 { angle_at(F64(beam) + 0.5) }

// How far along its beam a step is, as a share of the depth.
pub fn range_of(step: Step) -> F64 { range_at(F64(step) + 0.5) }

// These two take a distance, in beams from the fan's left edge or in steps from the skin. It
// needn't be a spot's, or even inside the fan.
pub fn angle_at(across: F64) -> F64 { (across / F64(beams) * 2.0 - 1.0) * half_angle }

pub fn range_at(down: F64) -> F64 { down / F64(steps) }

// A straight line from the probe to the fan's far edge.
pub data Ray { from: Point, span: Point }

pub fn Fan.ray(self, angle: F64) -> Ray {
  Ray { from: @apex, span: (@right * angle.sin() + @down * angle.cos()) * @depth }
}

pub fn Ray.at(self, step: Step) -> Point { @at_range(range_of(step)) }

pub fn Ray.at_range(self, range: F64) -> Point { @from + @span * range }

// The place in the ewe that a spot of the image shows.
pub fn Probe.point_at(self, spot: Spot) -> Point { @fan().ray(angle_of(spot.beam)).at(spot.step) }

// The corners of a polygon that follows the fan's edge.
pub fn Fan.outline(self) -> List<Point> {
  [@apex] + List.filled_by(13, i => @apex + @ray((F64(i) / 6.0 - 1.0) * half_angle).span)
}

// The point of the slice's plane that's nearest to this one.
pub fn Fan.nearest(self, at: Point) -> Point {
  @apex + @right * (at - @apex).dot(@right) + @down * (at - @apex).dot(@down)
}

// The spot that's nearest to a point, or none if that's beyond the fan's edges.
pub fn Fan.spot_near(self, at: Point) -> Spot? {
  (right, down) = ((at - @apex).dot(@right), (at - @apex).dot(@down))
  beam = (right.atan2(down) / half_angle + 1.0) / 2.0 * F64(beams)
  step = right.hypot(down) / @depth * F64(steps)
  Spot {
    beam: try Beam.of(try beam.floor().to_int()),
    step: try Step.of(try step.floor().to_int()),
  }
}
