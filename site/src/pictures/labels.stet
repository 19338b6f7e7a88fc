// Where the model's "udder" and "head" go.
import vectors { vec2 }
import ../rules/probe { Probe, reach_along, strip_of_skin }
import ../rules/region { bounds }
import ../rules/space { Point, point }
import ./camera { Lens, clear_frame }
import ./drawing { Place }
import ./layout { box_around, head_radius, label_places, label_reach, pin_heads }

pub const pin_scale = 0.8

// A line runs from the edge of the label to the end of her belly that it names.
pub data Label { key text: Text, middle: Place, edge: Place, end: Place }

// They keep clear of the volume, the fan, the skin and the pins at these tags.
pub fn end_labels(lens: Lens, probe: Probe, tags: [Point]) -> List<Label> {
  belly = strip_of_skin(0, reach_along)
  solids: List<List<Point>> = [bounds.corners(), probe.fan().outline(), belly]
  heads = pin_heads(flattened(tags, lens), pin_scale, clear_frame)
  obstacles = solids.map(corners => flattened(corners, lens))
    + heads.map(head => box_around(head, vec2(head_radius, head_radius) * pin_scale))

  wishes = flattened([point(0.0, -32.0, 0.0), point(0.0, 240.0, 0.0)], lens)
  ends = flattened([point(0.0, 0.0, 0.0), point(0.0, F64(reach_along), 0.0)], lens)
  places = label_places(wishes, obstacles, clear_frame)
  List.filled_by(2, i => Label {
    text: ["udder", "head"][i],
    middle: places[i],
    edge: ends[i].max(places[i] - label_reach * 0.8).min(places[i] + label_reach * 0.8),
    end: ends[i],
  })
}

fn flattened(points: [Point], lens: Lens) -> List<Place> { points.map(at => lens.project(at).xy()) }
