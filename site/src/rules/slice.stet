// Cuts a slice through the anatomy. Every image on the page is drawn from one of these.
import ./anatomy { Anatomy, Matter }
import ./probe { Probe, Ray, Spot, angle_of, beams, steps }
import ./space { Bounds }

// For each beam, the matter at each of its steps.
pub type Slice = List<List<Matter>>

pub fn cut(anatomy: Anatomy, probe: Probe) -> Slice {
  claim result.size == beams
  claim every beam in 0..beams {
    result[beam].size == steps and every step in 0..steps {
      result[beam][step] == anatomy.matter_at(probe.point_at(Spot { beam, step }))
    }
  }

  fan = probe.fan()
  var slice = Slice()
  for beam in 0..beams { slice.push(trace_beam(anatomy, fan.ray(angle_of(beam)))) }
  slice
}

fn trace_beam(anatomy: Anatomy, ray: Ray) -> List<Matter> {
  claim result.size == steps
  claim every step in 0..steps { result[step] == anatomy.matter_at(ray.at(step)) }

  // Most parts are nowhere near this beam, and leaving them out makes a slice many times faster.
  box = Bounds.between(ray.at(0), ray.at(steps - 1))
  nearby = anatomy.cropped_to(box)
  var found = List<Matter>()
  for step in 0..steps {
    at = ray.at(step)
    found.push(if box.contains(at) { nearby.matter_at(at) } else { anatomy.matter_at(at) })
  }

  found
}
