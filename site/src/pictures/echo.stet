// Works out how bright each spot of a slice looks. This is where the grain and the shadows come
// from.
import ../rules/anatomy { Matter }
import ../rules/probe { Probe, Ray, angle_at, beams, range_at, steps }
import ../rules/slice { Slice }
import ../rules/space { Point }

// Each spot's echo is a wave, kept as two parts that can cancel those of its neighbors. That's what
// makes the speckle of a real scan. `level` is the echo's strength without any.
data Echoes { level: List<F64>, in_phase: List<F64>, quadrature: List<F64> }

// Echoes are worked out this many spots beyond each edge of the fan, as if the tissue went on, and
// are cut off after the blur. That's as far as the blur reaches, so an edge looks like the inside.
// The margin has no `Beam`s or `Step`s, so places in this file are found by their distances.
const margin = 2
const beam_length = steps + 2 * margin

// Returns a brightness from 0 to 1 for each spot, one beam after another. A lamb's heart is the
// only thing that `is_beat` changes.
pub fn brightness(slice: Slice, probe: Probe, is_beat: Bool = false) -> List<F64> {
  fan = probe.fan()
  var echoes = Echoes { level: [], in_phase: [], quadrature: [] }
  for beam in -margin..beams + margin {
    echoes.add_beam(slice[beam.clamp(0, beams - 1)], fan.ray(angle_at(F64(beam) + 0.5)), is_beat)
  }

  level = blurred(echoes.level)
  in_phase = blurred(echoes.in_phase)
  quadrature = blurred(echoes.quadrature)
  List.filled_by(beams * steps, spot => {
    i = (spot / steps + margin) * beam_length + spot % steps + margin
    speckle = (in_phase[i] * in_phase[i] + quadrature[i] * quadrature[i]).sqrt()
    compressed(0.35 * level[i] + 2.0 * speckle)
  })
}

// A scanner squeezes strong echoes together, so that weak ones can be seen.
fn compressed(echo: F64) -> F64 { min(1.0, 1.55 * echo / (echo + 0.9)) }

// The scanner's own faint noise, which shows even in a shadow.
const hiss = 0.012

fn Echoes.add_beam(edit self, matters: [Matter], ray: Ray, is_beat: Bool) {
  step_length = ray.span.length() / F64(steps)
  var power = 1.0, last_echo = 0.0
  for step in -margin..steps + margin {
    matter = matters[step.clamp(0, steps - 1)]
    echo = if is_beat and matter.tissue == :heart { 0.8 } else { matter.tissue.echo }

    // Where one tissue meets another, the boundary itself reflects.
    level = (echo + 0.6 * (echo - last_echo).abs()) * power + hiss
    grain = grain_at(ray.at_range(range_at(F64(step) + 0.5)))
    @level.push(level)
    @in_phase.push(level * (F64(grain & 0xffff) / 32768.0 - 1.0))
    @quadrature.push(level * (F64(grain >> 16) / 32768.0 - 1.0))

    // The sound starts at the skin.
    if step < 0 { continue }
    power = (power * (1.0 - matter.tissue.loss * step_length)).clamp(0.0, 1.35)
    last_echo = echo
  }
}

// The grain belongs to the place and not to the screen, so the same slice always looks the same.
fn grain_at(at: Point) -> u32 {
  var hash = (speck(at.x) *% 0x9e3779b1) ^ (speck(at.y) *% 0x85ebca77) ^ (speck(at.z) *% 0xc2b2ae3d)
  hash = (hash ^ (hash >> 15)) *% 0x2c1b3c6d
  hash = (hash ^ (hash >> 12)) *% 0x297a2d39
  hash ^ (hash >> 15)
}

fn speck(millimetres: F64) -> u32 { u32((millimetres * 2.0 + 2000.0).to_int_clamped(0, 4000)) }

// A beam is wider than a pulse is long, so echoes smear more sideways than in depth.
fn blurred(values: [F64]) -> List<F64> {
  smeared(smeared(smeared(values, beam_length), beam_length), 1)
}

fn smeared(values: [F64], stride: Size) -> List<F64> {
  List.filled_by(values.size, i => {
    before = if i >= stride { values[i - stride] } else { values[i] }
    after = if i + stride < values.size { values[i + stride] } else { values[i] }
    0.25 * (before + after) + 0.5 * values[i]
  })
}
