// Lays a slice out on the scanner's screen as a fan, and finds the spot that a pixel shows.
import ../rules/probe { Beam, Fan, Spot, Step, angle_of, beams, half_angle, range_of, steps }
import ../rules/space { Point }
import ./drawing { Frame, Place }

pub const width = 640
pub const height = 420
pub const radius = 396.0

pub const frame = Frame { left: 0.0, top: 0.0, width: F64(width), height: F64(height) }

pub const apex = Place { x: 320.0, y: 12.0 }

// The pixel that's at this angle from straight down, and this share of the way to the far edge.
pub fn polar(angle: F64, range: F64) -> Place {
  Place { x: apex.x + angle.sin() * range * radius, y: apex.y + angle.cos() * range * radius }
}

pub fn pixel_of(spot: Spot) -> Place { polar(angle_of(spot.beam), range_of(spot.step)) }

// Where a pixel is in the fan, in beams and in steps, with their fractions.
fn beam_and_step_at(pixel: Place) -> (F64, F64) {
  (right, down) = (pixel.x - apex.x, pixel.y - apex.y)
  beam = (right.atan2(down) / half_angle + 1.0) / 2.0 * F64(beams)
  (beam, (right * right + down * down).sqrt() / radius * F64(steps))
}

// Returns none for a pixel that's outside the fan.
pub fn spot_at(pixel: Place) -> Spot? {
  (beam, step) = beam_and_step_at(pixel)
  Spot {
    beam: try Beam.of(try beam.floor().to_int()),
    step: try Step.of(try step.floor().to_int()),
  }
}

// Where a point in the ewe is on the screen, if the slice passes within 3 mm of it.
pub fn locate(at: Point, fan: Fan) -> Place? {
  offset = at - fan.apex
  if (at - fan.nearest(at)).length() > 3.0 { return none }
  scale = radius / fan.depth
  pixel = Place {
    x: apex.x + offset.dot(fan.right) * scale,
    y: apex.y + offset.dot(fan.down) * scale,
  }

  spot_at(pixel).map(_ => pixel)
}

// How much of a spot's brightness goes to red, green and blue.
pub data Tint { red: F64, green: F64, blue: F64 }

pub const gray = Tint { red: 0.96, green: 1.0, blue: 1.0 }

// One of the screen's whole pixels.
pub data Dot { x: Int, y: Int } where 0 <= x < width and 0 <= y < height

pub fn Dot.middle(self) -> Place { Place { x: F64(@x) + 0.5, y: F64(@y) + 0.5 } }

// Where a dot is in the fan, whose right half mirrors its left.
spec fn Dot.beam_and_step(self) -> (F64, F64) {
  (beam, step) = beam_and_step_at(Dot { x: min(@x, width - 1 - @x), y: @y }.middle())
  (if @x < width / 2 { beam } else { F64(beams) - beam }, step)
}

pub spec fn Dot.spot(self) -> Spot {
  (beam, step) = @beam_and_step()
  Spot { beam: beam.to_int_clamped(0, beams - 1), step: step.to_int_clamped(0, steps - 1) }
}

// Whether a dot is clear, or else has the brightness of its own place in the fan, and this tint. A
// test tries every dot, to see that just the right ones are clear.
pub spec fn Dot.is_painted(self, pixels: [u8], brightness: [F64], tint: Tint) -> Bool {
  require pixels.size == width * height * 4

  (beam, step) = @beam_and_step()
  level = blend(brightness, beam, step)
  at = (@y * width + @x) * 4
  pixels[at + 3] == 0
    or (pixels[at] == channel(level * tint.red)
      and pixels[at + 1] == channel(level * tint.green)
      and pixels[at + 2] == channel(level * tint.blue))
}

// Returns red, green, blue and alpha for each pixel. Those outside the fan are clear.
pub fn paint(brightness: [F64], tint_at: fn(Spot) -> Tint) -> List<u8> {
  require brightness.size == beams * steps
  claim result.size == width * height * 4
  claim every dot: Dot { dot.is_painted(result, brightness, tint_at(dot.spot())) }

  var pixels = List.filled(width * height * 4, u8(0))
  for y in 0..height {
    invariant every dot: Dot { dot.is_painted(pixels, brightness, tint_at(dot.spot())) }

    // The fan is symmetrical, so finding one pixel's place in it serves for two.
    for x in reverse 0..width / 2 {
      invariant every dot: Dot { dot.is_painted(pixels, brightness, tint_at(dot.spot())) }

      (beam, step) = beam_and_step_at(Dot { x, y }.middle())
      if beam < 0.0 or step >= F64(steps) { break }
      for (column, across) in [(x, beam), (width - 1 - x, F64(beams) - beam)] {
        level = blend(brightness, across, step)
        tint = tint_at(Spot {
          beam: across.to_int_clamped(0, beams - 1),
          step: step.to_int_clamped(0, steps - 1),
        })

        at = (y * width + column) * 4
        pixels[at] = channel(level * tint.red)
        pixels[at + 1] = channel(level * tint.green)
        pixels[at + 2] = channel(level * tint.blue)
        pixels[at + 3] = 255
      }
    }
  }

  pixels
}

// Mixes the four spots that are nearest to a place in the fan.
fn blend(brightness: [F64], beam: F64, step: F64) -> F64 {
  left = (beam - 0.5).to_int_clamped(0, beams - 2)
  top = (step - 0.5).to_int_clamped(0, steps - 2)
  (first, across) = (left * steps + top, beam - 0.5 - F64(left))
  near = mix(brightness[first], brightness[first + steps], across)
  far = mix(brightness[first + 1], brightness[first + steps + 1], across)
  mix(near, far, step - 0.5 - F64(top))
}

fn mix(from: F64, to: F64, share: F64) -> F64 { from + (to - from) * share }

fn channel(level: F64) -> u8 { u8((level * 255.0).to_int_clamped(0, 255)) }
