import ../rules/probe { Probe }

test "a click on a spot's pixel finds that spot" (spot: Spot) {
  expect spot_at(pixel_of(spot)) == spot
}

expect spot_at(Place { x: 320.1, y: 407.0 }) == Spot { beam: 96, step: 207 }
expect spot_at(Place { x: 320.0, y: 409.0 }) is none
expect spot_at(Place { x: 20.0, y: 100.0 }) is none

test "a bright spot is painted at the pixel where a click finds it, and nowhere else" {
  spot = Spot { beam: 40, step: 150 }
  var brightness = List.filled(beams * steps, 0.0)
  brightness[spot.beam * steps + spot.step] = 1.0
  pixels = paint(brightness, _ => gray)

  var lit = 0
  for i in 0..width * height {
    if pixels[i * 4 + 1] > 128 {
      lit += 1
      expect spot_at(Place { x: F64(i % width) + 0.5, y: F64(i / width) + 0.5 }) == spot
    }
  }

  expect lit > 0
}

test "the point that a spot shows is located at that spot" (probe: Probe, spot: Spot) {
  pixel = locate(probe.point_at(spot), probe.fan()) else panic("it wasn't located")
  expect spot_at(pixel) == spot
}

test "a point that's beside the slice or below it isn't on the screen" {
  fan = Probe { y: 50 }.fan()
  expect locate(Point { x: 0.0, y: 52.0, z: 60.0 }, fan) == Place { x: 320.0, y: 210.0 }
  expect locate(Point { x: 0.0, y: 54.0, z: 60.0 }, fan) is none
  expect locate(Point { x: 0.0, y: 50.0, z: 121.0 }, fan) is none
}

test "every pixel is painted from the spot that a click on it finds, or is clear if there's none" {
  // The tint writes each spot's beam in its red, and its step in its green.
  pixels = paint(List.filled(beams * steps, 1.0), spot => {
    Tint { red: (F64(spot.beam) + 0.5) / 255.0, green: (F64(spot.step) + 0.5) / 255.0, blue: 0.0 }
  })

  for i, color in pixels.chunks(4).list() {
    painted = if color[3] == 0 { none } else { Spot { beam: color[0], step: color[1] } }
    expect painted == spot_at(Dot { x: i % width, y: i / width }.middle())
  }
}

test "every pixel takes its brightness from its own spot" (by_beam: Bool) {
  ramp = List.filled_by(beams * steps, i => {
    (F64(if by_beam { i / steps } else { i % steps }) + 0.5) / 255.0
  })

  // The ramp gives each pixel the number of its own beam or step.
  for i, color in paint(ramp, _ => gray).chunks(4).list() {
    spot = spot_at(Dot { x: i % width, y: i / width }.middle()) else continue
    expect color[1] == if by_beam { spot.beam } else { spot.step }
  }
}
