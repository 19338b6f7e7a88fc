import ../rules/probe { Probe }

test "a click on a spot's pixel finds that spot" (spot: Spot) {
  expect spot_at(pixel_of(spot)) == spot
}

expect spot_at(Pixel { x: 320.1, y: 407.0 }) == Spot { beam: 96, step: 207 }
expect spot_at(Pixel { x: 320.0, y: 409.0 }) is none
expect spot_at(Pixel { x: 20.0, y: 100.0 }) is none

test "a bright spot is painted at the pixel where a click finds it, and nowhere else" {
  spot = Spot { beam: 40, step: 150 }
  var brightness = List.filled(beams * steps, 0.0)
  brightness[spot.beam * steps + spot.step] = 1.0
  pixels = paint(brightness, _ => gray)

  var lit = 0
  for i in 0..width * height {
    if pixels[i * 4 + 1] > 128 {
      lit += 1
      expect spot_at(Pixel { x: F64(i % width) + 0.5, y: F64(i / width) + 0.5 }) == spot
    }
  }

  expect lit > 0
}

test "the point that a spot shows is located at that spot" (probe: Probe, spot: Spot) {
  pixel = locate(probe.point_at(spot), probe.fan()) else panic("it wasn't located")
  expect spot_at(pixel) == spot
}

test "a point that's beside the slice or below it isn't on the screen" {
  fan = Probe { y: 50 }.fan()
  expect locate(Point { x: 0.0, y: 52.0, z: 60.0 }, fan) == Pixel { x: 320.0, y: 210.0 }
  expect locate(Point { x: 0.0, y: 54.0, z: 60.0 }, fan) is none
  expect locate(Point { x: 0.0, y: 50.0, z: 121.0 }, fan) is none
}
