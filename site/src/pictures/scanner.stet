// Makes the pixels of an image. This runs for every frame of a slide, so it's built as Wasm.
import ../rules/anatomy { Anatomy, Lamb }
import ../rules/probe { Probe }
import ../rules/slice { cut }
import ../rules/tags { Tag }
import ./echo
import ./sector { Dot, Tint }

pub data Picture { pixels: List<u8>, shows_heart: Bool }

// These are the hues that style.css gives the lambs.
table tint_of(lamb: Lamb?) -> Tint {
  some(0) => Tint { red: 1.55, green: 1.07, blue: 0.44 }
  some(1) => Tint { red: 0.6, green: 1.2, blue: 1.55 }
  some(2) => Tint { red: 1.55, green: 0.85, blue: 1.2 }
  none    => sector.gray
}

export fn scan(anatomy: Anatomy, probe: Probe, is_beat: Bool, is_colored: Bool) -> Picture {
  // Each dot is shaded from this probe's slice of this anatomy. It has a lamb's tint just when a
  // tag there would be on that lamb, and never unless the lambs are colored in.
  spec levels = echo.brightness(cut(anatomy, probe), probe, is_beat: is_beat)
  claim result.pixels.size == sector.width * sector.height * 4
  claim every dot: Dot {
    lamb = if is_colored { Tag { probe, spot: dot.spot() }.matter(anatomy).lamb } else { none }
    dot.is_painted(result.pixels, levels, tint_of(lamb))
  }

  matter = cut(anatomy, probe)
  pixels = sector.paint(echo.brightness(matter, probe, is_beat: is_beat), spot => {
    if is_colored { tint_of(matter[spot.beam][spot.step].lamb) } else { sector.gray }
  })

  Picture { pixels, shows_heart: matter.any(beam => beam.any(it => it.tissue == :heart)) }
}
