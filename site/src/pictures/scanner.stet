// Makes the pixels of an image. This runs for every frame of a slide, so it's built as Wasm.
import ../rules/anatomy { Anatomy, Lamb }
import ../rules/probe { Probe }
import ../rules/slice { cut }
import ./echo
import ./sector { Tint }

pub data Picture { pixels: List<u8>, shows_heart: Bool }

// These are the hues that style.css gives the lambs.
table tint_of(lamb: Lamb?) -> Tint {
  some(0) => Tint { red: 1.55, green: 1.07, blue: 0.44 }
  some(1) => Tint { red: 0.6, green: 1.2, blue: 1.55 }
  some(2) => Tint { red: 1.55, green: 0.85, blue: 1.2 }
  none    => sector.gray
}

export fn scan(anatomy: Anatomy, probe: Probe, is_beat: Bool, is_colored: Bool) -> Picture {
  matter = cut(anatomy, probe)
  pixels = sector.paint(echo.brightness(matter, probe, is_beat: is_beat), spot => {
    if is_colored { tint_of(matter[spot.beam][spot.step].lamb) } else { sector.gray }
  })

  Picture { pixels, shows_heart: matter.any(beam => beam.any(it => it.tissue == :heart)) }
}
