// Makes the pixels of an image. This runs for every frame of a slide, so it's built as Wasm.
import ../rules/anatomy { Anatomy }
import ../rules/probe { Probe }
import ../rules/slice { cut }
import ./echo
import ./sector

pub data Picture { pixels: List<u8>, shows_heart: Bool }

export fn scan(anatomy: Anatomy, probe: Probe, is_beat: Bool) -> Picture {
  matter = cut(anatomy, probe)
  Picture {
    pixels: sector.paint(echo.brightness(matter, probe, is_beat: is_beat)),
    shows_heart: matter.any(beam => beam.any(it => it.tissue == :heart)),
  }
}
