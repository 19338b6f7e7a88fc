// A canvas that shows one slice of a ewe.
import browser
import ../pictures/scanner { Picture, scan }
import ../pictures/sector
import ../rules/anatomy { Anatomy }
import ../rules/probe { Probe }

const half_a_heartbeat = 160ms

pub view Image(anatomy: Anatomy, probe: Probe, is_live: Bool = false, is_colored: Bool = false) {
  var pen: CanvasRenderingContext2D? = none

  task draw {
    restart on @pen, anatomy, probe, is_live, is_colored

    context = @pen else return
    await show_slice(context, anatomy, probe, is_live, is_colored)
  }

  <canvas
    width={sector.width}
    height={sector.height}
    aria-hidden="true"
    on.mount={@pen = element.get_context("2d")}
  ></canvas>
}

// In a live image the lambs' hearts flicker.
fn show_slice(
  pen: CanvasRenderingContext2D,
  anatomy: Anatomy,
  probe: Probe,
  is_live: Bool,
  is_colored: Bool,
) {
  claim before show(_, picture) {
    picture == scan(anatomy, probe, false, is_colored)
      or (is_live and picture == scan(anatomy, probe, true, is_colored))
  }

  at_rest = scan(anatomy, probe, false, is_colored)
  show(pen, at_rest)
  if not is_live or not at_rest.shows_heart { return }

  await sleep(half_a_heartbeat)
  beating = scan(anatomy, probe, true, is_colored)
  loop {
    show(pen, beating)
    await sleep(half_a_heartbeat)
    show(pen, at_rest)
    await sleep(half_a_heartbeat)
  }
}

fn show(pen: CanvasRenderingContext2D, picture: Picture) {
  pen.put_image_data(
    ImageData(Uint8ClampedArray(picture.pixels), sector.width, sh: sector.height),
    0,
    0,
  )
}
