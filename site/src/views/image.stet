// A canvas that shows one slice of a ewe.
import browser
import ../pictures/scanner { Picture, scan }
import ../pictures/sector
import ../rules/anatomy { Anatomy }
import ../rules/probe { Probe }

const half_a_heartbeat = 160ms

// In a live image the lambs' hearts flicker.
pub view Image(anatomy: Anatomy, probe: Probe, is_live: Bool = false, is_colored: Bool = false) {
  var pen: CanvasRenderingContext2D? = none

  task draw {
    restart on @pen, anatomy, probe, is_live, is_colored

    context = @pen else return
    at_rest = scan(anatomy, probe, false, is_colored)
    show(context, at_rest)
    if not is_live or not at_rest.shows_heart { return }

    await sleep(half_a_heartbeat)
    beating = scan(anatomy, probe, true, is_colored)
    loop {
      show(context, beating)
      await sleep(half_a_heartbeat)
      show(context, at_rest)
      await sleep(half_a_heartbeat)
    }
  }

  <canvas
    width={sector.width}
    height={sector.height}
    aria-hidden="true"
    on.mount={@pen = element.get_context("2d")}
  ></canvas>
}

fn show(pen: CanvasRenderingContext2D, picture: Picture) {
  pen.put_image_data(
    ImageData(Uint8ClampedArray(picture.pixels), sector.width, sh: sector.height),
    0,
    0,
  )
}
