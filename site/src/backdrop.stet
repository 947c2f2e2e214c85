// The function's portrait, on a canvas behind the plane.
import browser
import worker

import ./bench
import ./portrait

// A rough picture keeps up with a drag, and a fine one follows once the function is still.
const rough_columns = 160
const fine_columns = 1000

pub view Backdrop() {
  task repaint {
    restart on bench.function.factors

    factors = bench.function.factors
    await next_draw()
    show(portrait.paint(factors, rough_columns), rough_columns)
    await sleep(120ms)
    show(await worker.run(() => portrait.paint(factors, fine_columns)) else return, fine_columns)
  }

  <canvas id="backdrop" aria-hidden="true"></canvas>
}

fn show(pixels: [u8], columns: Size) {
  canvas = document.element("canvas#backdrop")
  pen = canvas.get_context("2d") else return
  canvas.width = columns
  canvas.height = portrait.rows_for(columns)
  pen.put_image_data(ImageData(Uint8ClampedArray(pixels), columns), 0, 0)
}
