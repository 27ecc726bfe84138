// The cushion as it's drawn on the page.
import browser
import ./cushion { Picture }
import ./dyes
import ./lighting
import ./pillow { scene }

fn animate(canvas: HTMLCanvasElement) {
  pen = canvas.get_context("2d") else return
  width = (F64(canvas.client_width) * window.device_pixel_ratio).to_int_clamped(200, 2000)
  show(pen, cushion.picture(cushion.sew(dyes.dye()), lighting.usual_lamp, width))
}

fn show(pen: CanvasRenderingContext2D, picture: Picture) {
  if pen.canvas.width != picture.width or pen.canvas.height != picture.height {
    pen.canvas.width = picture.width
    pen.canvas.height = picture.height
  }

  bytes = Uint8ClampedArray(Uint32Array(picture.pixels).buffer)
  pen.put_image_data(ImageData(bytes, picture.width), 0, 0)
}

pub view Stage() {
  seam = pillow.seam().map(point => "{point.x.to_fixed(2)},{point.y.to_fixed(2)}").join(" ")

  <div class="stage">
    <svg class="velvet" viewBox="0 0 {scene.x} {scene.y}" aria-hidden="true">
      <polygon points={seam}/>
    </svg>
    <canvas id="sequins" role="img" aria-label="The cushion" on.mount={animate(element)}></canvas>
    <svg class="cord" viewBox="0 0 {scene.x} {scene.y}" aria-hidden="true">
      <polygon class="core" points={seam}/>
      <polygon class="beads" points={seam}/>
      <polygon class="shine" points={seam}/>
    </svg>
  </div>
}
