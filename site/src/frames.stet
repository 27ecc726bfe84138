// The frame loop, which moves the cushion on and paints it.
import browser
import ./cushion { Picture }
import ./dyes
import ./fabric { Tally }
import ./lighting
import ./play
import ./resolution { Resolution }
import ./stitches

pub var tally = Tally { fronts: stitches.count }

pub fn run(canvas: HTMLCanvasElement) {
  pen = canvas.get_context("2d") else return
  var sewn = cushion.sew(dyes.dye()), resolution = Resolution(), lamp = lighting.usual_lamp
  var was_moving = true, last_frame = await Window.next_frame()
  loop {
    now = await Window.next_frame()

    // A hidden tab gets no frames, so a long gap counts as a short one.
    seconds = (now - last_frame).clamp(0.0, 100.0) / 1000.0
    last_frame = now

    touches = play.take_touches()
    moved_lamp = lighting.lamp_following(lamp, play.pointer, seconds)
    var is_moving = moved_lamp != lamp or not touches.is_empty()
    lamp = moved_lamp
    if was_moving or is_moving {
      report = cushion.advance(edit sewn, touches, seconds)
      is_moving = is_moving or report.is_moving
      @tally = report.tally
    }

    sharp = (F64(canvas.client_width) * window.device_pixel_ratio).round().to_int_clamped()
    width = resolution.width(sharp, is_moving)
    if was_moving or is_moving or width != canvas.width {
      started = window.performance.now()
      show(pen, cushion.picture(sewn, lamp, width))
      resolution.record(width, window.performance.now() - started)
    }

    was_moving = is_moving
  }
}

fn show(pen: CanvasRenderingContext2D, picture: Picture) {
  if pen.canvas.width != picture.width or pen.canvas.height != picture.height {
    pen.canvas.width = picture.width
    pen.canvas.height = picture.height
  }

  bytes = Uint8ClampedArray(Uint32Array(picture.pixels).buffer)
  pen.put_image_data(ImageData(bytes, picture.width), 0, 0)
}
