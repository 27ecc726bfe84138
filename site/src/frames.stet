// The frame loop, which moves the cushion on and paints it.
import browser
import ./cushion { Flip, Report }
import ./fabric { Tally }
import ./hand { Hand }
import ./lighting
import ./painting { Glint, Picture }
import ./play
import ./resolution { Resolution }
import ./rustle
import ./sparks { Sparks }
import ./starlight { Starlight }
import ./vector { Vector }
import ./workshop { Workpiece }

pub var tally = Tally {
  fronts: workshop.current.drawn.count(face => face == :front),
  backs: workshop.current.drawn.count(face => face == :back),
}

// The hands that are pressed on the cushion.
pub var hands = List<Hand>()

pub var can_undo = false
pub var can_redo = false

// Whether the canvas shows the cushion as it stands. It doesn't once that has moved, or once the
// browser has reset its graphics, which leaves the canvas blank.
var is_painted = false

// What the loop keeps from one frame to the next.
type Display {
  piece: Workpiece,
  lamp: Vector = lighting.usual_lamp,
  resolution: Resolution = Resolution(),
  glints: List<Glint> = [],
  is_moving: Bool = true,
}

task run {
  await next_draw()
  pen = pen_of("canvas#sequins") else return
  pen.canvas.on_contextrestored(_ => @is_painted = false)
  starlight = Starlight(pen_of("canvas#sparks") else return)
  var display = Display { piece: workshop.first_workpiece() }
  var sparks = Sparks()
  var last_frame = await Window.next_frame()
  workshop.offer_demonstration()

  spec var last_shown = display.piece
  loop {
    // No other proof needs this. It holds the loop itself to the rule that a Workpiece keeps.
    invariant display.piece.carries_on_from(last_shown)

    spec last_shown = display.piece
    now = await Window.next_frame()

    // A hidden tab gets no frames, so a long gap counts as a short one.
    seconds = (now - last_frame).clamp(0.0, 100.0) / 1000.0
    last_frame = now

    if workshop.catch_up(edit display.piece) { display.is_moving = true }
    var flips = List<Flip>()
    if display.advance(seconds) is some(report) {
      @is_painted = false
      @tally = report.tally
      @hands = report.hands
      @can_undo = report.can_undo
      @can_redo = report.can_redo
      workshop.keep(report.drawn)
      flips = report.flips
      rustle.play(flips, seconds)
    }

    paint(edit display, pen)
    if play.prefers_calm() {
      starlight.draw(display.glints, [], 0.0)
    } else {
      sparks.advance(flips, seconds)
      starlight.draw(display.glints, sparks.flying, now / 1000.0)
    }
  }
}

fn pen_of(selector: Str) -> CanvasRenderingContext2D? {
  (try (try document.query_selector(selector)).as<HTMLCanvasElement>()).get_context("2d")
}

// Returns none if the cushion is at rest, and nothing has disturbed it.
fn Display.advance(edit self, seconds: F64) -> Report? {
  touches = play.take_touches()
  lamp = lighting.lamp_following(@lamp, play.pointer, seconds)
  is_disturbed = lamp != @lamp or not touches.is_empty()
  if not is_disturbed and not @is_moving { return none }

  report = @piece.advance(touches, seconds)
  @lamp = lamp
  @is_moving = is_disturbed or report.is_moving
  report
}

fn paint(edit display: Display, pen: CanvasRenderingContext2D) {
  sharp = (F64(pen.canvas.client_width) * window.device_pixel_ratio).round().to_int_clamped()
  width = display.resolution.width(sharp, display.is_moving)
  if @is_painted and width == pen.canvas.width { return }

  started = window.performance.now()
  picture = cushion.picture(display.piece.cushion, display.lamp, width)
  put_on_canvas(pen, picture)
  if display.is_moving {
    display.resolution.record(width, window.performance.now() - started)
  }

  display.glints = picture.glints
  @is_painted = true
}

fn put_on_canvas(pen: CanvasRenderingContext2D, picture: Picture) {
  if pen.canvas.width != picture.width or pen.canvas.height != picture.height {
    pen.canvas.width = picture.width
    pen.canvas.height = picture.height
  }

  bytes = Uint8ClampedArray(Uint32Array(picture.pixels).buffer)
  pen.put_image_data(ImageData(bytes, picture.width), 0, 0)
}
