// The frame loop, which moves the cushion on and paints it.
import browser
import ./cushion { Cushion, Flip, Report, Touch }
import ./design { Design }
import ./drawing
import ./dyes
import ./fabric { Tally }
import ./hand { Hand }
import ./lettering
import ./lighting
import ./painting { Glint, Picture }
import ./play
import ./resolution { Resolution }
import ./rustle
import ./sequin { Colors }
import ./sparks { Sparks }
import ./starlight { Starlight }
import ./vector { Vector }
import ./workshop

pub var tally = Tally {
  fronts: workshop.drawn.count(face => face == :front),
  backs: workshop.drawn.count(face => face == :back),
}

// The hands that are pressed on the cushion.
pub var hands = List<Hand>()

pub var can_undo = false
pub var can_redo = false

// Whether the browser has reset its graphics since the last frame, which leaves the canvas blank.
var is_wiped = false

// What the loop keeps from one frame to the next.
type Display {
  design: Design,
  links_opened: Int,
  cushion: Cushion,
  lamp: Vector = lighting.usual_lamp,
  resolution: Resolution = Resolution(),
  glints: List<Glint> = [],
  is_moving: Bool = true,
  is_painted: Bool = false,
}
  claim every method { @carries_on_from(old self) }

// The cushion on show is only ever exchanged for one of another design, or for a link's.
spec fn Display.carries_on_from(self, earlier: Display) -> Bool {
  if @design == earlier.design and @links_opened == earlier.links_opened {
    @cushion.follows_from(earlier.cushion)
  }
}

task run {
  await next_draw()
  pen = pen_of("canvas#sequins") else return
  pen.canvas.on_contextrestored(_ => @is_wiped = true)
  starlight = Starlight(pen_of("canvas#sparks") else return)
  var display = Display {
    design: workshop.chosen,
    links_opened: workshop.links_opened,
    cushion: cushion.sew(colors_of(workshop.chosen), workshop.drawn),
  }

  var sparks = Sparks()
  var last_frame = await Window.next_frame()

  // The demonstration is a real stroke, so it would give a secret away.
  is_blank = workshop.drawn == drawing.smooth() and not workshop.chosen.has_secret()
  if is_blank and workshop.links_opened == 0 { play.demonstrate() }
  spec var last_shown = display
  loop {
    // No other proof needs this. It holds the loop itself to the rule that Display's methods keep.
    invariant display.carries_on_from(last_shown)

    spec last_shown = display
    now = await Window.next_frame()

    // A hidden tab gets no frames, so a long gap counts as a short one.
    seconds = (now - last_frame).clamp(0.0, 100.0) / 1000.0
    last_frame = now

    display.change_to(workshop.chosen, workshop.links_opened, play.take_leftovers())
    var flips = List<Flip>()
    if display.advance(seconds) is some(report) {
      @tally = report.tally
      @hands = report.hands
      @can_undo = report.can_undo
      @can_redo = report.can_redo
      workshop.keep(report.drawn)
      flips = report.flips
      rustle.play(flips, seconds)
    }

    if @is_wiped { (display.is_painted, @is_wiped) = (false, false) }
    display.paint(pen)
    if play.prefers_calm() {
      starlight.draw(display.glints, [], 0.0)
    } else {
      sparks.advance(flips, seconds)
      starlight.draw(display.glints, sparks.flying, now / 1000.0)
    }
  }
}

fn pen_of(selector: Str) -> CanvasRenderingContext2D? {
  (try (try document.query_selector(selector)).as<HTMLCanvasElement>()).get_context("2d")
}

fn colors_of(design: Design) -> List<Colors> {
  palette = design.palette()
  dyes.dye(palette, lettering.stencil(design.message, palette.lettering))
}

fn Display.change_to(edit self, design: Design, links_opened: Int, leftovers: [Touch]) {
  if design == @design and links_opened == @links_opened and leftovers.is_empty() { return }

  _ = cushion.advance(edit @cushion, leftovers, 0.0)
  if links_opened != @links_opened {
    @cushion = cushion.sew(colors_of(design), workshop.drawn)
  } else if design != @design {
    @cushion = cushion.sew_again(@cushion, colors_of(design))
  }

  @design = design
  @links_opened = links_opened
  @is_moving = true
}

// Returns none if the cushion is at rest, and nothing has disturbed it.
fn Display.advance(edit self, seconds: F64) -> Report? {
  touches = play.take_touches()
  lamp = lighting.lamp_following(@lamp, play.pointer, seconds)
  is_disturbed = lamp != @lamp or not touches.is_empty()
  if not is_disturbed and not @is_moving { return none }

  report = cushion.advance(edit @cushion, touches, seconds)
  @lamp = lamp
  @is_moving = is_disturbed or report.is_moving
  @is_painted = false
  report
}

fn Display.paint(edit self, pen: CanvasRenderingContext2D) {
  sharp = (F64(pen.canvas.client_width) * window.device_pixel_ratio).round().to_int_clamped()
  width = @resolution.width(sharp, @is_moving)
  if @is_painted and width == pen.canvas.width { return }

  started = window.performance.now()
  picture = cushion.picture(@cushion, @lamp, width)
  show(pen, picture)
  if @is_moving {
    @resolution.record(width, window.performance.now() - started)
  }

  @glints = picture.glints
  @is_painted = true
}

fn show(pen: CanvasRenderingContext2D, picture: Picture) {
  if pen.canvas.width != picture.width or pen.canvas.height != picture.height {
    pen.canvas.width = picture.width
    pen.canvas.height = picture.height
  }

  bytes = Uint8ClampedArray(Uint32Array(picture.pixels).buffer)
  pen.put_image_data(ImageData(bytes, picture.width), 0, 0)
}
