// Draws the glints and the sparks, on a canvas that lies over the cushion and spills past its
// edges.
import browser
import ./color { white }
import ./painting { Glint }
import ./pillow { scene }
import ./sparks { Spark }

// How far the canvas reaches past each side of the scene, as a share of it. style.css has this too.
const overhang = 0.1

const star_radius = 48.0

pub data Starlight { pen: CanvasRenderingContext2D, star: OffscreenCanvas }

pub fn Starlight.new(pen: CanvasRenderingContext2D) -> Starlight {
  star = OffscreenCanvas(2.0 * star_radius, 2.0 * star_radius)
  paint_star(star)

  // A canvas is blank after the browser has reset its graphics.
  star.on_contextrestored(_ => paint_star(star))
  Starlight { pen, star }
}

// A soft glow with four long rays.
fn paint_star(canvas: OffscreenCanvas) {
  pen = canvas.get_context("2d") else panic("the star's canvas has a 2D context")
  glow = pen.create_radial_gradient(0, 0, 0, 0, 0, star_radius)
  glow.add_color_stop(0, "rgb(255 255 255)")
  glow.add_color_stop(0.25, "rgb(255 246 220 / 0.55)")
  glow.add_color_stop(1, "rgb(255 230 180 / 0)")
  pen.fill_style = glow
  for (width, height) in [(0.34, 0.34), (1.0, 0.055), (0.055, 1.0)] {
    pen.set_transform(width, 0, 0, height, star_radius, star_radius)
    pen.fill_rect(-star_radius, -star_radius, 2.0 * star_radius, 2.0 * star_radius)
  }
}

// The glints twinkle as `seconds` goes by.
pub fn Starlight.draw(self, glints: [Glint], sparks: [Spark], seconds: F64) {
  @clear()
  for glint in glints {
    twinkle = 0.8 + 0.2 * (2.4 * seconds + 1.3 * glint.at.x + 2.1 * glint.at.y).sin()
    @draw_star(
      glint.at.x,
      glint.at.y,
      (2.0 + 3.8 * glint.strength) * twinkle,
      glint.strength * twinkle,
    )
  }

  for spark in sparks { @draw_spark(spark) }
}

// Wipes the canvas, and sets its pen to draw in the scene's coordinates.
fn Starlight.clear(self) {
  canvas = @pen.canvas
  width = (F64(canvas.client_width) * min(window.device_pixel_ratio, 1.5)).to_int_clamped(1, 1800)
  height = (F64(width) * scene.y / scene.x).ceil().to_int_clamped()
  if canvas.width != width or canvas.height != height {
    canvas.width = width
    canvas.height = height
  }

  @pen.reset_transform()
  @pen.clear_rect(0, 0, canvas.width, canvas.height)
  scale = F64(width) / (scene.x * (1.0 + 2.0 * overhang))
  @pen.scale(scale, scale)
  @pen.translate(scene.x * overhang, scene.y * overhang)
  @pen.global_composite_operation = :lighter
  @pen.line_cap = :round
}

fn Starlight.draw_star(self, x: F64, y: F64, radius: F64, opacity: F64) {
  @pen.global_alpha = opacity
  @pen.draw_image(@star, x - radius, y - radius, 2.0 * radius, 2.0 * radius)
}

// A spark is a star with a tail in its sequin's color.
fn Starlight.draw_spark(self, spark: Spark) {
  tail = spark.at - spark.velocity * 0.07
  @draw_star(spark.at.x, spark.at.y, spark.size * 1.5, spark.brightness())
  @pen.stroke_style = "{spark.flip.color.mixed_with(white, 0.45).css()}"
  @pen.line_width = 0.13 * spark.size
  @pen.begin_path()
  @pen.move_to(spark.at.x, spark.at.y)
  @pen.line_to(tail.x, tail.y)
  @pen.stroke()
}
