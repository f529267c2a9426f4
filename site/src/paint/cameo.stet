// The picture that a customer brings: a head and its hairdo, cut out of dark paper.
import browser
import ../rules/curve { Point, scalp_radius }
import ../rules/style { Style }
import ./camera { bounds_around }
import ./hair { paint_silhouette }
import ./pen { Pen, begin, circle, fill, ink, oval }

pub fn paint_cameo(canvas: HTMLCanvasElement, style: Style) {
  pen = canvas.get_context("2d") else return
  locks = style.traces()
  _ = begin(canvas, pen, bounds_around(locks))
  for poses in locks { paint_silhouette(pen, poses) }

  circle(pen, Point {}, scalp_radius)
  fill(pen, ink)
  oval(pen, 0.0, 1.0, 2.5, 2.8)
  fill(pen, ink)
  pen.fill_rect(-0.9, 3.0, 1.8, 3.0)
  oval(pen, 0.0, 6.4, 3.8, 1.4)
  fill(pen, ink)
}
