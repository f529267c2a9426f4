// The marks that show where each lock first strays: a ring, and a tag with the distance.
import browser
import math { tau }
import ../rules/curve { Point, scalp_radius, steps_per_cm, toward }
import ./camera { Camera }
import ./pen { Pen, circle, fill, line_through, stroke, write }
import ./scene { Scene }

const alarm = "#c8202f"
const ring_radius = 0.9

// These are in pixels, so that a tag can be read however far the camera pulls back.
const tag_half_width = 22.0
const tag_distance = 28.0

pub data Mark { place: Size, ring: Point, tag: Point? }

pub fn marks_of(scene: Scene, camera: Camera) -> List<Mark> {
  var taken = scene.traces().flat_map(poses => poses.map(it => it.at)), marks = List<Mark>()
  for index, lock in scene.locks {
    if not scene.shows(index) { continue }
    place = lock.stray else continue
    ring = scene.picture[index][place * steps_per_cm].at
    tag = clearest_spot(ring, taken, camera)
    taken.push(tag)
    marks.push(Mark { place, ring, tag })
  }

  marks
}

pub fn paint_strays(pen: Pen, scene: Scene, camera: Camera) {
  for mark in marks_of(scene, camera) {
    tag = mark.tag else continue
    paint_mark(pen, mark.ring, tag, "{mark.place} cm", 1.0 / camera.scale)
  }
}

// Of twelve spots round the ring, the one in view that's furthest from the head and all the hair.
fn clearest_spot(ring: Point, taken: [Point], camera: Camera) -> Point {
  reach = ring_radius + tag_distance / camera.scale
  spots = List.filled_by(12, hour => ring + toward(tau * F64(hour) / 12.0) * reach)
  in_view = spots.filter(it => camera.shows(it, tag_half_width))
  in_view.max_by(it => clearance(it, taken)) else spots[0]
}

fn clearance(spot: Point, taken: [Point]) -> F64 {
  var least = spot.distance_to(Point {}) - scalp_radius
  for point in taken { least = min(least, spot.distance_to(point)) }
  least
}

fn paint_mark(pen: Pen, ring: Point, tag: Point, label: Str, pixel: F64) {
  circle(pen, ring, ring_radius)
  stroke(pen, "white", 6.5 * pixel)
  stroke(pen, alarm, 3.5 * pixel)
  line_through(pen, [ring + (tag - ring) * (ring_radius / ring.distance_to(tag)), tag])
  stroke(pen, alarm, 3.0 * pixel)

  pen.save()
  pen.translate(tag.x, tag.y)
  pen.scale(pixel, pixel)
  pen.begin_path()
  pen.round_rect(-tag_half_width, -10, 2.0 * tag_half_width, 20, 10)
  fill(pen, alarm)
  stroke(pen, "white", 1.5)
  write(pen, label, Point {}, 11.0, "white")
  pen.restore()
}
