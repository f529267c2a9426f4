// How a lock is marked where it first strays: a ring, and a tag with the distance. A ring's middle
// and radius are in centimeters, like the picture that it's on. All the rest is in pixels, so that
// it can be read however far the camera pulls back.
import browser
import ../rules/curve { Point }
import ./camera { Camera }
import ./pen { Pen, circle, fill, in_pixels, line_through, stroke, write }

const alarm = "#c8202f"

pub const ring_radius_cm = 0.9

// A ring is red, with white on both sides.
pub const ring_width = 6.5
const red_width = 3.5

pub const line_width = 3.0
pub const tag_width = 44.0
pub const tag_height = 20.0
pub const tag_edge = 1.5

// `place` is the distance from the root. A mark has no tag if there's no room for one.
pub data Mark { place: Size, ring_cm: Point, tag: Point? = none }

pub fn paint_ring(pen: Pen, mark: Mark, camera: Camera) {
  circle(pen, mark.ring_cm, ring_radius_cm)
  stroke(pen, "white", ring_width / camera.scale)
  stroke(pen, alarm, red_width / camera.scale)
}

pub fn paint_tag(pen: Pen, mark: Mark, camera: Camera) {
  tag = mark.tag else return
  (ring, radius) = (camera.pixel(mark.ring_cm), ring_radius_cm * camera.scale)
  in_pixels(pen, () => {
    line_through(pen, [ring + (tag - ring) * (radius / ring.distance_to(tag)), tag])
    stroke(pen, alarm, line_width)

    pen.translate(tag.x, tag.y)
    pen.begin_path()
    pen.round_rect(-tag_width / 2.0, -tag_height / 2.0, tag_width, tag_height, tag_height / 2.0)
    fill(pen, alarm)
    stroke(pen, "white", tag_edge)
    write(pen, "{mark.place} cm", Point {}, 11.0, "white")
  })
}
