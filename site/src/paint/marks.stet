// The marks that show where each lock first strays: a ring, and a tag with the distance.
import browser
import ../rules/curve { Point, scalp_radius, steps_per_cm }
import ./camera { Camera }
import ./pen { Pen, circle, fill, line_through, stroke, write }
import ./scene { Scene }
import ./tagging { line_width, place_tags, ring_width, tag_edge, tag_height, tag_width }

const alarm = "#c8202f"
const ring_radius = 0.9

// A mark has no tag if there's no room for one.
pub data Mark { place: Size, ring: Point, tag: Point? = none }

pub fn marks_of(scene: Scene, camera: Camera) -> List<Mark> {
  var marks = List<Mark>()
  for index, lock in scene.locks {
    if not scene.shows(index) { continue }
    place = lock.stray else continue
    marks.push(Mark { place, ring: scene.picture[index][place * steps_per_cm].at })
  }

  hair = scene.traces().flat_map(poses => poses.map(it => it.at))
  rings = marks.map(it => camera.pixel(it.ring))
  tags = place_tags(
    rings,
    ring_radius * camera.scale,
    camera.size,
    pixel => clearance(camera.point(pixel), hair),
  )
  for index, tag in tags { marks[index].tag = tag.map(pixel => camera.point(pixel)) }
  marks
}

// How far a tag's middle is from the head and all the hair.
fn clearance(tag: Point, hair: [Point]) -> F64 {
  var least = tag.distance_to(Point {}) - scalp_radius
  for point in hair { least = min(least, tag.distance_to(point)) }
  least
}

// `pixel` is the size of one, in centimeters.
pub fn paint_ring(pen: Pen, mark: Mark, pixel: F64) {
  circle(pen, mark.ring, ring_radius)
  stroke(pen, "white", ring_width * pixel)
  stroke(pen, alarm, 3.5 * pixel)
}

pub fn paint_tag(pen: Pen, mark: Mark, pixel: F64) {
  (ring, some(tag)) = (mark.ring, mark.tag) else return
  line_through(pen, [ring + (tag - ring) * (ring_radius / ring.distance_to(tag)), tag])
  stroke(pen, alarm, line_width * pixel)

  pen.save()
  pen.translate(tag.x, tag.y)
  pen.scale(pixel, pixel)
  pen.begin_path()
  pen.round_rect(-tag_width / 2.0, -tag_height / 2.0, tag_width, tag_height, tag_height / 2.0)
  fill(pen, alarm)
  stroke(pen, "white", tag_edge)
  write(pen, "{mark.place} cm", Point {}, 11.0, "white")
  pen.restore()
}
