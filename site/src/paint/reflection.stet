// Everything in the mirror, from back to front.
import browser
import ../rules/curve { Pose, toward, trace }
import ../rules/wording { letter }
import ./camera { Camera }
import ./hair { paint_lock, paint_measure, paint_silhouette, paint_stretch }
import ./marks { Mark, marks_of, paint_ring, paint_tag }
import ./motion { Motion }
import ./pen { Pen, begin, circle, cream, fill, ink, stroke, write }
import ./portrait { paint_portrait }
import ./props { paint_confetti, paint_curlers, paint_hood }
import ./scene { Scene }

pub fn paint_reflection(
  canvas: HTMLCanvasElement,
  scene: Scene,
  motion: Motion,
  is_blinking: Bool,
) {
  pen = canvas.get_context("2d") else return
  camera = begin(canvas, pen, motion.bounds())
  paint_portrait(pen, scene.looks, scene.mood, is_blinking)
  curlers = scene.rollers.filter(it => scene.shows(it.lock) and not motion.locks[it.lock].is_out)
  paint_curlers(pen, curlers)

  // The picture dims while the dryer is in front of it.
  opacity = (motion.picture.value * (1.0 - 0.85 * motion.hood.value)).clamp(0.0, 1.0)
  faded(pen, opacity, () => paint_picture(pen, scene))
  paint_locks(pen, scene, motion)
  faded(pen, opacity, () => paint_signs(pen, scene, camera))

  paint_hood(pen, motion.hood.value, motion.seconds_drying)
  paint_confetti(pen, motion.seconds_delighted)
}

fn faded(pen: Pen, opacity: F64, paint: fn()) {
  pen.global_alpha = opacity
  paint()
  pen.global_alpha = 1
}

fn paint_picture(pen: Pen, scene: Scene) {
  for poses in scene.shown_picture() { paint_silhouette(pen, poses) }
  for index, roller in scene.rollers {
    if scene.locks[roller.lock].is_out or not scene.shows(roller.lock) { continue }
    paint_stretch(pen, scene.picture[roller.lock], roller, scene.selected == some(index))
  }

  if scene.close_look is none { paint_measure(pen, scene.picture) }
}

// What goes over the hair. In a close look the notches do, and over the ring too, since it passes
// just where the notches on either side of it are. Nothing goes over a tag.
fn paint_signs(pen: Pen, scene: Scene, camera: Camera) {
  if scene.close_look is none {
    for index, lock in scene.locks { paint_letter(pen, index, lock.root.pose()) }
  }

  marks = if scene.mood == :dozing { List<Mark>() } else { marks_of(scene, camera) }
  for mark in marks { paint_ring(pen, mark, 1.0 / camera.scale) }
  if scene.close_look is some(lock) {
    paint_measure(pen, scene.shown_picture(), is_bold: true)
    paint_letter(pen, lock, scene.locks[lock].root.pose())
  }

  for mark in marks { paint_tag(pen, mark, 1.0 / camera.scale) }
}

// A lock springs out by growing from its root.
fn paint_locks(pen: Pen, scene: Scene, motion: Motion) {
  for index, lock in motion.locks {
    if lock.reach.value < 0.02 or not scene.shows(index) { continue }
    poses = trace(scene.locks[index].root, lock.curvatures.map(it => it.value))
    root = poses[0].at
    pen.save()
    pen.translate(root.x, root.y)
    pen.scale(lock.reach.value, lock.reach.value)
    pen.translate(-root.x, -root.y)
    paint_lock(pen, poses, scene.looks)
    pen.restore()
  }
}

// Each lock has its letter at the root, as it does on the bench.
fn paint_letter(pen: Pen, lock: Size, root: Pose) {
  center = root.at - toward(root.heading) * 0.15
  circle(pen, center, 0.52)
  fill(pen, cream)
  stroke(pen, ink, 0.09)
  write(pen, letter(lock), center, 0.68, ink)
}
