// Everything in the mirror, from back to front.
import browser
import ../rules/curve { toward, trace }
import ../rules/roller { Roller }
import ../rules/wording { letter }
import ./hair { paint_lock, paint_measure, paint_silhouette, paint_stretch }
import ./marks { Mark, paint_ring, paint_tag }
import ./motion { Motion }
import ./pen { Pen, begin, circle, cream, fill, ink, stroke, write }
import ./portrait { paint_portrait }
import ./props { paint_confetti, paint_curlers, paint_hood }
import ./scene { Scene }
import ./tagging { marks_of }

// The layers, from the back. In a close look, the notches and the letter go over the hair and over
// the ring too, which passes just where the notches on either side of it are. Only the dryer's hood
// and the confetti go over a tag.
table Layer    | in_whole_head: Bool | in_close_look: Bool | fades_with_picture: Bool {
  portrait     | true                | true                | false
  curlers      | true                | true                | false
  silhouettes  | true                | true                | true
  stretches    | true                | true                | true
  measure      | true                | false               | true
  hair         | true                | true                | false
  letters      | true                | false               | true
  rings        | true                | true                | true
  bold_measure | false               | true                | true
  lone_letter  | false               | true                | true
  tags         | true                | true                | true
  hood         | true                | true                | false
  confetti     | true                | true                | false
}

pub fn paint_reflection(
  canvas: HTMLCanvasElement,
  scene: Scene,
  motion: Motion,
  is_blinking: Bool,
) {
  pen = canvas.get_context("2d") else return
  camera = begin(canvas, pen, motion.bounds())
  marks = if scene.mood == :dozing { List<Mark>() } else { marks_of(scene, camera) }

  // The picture dims while the dryer is in front of it.
  opacity = (motion.picture.value * (1.0 - 0.85 * motion.hood.value)).clamp(0.0, 1.0)
  for layer in Layer.all {
    is_shown = if scene.close_look is none { layer.in_whole_head } else { layer.in_close_look }
    if not is_shown { continue }
    pen.global_alpha = if layer.fades_with_picture { opacity } else { 1.0 }
    match layer {
      :portrait => paint_portrait(pen, scene.looks, scene.mood, is_blinking)
      :curlers => paint_curlers(pen, rolled_up(scene, motion))
      :silhouettes => for poses in scene.shown_picture() { paint_silhouette(pen, poses) }
      :stretches => paint_stretches(pen, scene)
      :measure => paint_measure(pen, scene.picture)
      :bold_measure => paint_measure(pen, scene.shown_picture(), is_bold: true)
      :hair => paint_locks(pen, scene, motion)
      :letters | :lone_letter => paint_letters(pen, scene)
      :rings => for mark in marks { paint_ring(pen, mark, camera) }
      :tags => for mark in marks { paint_tag(pen, mark, camera) }
      :hood => paint_hood(pen, motion.hood.value, motion.seconds_drying)
      :confetti => paint_confetti(pen, motion.seconds_delighted)
    }
  }
}

fn rolled_up(scene: Scene, motion: Motion) -> List<Roller> {
  scene.rollers.filter(it => scene.shows(it.lock) and not motion.locks[it.lock].is_out)
}

fn paint_stretches(pen: Pen, scene: Scene) {
  for index, roller in scene.rollers {
    if scene.locks[roller.lock].is_out or not scene.shows(roller.lock) { continue }
    paint_stretch(pen, scene.picture[roller.lock], roller, scene.selected == some(index))
  }
}

// A lock springs out by growing from its root.
fn paint_locks(pen: Pen, scene: Scene, motion: Motion) {
  for index, lock in motion.locks {
    if lock.reach.value < 0.02 or not scene.shows(index) { continue }
    poses = trace(scene.locks[index].root, lock.curvatures.map(it => it.value))
    root = poses[0].at
    pen.save()
    pen.translate(root.x, root.y)
    pen.scale(lock.reach.value, lock.reach.value)
    pen.translate(-root.x, -root.y)
    paint_lock(pen, poses, scene.looks)
    pen.restore()
  }
}

// Each lock has its letter at the root, as it does on the bench.
fn paint_letters(pen: Pen, scene: Scene) {
  for index, lock in scene.locks {
    if not scene.shows(index) { continue }
    root = lock.root.pose()
    center = root.at - toward(root.heading) * 0.15
    circle(pen, center, 0.52)
    fill(pen, cream)
    stroke(pen, ink, 0.09)
    write(pen, letter(index), center, 0.68, ink)
  }
}
