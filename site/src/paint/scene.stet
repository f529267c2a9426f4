// Everything in the mirror, from back to front.
import browser
import ../rules/curve { Pose, toward }
import ../rules/customers { Looks }
import ../rules/roller { Roller }
import ../rules/style { Style }
import ../rules/wording { letter }
import ./camera { bounds_around }
import ./hair { paint_measure, paint_silhouette, paint_stretch }
import ./pen { Pen, begin, circle, cream, fill, ink, stroke, write }
import ./portrait { Mood, paint_portrait }

pub data Scene { looks: Looks, style: Style, rollers: List<Roller>, selected: Size?, mood: Mood }

pub fn paint_scene(canvas: HTMLCanvasElement, scene: Scene, is_blinking: Bool) {
  pen = canvas.get_context("2d") else return
  pictured = scene.style.traces()
  _ = begin(canvas, pen, bounds_around(pictured))
  paint_portrait(pen, scene.looks, scene.mood, is_blinking)
  for poses in pictured { paint_silhouette(pen, poses) }
  for index, roller in scene.rollers {
    paint_stretch(pen, pictured[roller.lock], roller, scene.selected == some(index))
  }

  for lock, poses in pictured {
    paint_measure(pen, poses)
    paint_letter(pen, lock, poses[0])
  }
}

// Each lock has its letter at the root, as it does on the bench.
fn paint_letter(pen: Pen, lock: Size, root: Pose) {
  center = root.at - toward(root.heading) * 0.15
  circle(pen, center, 0.52)
  fill(pen, cream)
  stroke(pen, ink, 0.09)
  write(pen, letter(lock), center, 0.68, ink)
}
