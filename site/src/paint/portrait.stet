// The customer in the chair, without the long locks.
import browser
import math { pi }
import ../rules/curve { Point, scalp_radius }
import ../rules/customer { Looks }
import ./pen { Pen, circle, cream, fill, ink, oval, stroke }
import ./scene { Mood }

const lipstick = "#c92a52"
const shadow = "rgb(90 30 40 / 0.16)"

// The hair's color, made lighter or darker by some points of lightness.
pub fn hair_color(looks: Looks, lighter_by: Int = 0) -> Text {
  (hue, saturation, lightness) = looks.hair
  "hsl({hue} {saturation}% {min(lightness + lighter_by, 98)}%)"
}

pub fn paint_portrait(pen: Pen, looks: Looks, mood: Mood, is_blinking: Bool) {
  paint_cape(pen, looks)
  circle(pen, Point {}, scalp_radius + 0.1)
  fill(pen, hair_color(looks, lighter_by: -10))
  stroke(pen, hair_color(looks, lighter_by: -30), 0.12)
  oval(pen, 0.0, 1.0, 2.45, 2.75)
  fill(pen, looks.skin)

  // Each of these paints one half, which is then mirrored.
  for side in [-1.0, 1.0] {
    pen.save()
    pen.scale(side, 1)
    paint_cheek(pen, looks)
    paint_eye(pen, mood, is_blinking)
    paint_fringe(pen, looks)
    pen.restore()
  }

  pen.begin_path()
  pen.arc(0, 1.45, 0.26, 0.15 * pi, 0.85 * pi)
  stroke(pen, "rgb(90 30 40 / 0.45)", 0.09)
  paint_mouth(pen, mood)
}

// The cape runs on well below the shoulders, since the camera may pull back.
fn paint_cape(pen: Pen, looks: Looks) {
  pen.fill_style = looks.skin
  pen.fill_rect(-0.85, 3.0, 1.7, 2.4)
  oval(pen, 0.0, 3.5, 0.85, 0.7)
  fill(pen, shadow)

  pen.begin_path()
  pen.move_to(-1.0, 4.7)
  pen.bezier_curve_to(-4.0, 5.2, -5.2, 6.0, -5.8, 9.5)
  pen.line_to(-12, 60)
  pen.line_to(12, 60)
  pen.line_to(5.8, 9.5)
  pen.bezier_curve_to(5.2, 6.0, 4.0, 5.2, 1.0, 4.7)
  fill(pen, looks.cape)

  pen.save()
  pen.clip()
  for row in 0..16 {
    for column in -5..=5 {
      oval(pen, F64(2 * column + row % 2) * 0.9, 5.4 + F64(row) * 1.1, 0.2, 0.2)
      fill(pen, "rgb(255 255 255 / 0.45)")
    }
  }

  pen.restore()

  pen.begin_path()
  pen.move_to(-1.05, 4.7)
  pen.quadratic_curve_to(0, 5.4, 1.05, 4.7)
  stroke(pen, cream, 0.6)
}

fn paint_cheek(pen: Pen, looks: Looks) {
  oval(pen, 2.45, 1.3, 0.4, 0.55)
  fill(pen, looks.skin)
  oval(pen, 2.55, 2.05, 0.25, 0.25)
  fill(pen, cream)
  oval(pen, 1.5, 1.85, 0.5, 0.34)
  fill(pen, "rgb(240 80 110 / 0.3)")
}

fn paint_eye(pen: Pen, mood: Mood, is_blinking: Bool) {
  (x, y) = (1.0, 0.8)
  pen.begin_path()
  if mood == :delighted {
    pen.arc(x, y + 0.2, 0.42, 1.1 * pi, 1.9 * pi)
    stroke(pen, ink, 0.14)
  } else if mood == :dozing or is_blinking {
    pen.arc(x, y - 0.15, 0.42, 0.12 * pi, 0.88 * pi)
    stroke(pen, ink, 0.13)
  } else {
    (height, pupil) = if mood == :aghast { (0.56, 0.15) } else { (0.42, 0.25) }
    oval(pen, x, y, 0.45, height)
    fill(pen, "white")
    oval(pen, x - 0.03, y - 0.1, pupil, pupil)
    fill(pen, ink)
    pen.begin_path()
    pen.ellipse(x, y, 0.45, height, 0, pi, 1.92 * pi)
    pen.line_to(x + 0.68, y - 0.3)
    stroke(pen, ink, 0.11)
  }

  worry = if mood == :aghast { 0.3 } else { 0.0 }
  pen.begin_path()
  pen.move_to(0.55, -0.02 - worry)
  pen.quadratic_curve_to(1.0, -0.3, 1.45, -0.02)
  stroke(pen, "rgb(58 31 71 / 0.7)", 0.1)
}

fn paint_fringe(pen: Pen, looks: Looks) {
  pen.begin_path()
  pen.arc(0, 0, scalp_radius, -0.51 * pi, 0.08 * pi)
  pen.line_to(2.45, 0.8)
  pen.bezier_curve_to(2.2, -0.7, 0.7, -0.5, -0.02, -1.5)
  fill(pen, hair_color(looks))

  for sweep in [0.0, 0.5, 1.0] {
    pen.begin_path()
    pen.move_to(0.25, -1.75 - sweep * 0.9)
    pen.quadratic_curve_to(0.9 + sweep, -1.0 - sweep * 1.3, 2.1 + sweep * 0.6, -0.65)
    stroke(pen, hair_color(looks, lighter_by: 13), 0.1)
  }
}

fn paint_mouth(pen: Pen, mood: Mood) {
  match mood {
    :aghast => {
      oval(pen, 0.0, 2.65, 0.34, 0.44)
      fill(pen, ink)
    }
    :delighted => {
      pen.begin_path()
      pen.arc(0, 2.25, 0.8, 0, pi)
      pen.close_path()
      fill(pen, "white")
    }
    :calm | :dozing => {
      pen.begin_path()
      pen.move_to(-0.6, 2.4)
      pen.quadratic_curve_to(0, 3.0, 0.6, 2.4)
      pen.quadratic_curve_to(0, 2.55, -0.6, 2.4)
      fill(pen, lipstick)
    }
  }

  stroke(pen, lipstick, 0.16)
}
