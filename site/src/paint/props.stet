// The curlers, the dryer's hood and the confetti.
import browser
import math { pi }
import random
import ../rules/curve { toward }
import ../rules/roller { Roller, RollerSize }
import ./motion { party_seconds }
import ./pen { Pen, cream, fill, ink, oval, stroke }

// The rollers of the locks that are rolled up sit in an arc over the forehead.
pub fn paint_curlers(pen: Pen, rollers: [Roller]) {
  spacing = min(0.5, 2.7 / F64(max(rollers.size, 1)))
  for i, roller in rollers.sorted_by(it => (it.lock, it.start)) {
    angle = (F64(i) - F64(rollers.size - 1) / 2.0) * spacing
    center = toward(angle) * 1.95
    girth = 0.3 + 0.13 * F64(roller.size.cm_per_quarter)
    pen.save()
    pen.translate(center.x, center.y)
    pen.rotate(angle)
    pen.begin_path()
    pen.round_rect(-girth / 2.0, -0.55, girth, 1.1, 0.16)
    fill(pen, roller.size.color)
    stroke(pen, ink, 0.07)
    for y in [-0.28, 0.0, 0.28] {
      oval(pen, 0.0, y, 0.06, 0.06)
      fill(pen, ink)
    }

    pen.restore()
  }
}

// `lowered` runs from 0, where the hood is out of sight, to 1, where it's on the head.
pub fn paint_hood(pen: Pen, lowered: F64, seconds: F64) {
  if lowered < 0.01 { return }
  pen.save()
  pen.global_alpha = min(lowered * 4.0, 1.0)
  pen.translate(0.06 * (seconds * 60.0).sin(), (lowered - 1.0) * 24.0)

  pen.begin_path()
  pen.rect(-0.45, -80, 0.9, 74)
  fill(pen, "#cfd8e3")
  stroke(pen, ink, 0.14)

  pen.begin_path()
  pen.move_to(-4.4, -0.2)
  pen.bezier_curve_to(-5.4, -9.4, 5.4, -9.4, 4.4, -0.2)
  fill(pen, "#ff9dba")
  stroke(pen, ink, 0.14)
  pen.begin_path()
  pen.arc(0, -2.6, 3.5, 1.1 * pi, 1.36 * pi)
  stroke(pen, "rgb(255 255 255 / 0.75)", 0.4)

  pen.begin_path()
  pen.round_rect(-4.8, -1.1, 9.6, 1.2, 0.6)
  fill(pen, cream)
  stroke(pen, ink, 0.14)
  for lamp in -2..=2 {
    oval(pen, F64(lamp) * 1.1, -2.2, 0.3, 0.3)
    fill(pen, if seconds > F64(lamp + 3) * 0.26 { "#ffe14d" } else { "#b9577a" })
    stroke(pen, ink, 0.08)
  }

  paint_warm_air(pen, seconds)
  pen.restore()
}

fn paint_warm_air(pen: Pen, seconds: F64) {
  if seconds < 0.4 { return }
  for x in [-4.3, -3.5, 3.5, 4.3] {
    pen.begin_path()
    for step in 0..=12 {
      down = F64(step) * 0.2
      pen.line_to(x * (1.0 + down * 0.08) + 0.15 * (down * 5.0 - seconds * 18.0).sin(), 0.6 + down)
    }

    stroke(pen, "rgb(255 140 60 / 0.7)", 0.14)
  }
}

// The same seed on every frame keeps each scrap on its own path.
pub fn paint_confetti(pen: Pen, seconds: F64) {
  if not (0.0 < seconds < party_seconds) { return }
  var rng = random.new(1956)
  for i in 0..90 {
    thrown = toward((rng.float() - 0.5) * 3.4) * (6.0 + rng.float() * 14.0)
    at = thrown * (1.0 - (-seconds * 3.0).exp())
    pen.save()
    pen.global_alpha = min(party_seconds - seconds, seconds * 4.0).clamp(0.0, 1.0)
    pen.translate(at.x, at.y - 3.0 + seconds * seconds * (0.6 + rng.float()))
    pen.rotate(seconds * (rng.float() - 0.5) * 14.0)
    pen.fill_style = RollerSize.all[i % RollerSize.all.size].color
    pen.fill_rect(-0.3, -0.16, 0.6, 0.32)
    pen.restore()
  }
}
