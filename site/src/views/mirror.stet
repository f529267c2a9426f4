// The salon's mirror, where the customer sits in front of the picture.
import browser
import ../paint/motion { Motion }
import ../paint/reflection { paint_reflection }
import ../paint/scene { LockScene, Mood, Scene }
import ../rules/wording { letter }
import ../salon

const blink_every_ms = 4200.0
const blink_ms = 140.0

live scene = Scene {
  looks: salon.customer.looks,
  mood: mood(),
  picture: if salon.is_in_studio { [] } else { salon.visit.style.traces() },
  shows_picture: not salon.is_finished or salon.close_look is not none,
  locks: List.filled_by(salon.visit.lock_count(), lock => lock_scene(lock)),
  rollers: salon.setting.rollers,
  selected: salon.selected,
  close_look: salon.close_look,
}

fn mood() -> Mood {
  if salon.is_drying { return :dozing }
  if salon.is_finished { return :delighted }
  if salon.visit.is_all_dry() { :aghast } else { :calm }
}

fn lock_scene(lock: Size) -> LockScene {
  LockScene {
    root: salon.visit.style.roots[lock],
    shape: salon.setting.shape(lock),
    is_out: (salon.visit.is_dry(lock) or salon.is_peeking or salon.is_in_studio)
      and not salon.is_drying,
    stray: if salon.verdicts[lock] is :strays(plan) { plan.correction.place } else { none },
  }
}

// What a frame depends on, so that a still mirror isn't painted again.
data Frame { scene: Scene, motion: Motion, is_blinking: Bool, size: (Int, Int, F64) }

fn animate(canvas: HTMLCanvasElement) {
  var motion = Motion.at_rest(@scene), painted: Frame? = none
  var last_frame = await Window.next_frame()
  loop {
    now = await Window.next_frame()
    is_new_customer = painted?.scene.picture != some(@scene.picture)
    if is_new_customer or Window.matches_media("(prefers-reduced-motion: reduce)") {
      motion = Motion.at_rest(@scene)
    } else {
      // A hidden tab gets no frames, so a long gap counts as a short one.
      motion.advance(@scene, min(now - last_frame, 250.0) / 1000.0)
    }

    last_frame = now
    frame = Frame {
      scene: @scene,
      motion,
      is_blinking: now.floor_mod(blink_every_ms) > blink_every_ms - blink_ms,
      size: (canvas.client_width, canvas.client_height, window.device_pixel_ratio),
    }

    if painted == some(frame) { continue }
    paint_reflection(canvas, frame.scene, frame.motion, frame.is_blinking)
    painted = frame
  }
}

fn description() -> Text {
  customer = salon.customer
  if salon.close_look is some(lock) {
    return "A close look at lock {letter(lock)} of {customer.title}"
  }

  has_picture = not salon.is_in_studio and not salon.is_finished
  relation = if has_picture { "with a silhouette of" } else { "wearing" }
  "{customer.name} in the mirror, {relation} {customer.title}"
}

pub view Mirror() {
  <div class="mirror">
    <canvas
      id="mirror"
      role="img"
      aria-label={description()}
      on.mount={await animate(element)}
    ></canvas>
  </div>
}
