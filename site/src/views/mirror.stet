// The salon's mirror, where the customer sits in front of the picture.
import browser
import ../paint/scene { Scene, paint_scene }
import ../salon

const blink_every_ms = 4200.0
const blink_ms = 140.0

live scene = Scene {
  looks: salon.customer.looks,
  style: salon.visit.style,
  rollers: salon.setting.rollers,
  selected: salon.selected,
  mood: :calm,
}

// What a frame depends on, so that a still mirror isn't painted again.
data Frame { scene: Scene, is_blinking: Bool, size: (Int, Int, F64) }

fn animate(canvas: HTMLCanvasElement) {
  var painted: Frame? = none
  loop {
    now = await Window.next_frame()
    frame = Frame {
      scene: @scene,
      is_blinking: now.floor_mod(blink_every_ms) > blink_every_ms - blink_ms,
      size: (canvas.client_width, canvas.client_height, window.device_pixel_ratio),
    }

    if painted == some(frame) { continue }
    paint_scene(canvas, frame.scene, frame.is_blinking)
    painted = frame
  }
}

pub view Mirror() {
  <div class="mirror">
    <canvas
      id="mirror"
      role="img"
      aria-label="{salon.customer.name} in the mirror, with a silhouette of {salon.customer.title}"
      on.mount={await animate(element)}
    ></canvas>
  </div>
}
