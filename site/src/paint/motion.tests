import ../rules/curve { Root }
import ../rules/customers { customers }
import ./scene { LockScene }

fn scene_with(lock: LockScene) -> Scene {
  Scene {
    looks: customers[0].looks,
    mood: :calm,
    picture: [],
    shows_picture: true,
    locks: [lock],
    rollers: [],
    selected: none,
  }
}

test "a lock springs out and stops in exactly its own shape, at any frame rate" {
  rolled = LockScene {
    root: Root { around: 0, heading: 0 },
    shape: [:straight, :curl(:small, :clockwise), :curl(:small, :counterclockwise)]
      + List.filled(9, :straight),
    is_out: false,
  }

  out = scene_with(LockScene { ..rolled, is_out: true })
  for rate in [4, 60, 240] {
    var motion = Motion.at_rest(scene_with(rolled))
    for _ in 0..rate * 3 { motion.advance(out, 1.0 / F64(rate)) }
    expect motion == Motion.at_rest(out)
  }
}
