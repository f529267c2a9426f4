// How the mirror gets from one scene to the next. Everything that moves hangs on a spring.
import ../rules/curve { curvatures }
import ./camera { Bounds, bounds_around, bounds_of_lock }
import ./scene { Scene }

// A lock comes off its rollers wound this much too tight, and then relaxes.
const tightness_on_release = 2.2
pub const party_seconds = 4.0

table Feel | stiffness: F64 | damping: F64 {
  bouncy   | 95.0           | 7.5
  smooth   | 110.0          | 21.0
}

// Springs are worked out in steps no longer than this, or they'd fly apart on a slow screen.
const longest_step = 1.0 / 60.0

pub data Spring { value: F64 = 0.0, speed: F64 = 0.0 }

fn Spring.follow(edit self, target: F64, feel: Feel, seconds: F64) {
  @speed += (feel.stiffness * (target - @value) - feel.damping * @speed) * seconds
  @value += @speed * seconds

  // Coming to a dead stop is what lets the mirror rest between changes.
  if (target - @value).abs() < 0.002 and @speed.abs() < 0.02 { self = Spring { value: target } }
}

// `reach` is 0 for a lock that's rolled up on the head, and 1 for one that's out.
pub data LockMotion { reach: Spring, curvatures: List<Spring>, is_out: Bool }

pub data Motion {
  locks: List<LockMotion>,
  // These two run from 0, for lifted or hidden, to 1.
  hood: Spring,
  picture: Spring,
  // The left, top, right and bottom of what's in view.
  edges: List<Spring>,
  seconds_drying: F64 = 0.0,
  seconds_delighted: F64 = 0.0,
}

fn level(is_on: Bool) -> F64 {
  if is_on { 1.0 } else { 0.0 }
}

fn resting(values: [F64]) -> List<Spring> { values.map(value => Spring { value }) }

// The scene as it looks once everything has stopped.
pub fn Motion.at_rest(scene: Scene) -> Motion {
  Motion {
    locks: scene.locks.map(lock => LockMotion {
      reach: Spring { value: level(lock.is_out) },
      curvatures: resting(curvatures(lock.shape)),
      is_out: lock.is_out,
    }),
    hood: Spring { value: level(scene.mood == :dozing) },
    picture: Spring { value: level(scene.shows_picture) },
    edges: resting(edges_of(scene)),
  }
}

// The camera pulls back for a lock that has gone wide of the picture, but not in a close look.
fn edges_of(scene: Scene) -> List<F64> {
  bounds = if scene.close_look is some(lock) {
    bounds_of_lock(scene.picture[lock])
  } else {
    bounds_around(scene.traces())
  }

  [bounds.left, bounds.top, bounds.right, bounds.bottom]
}

pub fn Motion.bounds(self) -> Bounds {
  Bounds {
    left: @edges[0].value,
    top: @edges[1].value,
    right: @edges[2].value,
    bottom: @edges[3].value,
  }
}

pub fn Motion.advance(edit self, scene: Scene, seconds: F64) {
  @seconds_drying = if scene.mood == :dozing { @seconds_drying + seconds } else { 0.0 }
  @seconds_delighted = if scene.mood == :delighted {
    min(@seconds_delighted + seconds, party_seconds)
  } else {
    0.0
  }

  edges = edges_of(scene)
  steps = (seconds / longest_step).ceil().to_int_clamped(1, 60)
  step = seconds / F64(steps)
  for _ in 0..steps {
    @hood.follow(level(scene.mood == :dozing), :smooth, step)
    @picture.follow(level(scene.shows_picture), :smooth, step)
    for side, edge in edges { @edges[side].follow(edge, :smooth, step) }
    for index, lock in scene.locks {
      @locks[index].follow(curvatures(lock.shape), lock.is_out and @hood.value < 0.5, step)
    }
  }
}

// A lock that's being rolled up keeps its old shape, so as not to give away its new one.
fn LockMotion.follow(edit self, wanted: [F64], is_out: Bool, seconds: F64) {
  if is_out and not @is_out {
    @curvatures = resting(wanted.map(it => it * tightness_on_release))
  }

  @is_out = is_out
  @reach.follow(level(is_out), if is_out { :bouncy } else { :smooth }, seconds)
  if not is_out { return }
  for place, curvature in wanted { @curvatures[place].follow(curvature, :bouncy, seconds) }
}
