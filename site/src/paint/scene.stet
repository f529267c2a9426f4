// What the mirror should show.
import ../rules/curve { Pose, Root, curvatures, trace }
import ../rules/customer { Looks }
import ../rules/roller { Bend, Roller }

pub type Mood = calm | dozing | delighted | aghast

pub data LockScene { root: Root, shape: List<Bend>, is_out: Bool, stray: Size? = none }

pub data Scene {
  looks: Looks,
  mood: Mood,
  picture: List<List<Pose>>,
  shows_picture: Bool,
  locks: List<LockScene>,
  rollers: List<Roller>,
  selected: Size?,
  close_look: Size? = none,
}

// A close look leaves out every other lock.
pub fn Scene.shows(self, lock: Size) -> Bool { @close_look is none or @close_look == some(lock) }

pub fn Scene.shown_picture(self) -> List<List<Pose>> {
  if @close_look is some(lock) { [@picture[lock]] } else { @picture }
}

// The picture's locks, and the real ones that are out, where they'll come to rest.
pub fn Scene.traces(self) -> List<List<Pose>> {
  var traces = @shown_picture()
  for index, lock in @locks {
    if lock.is_out and @shows(index) { traces.push(trace(lock.root, curvatures(lock.shape))) }
  }

  traces
}
