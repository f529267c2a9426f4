// What the mirror should show.
import ../rules/curve { Pose, Root, curvatures, trace }
import ../rules/customers { Looks }
import ../rules/roller { Bend, Roller }

pub type Mood = calm | dozing | delighted | aghast

pub data LockScene { root: Root, shape: List<Bend>, is_out: Bool, stray: Size? = none }

pub data Scene {
  looks: Looks,
  mood: Mood,
  picture: List<List<Pose>>,
  shows_picture: Bool,
  locks: List<LockScene>,
  rollers: List<Roller>,
  selected: Size?,
}

// The picture's locks, and the real ones that are out, where they'll come to rest.
pub fn Scene.traces(self) -> List<List<Pose>> {
  @picture + @locks.filter(it => it.is_out).map(it => trace(it.root, curvatures(it.shape)))
}
