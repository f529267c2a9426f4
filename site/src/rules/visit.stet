// One customer's time in the chair: what's in the hair, what the dryer showed, and the score.
import json { Json }
import ./correction { correct, first_stray }
import ./plan { Plan, plan_for }
import ./roller { Roller }
import ./setting { Setting }
import ./style { Style }

part proofs/visit

pub const max_stars = 3
const dryings_for_two_stars = 3

pub type Stars = Int where 1 <= it <= max_stars

// What the player knows about a lock. It's `wet` until it has been dried as it is now.
pub type Verdict = wet | right | strays(Plan)

pub type Visit {
  pub readonly style: Style,
  pub readonly setting: Setting,
  // The rollers as they were at the latest drying.
  pub readonly dried: Setting?,
  pub readonly dryings: u32,
  pub readonly has_peeked: Bool,
}
  // Whatever the player does, the locks have the picture's lengths and the cart is the same cart.
  claim @style.suits(@setting)
  claim if @dried is some(dried) { @style.suits(dried) }
  // The picture never changes, and no drying or peek is taken back.
  claim every method {
    @style == old @style and @dryings >= old @dryings and (@has_peeked or not old @has_peeked)
  }
  // Only the dryer dries.
  claim every method except [dry] { @dried == old @dried }

// A visit as it's saved. It may have been edited by hand, so its rollers aren't trusted to fit.
pub data SavedVisit {
  rollers: List<Roller> = [],
  dried: List<Roller>? = none,
  dryings: u32 = 0,
  has_peeked: Bool = false,
}

pub SavedVisit is Json

pub fn Visit.new(style: Style, saved: SavedVisit = SavedVisit {}) -> Visit {
  claim result.style == style and result.dryings == saved.dryings
  claim result.has_peeked == saved.has_peeked

  // Nothing is dry unless the save says that it was dried.
  claim (result.dried is none) == (saved.dried is none)

  Visit {
    style,
    setting: style.set_with(saved.rollers),
    dried: saved.dried.map(rollers => style.set_with(rollers)),
    dryings: saved.dryings,
    has_peeked: saved.has_peeked,
  }
}

pub fn Visit.saved(self) -> SavedVisit {
  SavedVisit {
    rollers: @setting.rollers,
    dried: @dried?.rollers,
    dryings: @dryings,
    has_peeked: @has_peeked,
  }
}

pub fn Visit.set(edit self, setting: Setting) {
  require @style.suits(setting)

  // The hair is just as the player set it, and setting it dries nothing.
  claim identical(self, Visit { ..old self, setting })

  @setting = setting
}

pub fn Visit.peek(edit self) {
  claim identical(self, Visit { ..old self, has_peeked: true })

  @has_peeked = true
}

pub fn Visit.lock_count(self) -> Size {
  // The claims about "every lock" go by this, so it mustn't leave out one that's in the picture.
  claim result == @style.roots.size

  @setting.lengths.size
}

pub fn Visit.is_dry(self, lock: Size) -> Bool {
  require lock < @lock_count()

  // A lock is dry just when every centimeter of it is curled as it was under the dryer.
  claim result
    == (@dried is some(dried) and every place in 0..@setting.lengths[lock] {
      @setting.bend_at(lock, place) == dried.bend_at(lock, place)
    })

  @dried is some(dried) and dried.shape(lock) == @setting.shape(lock)
}

pub fn Visit.is_all_dry(self) -> Bool {
  claim result == (@dried is not none and every lock in 0..@lock_count() { @is_dry(lock) })

  for lock in 0..@lock_count() {
    if not @is_dry(lock) { return false }
  }

  @dried is not none
}

// Drying hair that's already dry shows nothing new, so it isn't counted.
pub fn Visit.dry(edit self) {
  // It dries the hair that's in the chair, and changes neither a roller nor the picture.
  claim identical(self, Visit { ..old self, dried: @setting, dryings: @dryings })
  claim @is_all_dry()
  claim @dryings == min(old @dryings + Int(not (old self).is_all_dry()), u32.max_value())

  if not @is_all_dry() { @dryings = @dryings.saturating_add(1) }
  @dried = @setting
}

// A correction outlasts changes to its lock for as long as the marked bend is still the first that
// strays. After that it would be out of date, and only the dryer can give another.
pub fn Visit.verdict(self, lock: Size) -> Verdict {
  require lock < @lock_count()
  claim never panics
  claim terminates
  spec shape = @setting.shape(lock)
  spec picture = @style.shape(lock)

  // A lock is called right just when it's dry and matches the picture.
  claim (result == :right) == (@is_dry(lock) and shape == picture)

  // A dry lock always gets an answer.
  claim if @is_dry(lock) { result != :wet }

  // A correction stays for as long as the lock first strays where it did under the dryer.
  claim (result is :strays(_))
    == (@dried is some(dried)
      and shape != picture
      and first_stray(shape, picture) == first_stray(dried.shape(lock), picture))

  // The correction is for the first stray bend of the lock as it is now.
  claim if result is :strays(plan) {
    it = plan.correction
    correct(@setting, lock, picture) == some(it)
      and plan_for(@style, @setting, lock) == some(plan)
      and it.lock == lock
      and shape[it.place] != picture[it.place]
      and every earlier in 0..it.place { shape[earlier] == picture[earlier] }
  }

  dried = @dried else return :wet
  plan = plan_for(@style, @setting, lock) else {
    return if @is_dry(lock) { :right } else { :wet }
  }

  is_marked = first_stray(dried.shape(lock), @style.shape(lock)) == some(plan.correction.place)
  if is_marked { :strays(plan) } else { :wet }
}

pub fn Visit.is_finished(self) -> Bool {
  claim never panics
  claim terminates

  // Nobody leaves with the wrong hair, and nobody with the right hair is kept waiting.
  claim result == every lock in 0..@lock_count() {
    @is_dry(lock) and @setting.shape(lock) == @style.shape(lock)
  }

  // Nobody wins unless the dryer has seen the pictured hairdo.
  claim if result {
    every lock in 0..@lock_count() {
      @dried is some(dried) and dried.shape(lock) == @style.shape(lock)
    }
  }

  for lock in 0..@lock_count() {
    if @verdict(lock) != :right { return false }
  }

  true
}

// The stars that the visit has earned, or else those that it earns if the next drying is right.
pub fn Visit.stars(self) -> Stars {
  claim if @is_finished() {
    (result == 3) == (@dryings <= 1 and not @has_peeked) and (result == 1) == (@dryings > 3)
  }

  // Until then, it shows the stars for the drying that comes next.
  claim if not @is_finished() {
    (result == 3) == (@dryings == 0 and not @has_peeked) and (result == 1) == (@dryings >= 3)
  }

  dryings = if @is_finished() { Int(@dryings) } else { Int(@dryings) + 1 }
  if dryings > dryings_for_two_stars { return 1 }
  if dryings > 1 or @has_peeked { 2 } else { max_stars }
}
