// Hair turns by whole quarters. A correction counts on that to find a roller for a pictured curl.
import ../roller { Bend, RollerSize }
import ../setting { Setting }

// How many more centimeters it takes to finish the quarter turn that's under way at `place`.
pub spec fn left_of_quarter(shape: [Bend], place: Int) -> Int {
  claim 0 <= result

  if not (0 < place <= shape.size) { return 0 }
  before = left_of_quarter(shape, place - 1)
  if before > 0 { return before - 1 }
  if shape[place - 1] is :curl(size, _) { size.cm_per_quarter - 1 } else { 0 }
}

// No quarter turn is cut short, by the tip or by another kind of bend.
pub spec fn has_whole_quarters(shape: [Bend]) -> Bool {
  every place in 1..=shape.size {
    left_of_quarter(shape, place) == 0 or (place < shape.size and shape[place] == shape[place - 1])
  }
}

// A roller's quarter turns are counted from its own start, whatever comes before it.
pub proof fn quarters_follow_rollers(setting: Setting, lock: Size, place: Size) {
  require lock < setting.lengths.size and place <= setting.lengths[lock]
  claim left_of_quarter(setting.shape(lock), place) == match setting.roller_at(lock, place) {
    some(i) => (setting.rollers[i].end() - place) % setting.rollers[i].size.cm_per_quarter
    none => 0
  }

  if place > 0 { quarters_follow_rollers(setting, lock, place - 1) }
}

pub proof fn rollers_turn_whole_quarters(setting: Setting, lock: Size) {
  require lock < setting.lengths.size
  claim has_whole_quarters(setting.shape(lock))

  spec shape = setting.shape(lock)
  prove every place in 1..=shape.size {
    left_of_quarter(shape, place) == 0 or (place < shape.size and shape[place] == shape[place - 1])
  } by {
    quarters_follow_rollers(setting, lock, place)
  }
}

// Two locks that are alike up to a place can't part there in the middle of a quarter turn.
pub proof fn parts_between_quarters(shape: [Bend], picture: [Bend], place: Size) {
  require has_whole_quarters(shape) and has_whole_quarters(picture)
  require place < shape.size and place < picture.size
  require shape[..place] == picture[..place] and shape[place] != picture[place]
  claim left_of_quarter(shape, place) == 0 and left_of_quarter(picture, place) == 0

  // They've turned alike so far, so an unfinished quarter would go on in both.
  prove every earlier in 0..=place {
    left_of_quarter(shape, earlier) == left_of_quarter(picture, earlier)
  }
}

// So the picture's curl goes on from there for at least a quarter turn.
pub proof fn curls_for_a_quarter(picture: [Bend], start: Size) {
  require has_whole_quarters(picture) and start < picture.size
  require left_of_quarter(picture, start) == 0
  claim if picture[start] is :curl(size, _) {
    start + size.cm_per_quarter <= picture.size
      and every place in start..start + size.cm_per_quarter { picture[place] == picture[start] }
  }
}

// A curl that's taken from end to end is a whole number of quarter turns.
pub proof fn curls_by_whole_quarters(picture: [Bend], start: Size, end: Size, size: RollerSize) {
  require has_whole_quarters(picture) and start < end <= picture.size
  require picture[start] is :curl(curled, _) and curled == size
  require every place in start..end { picture[place] == picture[start] }
  require start == 0 or picture[start - 1] != picture[start]
  require end == picture.size or picture[end] != picture[start]
  claim (end - start) % size.cm_per_quarter == 0

  prove every place in start..=end {
    (place - start + left_of_quarter(picture, place)) % size.cm_per_quarter == 0
  }
}
