// The sentences that the page builds from the rules' answers.
import ./correction { Correction }
import ./roller { Roller }
import ./setting { Refusal, Setting }

// Locks are lettered from left to right.
pub fn letter(lock: Size) -> Text { "{Char(u8('A') + u8(lock))}" }

expect letter(0) == "A" and letter(4) == "E"

pub fn turns(quarters: Int) -> Text { quarters.with_noun("quarter turn", "quarter turns") }

pub fn describe(roller: Roller) -> Text {
  "{roller.size.label} roller on lock {letter(roller.lock)}, {roller.start} to {roller.end()} cm, "
    + "{turns(roller.quarters)} {roller.winding.name}"
}

pub fn explain(refusal: Refusal) -> Text {
  match refusal {
    :past_the_tip => "There isn't enough hair for that. Slide the roller toward the root first."
    :in_the_way => "Another roller is in the way, and hair can't be on two at once."
    :none_left(size) => "The cart has no {size.name} rollers left. Take one out of the hair."
  }
}

// Sliding is no help to a roller that would take more hair than its lock has.
pub fn explain_change(refusal: Refusal, setting: Setting, roller: Roller) -> Text {
  if refusal == :past_the_tip and not setting.is_long_enough(Roller { ..roller, start: 0 }) {
    return "There isn't enough hair for that. The whole lock is too short."
  }

  explain(refusal)
}

// Says what's wrong at the first stray bend.
pub fn diagnose(correction: Correction) -> Text {
  "At {correction.place} cm it {fault(correction)}."
}

fn fault(correction: Correction) -> Str {
  if correction.fix is :wind(_, _) {
    return if correction.found == :straight { "stops curling too soon" } else { "curls on too far" }
  }

  :curl(size, winding) = correction.found else return "should start to curl"
  :curl(wanted_size, wanted_winding) = correction.wanted else return "should be straight"
  if winding != wanted_winding { return "curls the wrong way" }
  if size.cm_per_quarter < wanted_size.cm_per_quarter {
    "curls too tightly"
  } else {
    "curls too loosely"
  }
}

pub fn prescribe(correction: Correction) -> Text {
  which = if correction.found == :straight { "the next" } else { "that" }
  match correction.fix {
    :add(roller) => "Add a {recipe(roller)}."
    :slide(_, roller) => "Slide {which} roller to {roller.start} cm."
    :wind(_, roller) => "Give the roller {turns(roller.quarters)}."
    :swap(_, roller) => "Use a {recipe(roller)}."
    :remove(_) => "Take that roller out."
  }
}

fn recipe(roller: Roller) -> Text {
  "{roller.size.name} roller, {turns(roller.quarters)} {roller.winding.name}"
}
