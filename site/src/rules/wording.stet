// The sentences that the page builds from the rules' answers.
import ./correction { Correction }
import ./plan { Plan }
import ./roller { Roller }
import ./setting { Refusal, Setting }

// Locks are lettered from left to right.
pub fn letter(lock: Size) -> Text { "{Char(u8('A') + u8(lock))}" }

expect letter(0) == "A" and letter(4) == "E"

pub fn turns(quarters: Int) -> Text { quarters.with_noun("quarter turn", "quarter turns") }

pub fn describe(roller: Roller) -> Text {
  "{roller.size.label} roller on lock {letter(roller.lock)}, {roller.start} to {roller.end()} cm, "
    + "{turns(roller.quarters)} {roller.winding.name}"
}

pub fn explain(refusal: Refusal) -> Text {
  match refusal {
    :past_the_tip => "There isn't enough hair for that. Slide the roller toward the root first."
    :in_the_way => "Another roller is in the way, and hair can't be on two at once."
    :none_left(size) => "The cart has no {size.name} rollers left. Take one out of the hair."
  }
}

// Sliding is no help to a roller that would take more hair than its lock has.
pub fn explain_change(refusal: Refusal, setting: Setting, roller: Roller) -> Text {
  if refusal == :past_the_tip and not setting.is_long_enough(Roller { ..roller, start: 0 }) {
    return "There isn't enough hair for that. The whole lock is too short."
  }

  explain(refusal)
}

// Says what's wrong at the first stray bend.
pub fn diagnose(correction: Correction) -> Text {
  "At {correction.place} cm it {fault(correction)}."
}

fn fault(correction: Correction) -> Str {
  if correction.fix is :wind(_, _) {
    return if correction.found == :straight { "stops curling too soon" } else { "curls on too far" }
  }

  :curl(size, winding) = correction.found else return "should start to curl"
  :curl(wanted_size, wanted_winding) = correction.wanted else return "should be straight"
  if winding != wanted_winding { return "curls the wrong way" }
  if size.cm_per_quarter < wanted_size.cm_per_quarter {
    "curls too tightly"
  } else {
    "curls too loosely"
  }
}

// Says what to do about it, in order.
pub fn prescribe(plan: Plan) -> Text {
  here = plan.correction.lock
  if plan.in_the_way.is_empty() and plan.supply == :at_hand { return change_alone(plan.correction) }

  var words = ""
  if not plan.in_the_way.is_empty() { words.add("Take out {names(plan.in_the_way, here)}. ") }
  if plan.supply is :wrong_roller(roller) {
    words.add("The cart has no {roller.size.name} rollers left, so take out {name(roller, here)}. ")
  }

  "{words}Then {change_after_steps(plan)}."
}

fn change_alone(correction: Correction) -> Text {
  which = if correction.found == :straight { "the next" } else { "that" }
  match correction.fix {
    :add(roller) => "Add a {recipe(roller)}."
    :slide(_, roller) => "Slide {which} roller to {roller.start} cm."
    :wind(_, roller) => "Give the roller {turns(roller.quarters)}."
    :swap(_, roller) => "Use a {recipe(roller)}."
    :remove(_) => "Take that roller out."
  }
}

fn recipe(roller: Roller) -> Text {
  "{roller.size.name} roller, {turns(roller.quarters)} {roller.winding.name}"
}

// Once other rollers have been named, "that roller" could be any of them.
fn change_after_steps(plan: Plan) -> Text {
  roller = plan.correction.fix.roller() else panic("nothing comes before taking a roller out")
  named = plan.named else return "add a {recipe(roller)}, at {roller.start} cm on this lock"
  which = name(named, roller.lock)
  match plan.correction.fix {
    :slide(_, _) => "slide {which} to {roller.start} cm"
    :wind(_, _) => "give {which} {turns(roller.quarters)}"
    else => "use a {recipe(roller)}, in place of {which}"
  }
}

// A note that's under lock `here` gives the letter of any other.
fn spot(lock: Size, start: Int, here: Size) -> Text {
  if lock == here { "at {start} cm" } else { "at {start} cm on lock {letter(lock)}" }
}

fn name(roller: Roller, here: Size) -> Text {
  "the {roller.size.name} roller {spot(roller.lock, roller.start, here)}"
}

fn names(rollers: [Roller], here: Size) -> Text { in_a_row(rollers.map(it => name(it, here))) }

fn in_a_row(items: [Text]) -> Text {
  if items.size < 2 { return items.join("") }
  "{items[..items.size - 1].join(", ")} and {items[items.size - 1]}"
}

expect in_a_row(["a"]) == "a" and in_a_row(["a", "b", "c"]) == "a, b and c"
