// The sentences that the page builds from the rules' answers.
import ./copying { CopyRefusal }
import ./correction { Correction }
import ./plan { Plan }
import ./roller { Roller, RollerSize }
import ./setting { Refusal, Setting }
import ./supply { Reset }

// Locks are lettered from left to right.
pub fn letter(lock: Size) -> Text { "{Char(u8('A') + u8(lock))}" }

expect letter(0) == "A" and letter(4) == "E"

pub fn turns(quarters: Int) -> Text { quarters.with_noun("quarter turn", "quarter turns") }

pub fn describe(roller: Roller) -> Text {
  "{roller.size.label} roller on lock {letter(roller.lock)}, {roller.start} to {roller.end()} cm, "
    + "{turns(roller.quarters)} {roller.winding.name}"
}

pub fn explain(refusal: Refusal) -> Text {
  match refusal {
    :past_the_tip => "There isn't enough hair for that. Slide the roller toward the root first."
    :in_the_way => "Another roller is in the way, and hair can't be on two at once."
    :none_left(size) => "{run_out(size)}. Take one out of the hair."
  }
}

fn run_out(size: RollerSize) -> Text { "The cart has no {size.name} rollers left" }

// Sliding is no help to a roller that would take more hair than its lock has.
pub fn explain_change(refusal: Refusal, setting: Setting, roller: Roller) -> Text {
  if refusal == :past_the_tip and not setting.is_long_enough(Roller { ..roller, start: 0 }) {
    return "There isn't enough hair for that. The whole lock is too short."
  }

  explain(refusal)
}

pub fn explain_copy(refusal: CopyRefusal, from: Size, to: Size) -> Text {
  reason = match refusal {
    :too_short => "Lock {letter(to)} is too short for lock {letter(from)}'s rollers."
    :too_few(size) => "The cart doesn't have enough {size.name} rollers for lock {letter(to)}."
  }

  "Nothing was copied. {reason}"
}

// Says what's wrong at the first stray bend.
pub fn diagnose(correction: Correction) -> Text {
  "At {correction.place} cm it {fault(correction)}."
}

fn fault(correction: Correction) -> Str {
  if correction.fix is :wind(_, _) {
    return if correction.found == :straight { "stops curling too soon" } else { "curls on too far" }
  }

  :curl(size, winding) = correction.found else return "should start to curl"
  :curl(wanted_size, wanted_winding) = correction.wanted else return "should be straight"
  if winding != wanted_winding { return "curls the wrong way" }
  if size.cm_per_quarter < wanted_size.cm_per_quarter {
    "curls too tightly"
  } else {
    "curls too loosely"
  }
}

// Says what to do about it, in order.
pub fn prescribe(plan: Plan) -> Text {
  if plan.is_change_alone() { return change_alone(plan.correction) }

  here = plan.correction.lock
  var sentences = List<Text>()
  if not plan.in_the_way.is_empty() { sentences.push("Take out {names(plan.in_the_way, here)}.") }
  match plan.supply {
    :at_hand => {}
    :wrong_roller(it) => sentences.push("{run_out(it.size)}, so take out {name(it, here)}.")
    :other_curl(reset) | :own_curl(reset) => sentences.push(set_again(reset, here))
  }

  if plan.supply is not :own_curl(_) { sentences.push("Then {change_after_steps(plan)}.") }
  sentences.join(" ")
}

fn change_alone(correction: Correction) -> Text {
  which = if correction.found == :straight { "the next" } else { "that" }
  match correction.fix {
    :add(roller) => "Add a {recipe(roller)}."
    :slide(_, roller) => "Slide {which} roller to {roller.start} cm."
    :wind(_, roller) => "Give the roller {turns(roller.quarters)}."
    :swap(_, roller) => "Use a {recipe(roller)}."
    :remove(_) => "Take that roller out."
  }
}

fn recipe(roller: Roller) -> Text {
  "{roller.size.name} roller, {turns(roller.quarters)} {roller.winding.name}"
}

fn set_again(reset: Reset, here: Size) -> Text {
  curl = reset.curl
  count = curl.rollers_needed()
  fewest = if count == 1 {
    "one {curl.size.name} roller"
  } else {
    "{count} {curl.size.name} rollers"
  }

  added = reset.going_in.map(it => "a {recipe(it)}, {whereabouts(it.lock, it.start, here)}")
  which = "the curl {whereabouts(curl.lock, curl.start, here)}"
  "{run_out(curl.size)}, so make {which} with {fewest}. "
    + "Take out {names(reset.coming_out, here)}. Add {added.join(", and ")}."
}

// Once other rollers have been named, "that roller" could be any of them.
fn change_after_steps(plan: Plan) -> Text {
  roller = plan.correction.fix.roller() else panic("nothing comes before taking a roller out")
  add = "add a {recipe(roller)}, at {roller.start} cm on this lock"
  named = plan.named else return add

  // The roller to swap may have reached into the next curl, and come out when that was set again.
  if plan.supply.coming_out().has(named) { return add }
  which = name(named, roller.lock)
  match plan.correction.fix {
    :slide(_, _) => "slide {which} to {roller.start} cm"
    :wind(_, _) => "give {which} {turns(roller.quarters)}"
    else => "use a {recipe(roller)}, in place of {which}"
  }
}

// A note that's under lock `here` gives the letter of any other.
fn whereabouts(lock: Size, start: Int, here: Size) -> Text {
  if lock == here { "at {start} cm" } else { "at {start} cm on lock {letter(lock)}" }
}

fn name(roller: Roller, here: Size) -> Text {
  "the {roller.size.name} roller {whereabouts(roller.lock, roller.start, here)}"
}

fn names(rollers: [Roller], here: Size) -> Text { in_a_row(rollers.map(it => name(it, here))) }

fn in_a_row(items: [Text]) -> Text {
  if items.size < 2 { return items.join("") }
  "{items[..items.size - 1].join(", ")} and {items[items.size - 1]}"
}

expect in_a_row(["a"]) == "a" and in_a_row(["a", "b", "c"]) == "a, b and c"
