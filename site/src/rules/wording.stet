// The sentences that the page builds from the rules' answers.
import ./roller { Roller }
import ./setting { Refusal }

// Locks are lettered from left to right.
pub fn letter(lock: Size) -> Text { "{Char(u8('A') + u8(lock))}" }

expect letter(0) == "A" and letter(4) == "E"

pub fn turns(quarters: Int) -> Text { quarters.with_noun("quarter turn", "quarter turns") }

pub fn describe(roller: Roller) -> Text {
  "{roller.size.label} roller on lock {letter(roller.lock)}, {roller.start} to {roller.end()} cm, "
    + "{turns(roller.quarters)} {roller.winding.name}"
}

pub fn explain(refusal: Refusal) -> Text {
  match refusal {
    :past_the_tip => "There isn't enough hair for that. Slide the roller toward the root first."
    :in_the_way => "Another roller is in the way, and hair can't be on two at once."
    :none_left(size) => "The cart has no {size.name} rollers left. Take one out of the hair."
  }
}
