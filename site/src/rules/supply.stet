// Where a correction gets its roller from.
import ./correction { is_as_pictured }
import ./roller { Roller, RollerSize }
import ./setting { Setting }
import ./style { Style }

pub type Supply = at_hand | wrong_roller(Roller)

pub fn Supply.coming_out(self) -> List<Roller> {
  match self {
    :at_hand => []
    :wrong_roller(roller) => [roller]
  }
}

// The cart has no roller of the size of `needed`, so one has to come from the hair.
pub fn free_a_roller(style: Style, setting: Setting, needed: Roller) -> Supply {
  if least_right(style, setting, needed.size) is some(roller) { return :wrong_roller(roller) }
  :at_hand
}

pub fn is_wrong(style: Style, roller: Roller) -> Bool {
  not is_as_pictured(roller, style.shape(roller.lock))
}

fn cm_as_pictured(style: Style, roller: Roller) -> Int {
  style.shape(roller.lock)[roller.start..roller.end()].count(it => it == roller.bend())
}

// The wrong roller of a size that the player will miss least.
fn least_right(style: Style, setting: Setting, size: RollerSize) -> Roller? {
  setting.rollers
    .filter(it => it.size == size and is_wrong(style, it))
    .min_by(it => (cm_as_pictured(style, it), it.lock, it.start))
}
