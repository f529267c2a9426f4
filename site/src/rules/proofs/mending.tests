import ../roller { Roller }
import ../studio { dare_with_code, encode, model }

test "corrections lead from straight hair to a dare's style, with just its cart" (
  rollers: List<Roller>,
  are_alike: Bool,
) {
  // Rollers that are alike run together into long curls, and use up their size.
  invented = model.style.set_with(rollers.map(it => {
    roller = Roller { ..it, lock: it.lock % 5, start: it.start % 20 }
    if are_alike { Roller { ..roller, size: :small, winding: :clockwise } } else { roller }
  }))

  if invented.rollers.is_empty() { return }
  style =
    dare_with_code(encode(invented.rollers))?.style else panic("the studio's link was refused")
  setting = follow(Visit(style)).setting
  for lock in 0..5 { expect setting.shape(lock) == invented.shape(lock) }
}
