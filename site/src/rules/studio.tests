test "a code brings back the rollers that it was made from" (rollers: List<Roller>) {
  setting = model.style.set_with(rollers.map(it => Roller { ..it, lock: it.lock % 5 }))
  expect decode(encode(setting.rollers))
    == if setting.rollers.is_empty() { none } else { some(setting) }
}

test "a code that has been sent keeps its meaning" {
  // (2 × 30 + 5) × 32 + (2 × 2 + 1) × 4 + 2 is 2102, or 836 in hexadecimal.
  expect decode("0836")?.rollers
    == some([Roller { lock: 2, start: 5, size: :large, winding: :clockwise, quarters: 3 }])
}

test "a code is refused if it's damaged, or if its rollers break a rule" {
  (overlapping, past_the_tip, no_such_lock) = ("08360836", "01ff", "ffff")
  seven_small = ["0000", "0020", "0040", "0060", "0080", "00a0", "00c0"].join("")
  for code in [
    "",
    "083",
    "08g6",
    "-836",
    "éé",
    overlapping,
    past_the_tip,
    no_such_lock,
    seven_small,
  ] {
    expect dare_with_code(code) is none
  }

  expect dare_with_code(seven_small.first_bytes(24)) is not none
}

test "no text makes the decoder panic" (code: Text) { _ = dare_with_code(code) }
