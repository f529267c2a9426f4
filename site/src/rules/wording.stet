// The sentences that the page builds from the rules' answers.

// Locks are lettered from left to right.
pub fn letter(lock: Size) -> Text { "{Char(u8('A') + u8(lock))}" }

expect letter(0) == "A" and letter(4) == "E"
