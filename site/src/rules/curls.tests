import ../helpers/shorthand { a, left, right }
import ./studio { dare_with_code }

test "a curl runs on over the rollers that made it, and ends where the winding changes" {
  rollers = [
    right(a, :small, 1, 2),
    right(a, :small, 3, 3),
    right(a, :small, 6, 4),
    left(a, :small, 10, 1),
  ]
  style = dare_with_code(studio.encode(rollers))?.style else panic("the link was refused")
  curl = Curl { lock: 0, start: 1, size: :small, winding: :clockwise, quarters: 9 }
  for place in 1..10 { expect curl_at(style, 0, place) == curl }
  expect curl.fewest_rollers()
    == [right(a, :small, 1, 4), right(a, :small, 5, 4), right(a, :small, 9, 1)]
  expect curl_at(style, 0, 10).fewest_rollers() == rollers[3..]
}
