import ./studio { guest }

fn small(start: Place, quarters: Int) -> Roller {
  Roller { lock: 0, start, size: :small, winding: :clockwise, quarters }
}

test "a curl runs on over the rollers that made it, and ends where the winding changes" {
  rollers = [
    small(1, 2),
    small(3, 3),
    small(6, 4),
    Roller { ..small(10, 1), winding: :counterclockwise },
  ]
  style = guest(studio.encode(rollers))?.style else panic("the link was refused")
  curl = Curl { lock: 0, start: 1, size: :small, winding: :clockwise, quarters: 9 }
  for place in 1..10 { expect curl_at(style, 0, place) == curl }
  expect curl.fewest_rollers() == [small(1, 4), small(5, 4), small(9, 1)]
  expect curl_at(style, 0, 10).fewest_rollers() == rollers[3..]
}
