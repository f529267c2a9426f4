type Early = Int where 1 <= it <= 5

test "the ledger agrees with a plain list of first wins" (wins: List<(Level, Early, Stars)>) {
  var stars = Map<Text, Stars>(), runs = Map<Text, Run>(), firsts = List<(WalkIn, Int)>()
  for (level, number, earned) in wins {
    walk_in = WalkIn { level, number }
    record_win(edit stars, edit runs, id_of_walk_in(walk_in), earned)
    record_win(edit stars, edit runs, "Dot", 1)
    if not firsts.any(it => it.0 == walk_in) { firsts.push((walk_in, earned)) }
  }

  for level in Level.all {
    hers = firsts.filter(it => it.0.level == level)
    marks = hers.map(it => if it.1 == 3 { "*" } else { " " }).join("")
    lengths = marks.split(' ').list().map(it => Int(it.size))
    run = run_of(runs, level)
    expect lengths.last() == some(Int(run.length)) and lengths.max() == some(Int(run.best))
    expect count_served(stars, level) == hers.size
    expect some(Int(next_in_line(stars, level).number))
      == [1, 2, 3, 4, 5, 6].first_where(number => not hers.any(it => it.0.number == number))
  }
}

test "a level's card goes up to No. 999, and then back to No. 1" {
  var stars = Map<Text, Stars>(), runs = Map<Text, Run>()
  for number in 1..=999 {
    next = next_in_line(stars, :tricky)
    expect next.number == number
    record_win(edit stars, edit runs, id_of_walk_in(next), 3)
  }

  expect next_in_line(stars, :tricky).number == 1 and count_served(stars, :tricky) == 999
  expect run_of(runs, :tricky) == Run { length: 999, best: 999 }
}
