// The book's record of wins: everyone's best stars, and each level's run.
import json { Json }
import ./ids { id_of_walk_in, walk_in_with_id }
import ./visit { Stars, max_stars }
import ./walk_in { Level, WalkIn, last_number }

// How many first wins in a row have earned three stars, now and at most.
pub data Run { length: u32 = 0, best: u32 = 0 }

pub Run is Json

fn Run.after(self, earned: Stars) -> Run {
  claim result.length == if earned == 3 { min(@length + 1, u32.max_value()) } else { 0 }
  claim result.best == max(@best, result.length)

  length = if earned == max_stars { @length.saturating_add(1) } else { 0 }
  Run { length, best: max(@best, length) }
}

// Runs go by their levels' names, and stars by their customers' ids.
pub fn run_of(runs: Map<Text, Run>, level: Level) -> Run { runs.get(level.name) else Run {} }

pub fn record_win(edit stars: Map<Text, Stars>, edit runs: Map<Text, Run>, id: Str, earned: Stars) {
  spec is_first = not (old stars).has(id)
  claim stars.get(id) == some(max((old stars).get(id) else 1, earned))

  // Nobody loses a star, and nobody else is served.
  claim every other, best in old stars { (stars.get(other) else 0) >= best }
  claim every other, best in stars { other == id or (old stars).get(other) == some(best) }

  // Only a walk-in's first win changes a run, and only her own level's.
  claim every level: Level {
    before = run_of(old runs, level)
    is_hers = walk_in_with_id(id) is some(walk_in) and walk_in.level == level
    run_of(runs, level) == if is_first and is_hers { before.after(earned) } else { before }
  }

  if not stars.has(id) and walk_in_with_id(id) is some(walk_in) {
    runs[walk_in.level.name] = run_of(runs, walk_in.level).after(earned)
  }

  stars[id] = max(stars.get(id) else 1, earned)
}

fn is_served(stars: Map<Text, Stars>, walk_in: WalkIn) -> Bool { stars.has(id_of_walk_in(walk_in)) }

pub fn count_served(stars: Map<Text, Stars>, level: Level) -> Int {
  stars.count((id, _) => walk_in_with_id(id)?.level == some(level))
}

// The walk-in on a level's card.
pub fn next_in_line(stars: Map<Text, Stars>, level: Level) -> WalkIn {
  spec are_all_served = every number in 1..=999 { is_served(stars, WalkIn { level, number }) }
  claim result.level == level
  claim if are_all_served { result.number == 1 } else { not is_served(stars, result) }
  claim every number in 1..result.number { is_served(stars, WalkIn { level, number }) }

  for number in 1..=last_number {
    if not is_served(stars, WalkIn { level, number }) { return WalkIn { level, number } }
  }

  WalkIn { level, number: 1 }
}
