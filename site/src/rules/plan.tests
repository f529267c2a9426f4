import random
import ./curve { Root }
import ./roller { Bend, RollerSize, Winding }
import ./setting { Cart }

const lengths = [12, 20, 16]

// Most rollers in a game are alike, so they run together into long curls and use up their size.
fn any_roller(edit rng: random.Rng, usual: RollerSize) -> Roller {
  lock = rng.below(lengths.size)
  Roller {
    lock,
    start: rng.below(lengths[lock]),
    size: if rng.below(4) == 0 { RollerSize.all[rng.below(4)] } else { usual },
    winding: if rng.below(6) == 0 { :counterclockwise } else { :clockwise },
    quarters: rng.below(4) + 1,
  }
}

// A style whose cart has nothing to spare.
fn any_style(edit rng: random.Rng, usual: RollerSize) -> Style {
  var draft = Setting([12, 20, 16], Cart { small: 7, medium: 5, large: 4, jumbo: 4 })
  for _ in 0..8 {
    var roller = any_roller(edit rng, usual)
    if draft.rollers.last() is some(last) and rng.below(2) == 0 and last.end() < 20 {
      roller = Roller { ..last, start: last.end(), quarters: roller.quarters }
    }

    draft.add(roller) catch _ {}
  }

  used = RollerSize.all.map(size => u8(draft.rollers.count(it => it.size == size)))
  var recipe =
    Setting(draft.lengths, Cart { small: used[0], medium: used[1], large: used[2], jumbo: used[3] })
  for roller in draft.rollers { recipe.add(roller) }
  Style(List.filled(lengths.size, Root { around: 0, heading: 0 }), recipe)
}

// The picture's rollers cut into pieces, with some lost and some strays among them.
fn any_attempt(edit rng: random.Rng, style: Style, usual: RollerSize) -> Setting {
  var rollers = List<Roller>()
  for whole in style.make().rollers {
    first = Roller { ..whole, quarters: rng.below(whole.quarters) + 1 }
    rollers.push(first)
    if first != whole {
      rollers.push(Roller {
        ..whole,
        start: first.end(),
        quarters: whole.quarters - first.quarters,
      })
    }
  }

  for _ in 0..rng.below(5) { rollers.push(any_roller(edit rng, usual)) }
  rng.shuffle(edit rollers)
  style.set_with(rollers)
}

fn hair_of(roller: Roller) -> List<(Int, Int)> {
  List.filled_by(roller.span(), cm => (Int(roller.lock), roller.start + cm))
}

fn shares_hair(roller: Roller, others: [Roller]) -> Bool {
  others.any(other => hair_of(other).any(it => hair_of(roller).has(it)))
}

// Each of the picture's curls on its fewest rollers, by letter and then from the root.
fn tidy_curls(style: Style) -> List<List<Roller>> {
  var curls = List<List<Roller>>()
  for lock in 0..lengths.size {
    var cm = 0, before = Bend.straight
    while style.shape(lock).get(cm) is some(bend) {
      if bend is :curl(size, winding) {
        if bend != before { curls.push([]) }
        edit curl = curls[curls.size - 1]
        if curl.is_empty() or curl[curl.size - 1].quarters == 4 {
          curl.push(Roller { lock, start: cm, size, winding, quarters: 1 })
        } else {
          curl[curl.size - 1].quarters += 1
        }
      }

      cm += if bend is :curl(size, _) { size.cm_per_quarter } else { 1 }
      before = bend
    }
  }

  curls
}

// A slow model of the four steps that README.md gives for a correction, a centimeter at a time. It
// gives the last step that was needed, and the rollers that Fix it leaves.
fn by_the_four_steps(
  style: Style,
  setting: Setting,
  correction: Correction,
) -> (Int, List<Roller>) {
  var rollers = copy setting.rollers
  if correction.fix.index() is some(index) { _ = rollers.remove(index) }
  needed = correction.fix.roller() else return (1, rollers)
  rollers.retain(it => not shares_hair(it, [needed]))
  alike = rollers.filter(it => it.size == needed.size).sorted_by(it => (it.lock, it.start))
  if alike.size < setting.cart.stock(needed.size) { return (1, rollers + [needed]) }

  for right_cm in 0..16 {
    for roller in alike {
      count = hair_of(roller).count(((lock, cm)) => style.shape(lock)[cm] == roller.bend())
      if count == right_cm and count < roller.span() {
        return (2, rollers.filter(it => it != roller) + [needed])
      }
    }
  }

  curls = tidy_curls(style).filter(it => it[0].size == needed.size)
  for curl in curls {
    if not shares_hair(needed, curl) and alike.count(it => shares_hair(it, curl)) > curl.size {
      return (3, rollers.filter(it => not shares_hair(it, curl)) + curl + [needed])
    }
  }

  mended = curls.first_where(it => shares_hair(needed, it)) else panic("no curl is being mended")
  (4, rollers.filter(it => not shares_hair(it, mended)) + mended)
}

fn in_order(rollers: [Roller]) -> List<Roller> { rollers.sorted_by(it => (it.lock, it.start)) }

// Presses Fix it on one wrong lock after another, and returns the last step that each one needed.
fn play(seed: u32) -> List<Int> {
  var rng = random.new(seed), steps = List<Int>()
  usual = RollerSize.all[rng.below(4)]
  style = any_style(edit rng, usual)
  var setting = any_attempt(edit rng, style, usual)
  loop {
    plans = [0, 1, 2].filter_map(lock => plan_for(style, setting, lock))
    if plans.is_empty() { return steps }

    plan = plans[rng.below(plans.size)]
    (correction, fixed) = (plan.correction, plan.applied_to(setting))
    (step, expected) = by_the_four_steps(style, setting, correction)
    expect in_order(fixed.rollers) == in_order(expected)

    (lock, mark) = (correction.lock, correction.place)
    expect fixed.shape(lock)[..mark] == setting.shape(lock)[..mark]
    for other in 0..lengths.size {
      expect setting.shape(other) != style.shape(other) or fixed.shape(other) == style.shape(other)
    }

    steps.push(step)
    expect steps.size < 100
    setting = fixed
  }
}

test "Fix it takes the four steps, and reaches the picture in any order of locks" (seed: u32) {
  _ = play(seed)
}

// The fourth is needed in only about one game in a hundred.
test "those games need each of the four steps" {
  set_time_limit(2m)
  steps = List.filled_by(4000, seed => play(u32(seed))).flat_map(it => it)
  for step in 1..=4 { expect steps.count(it => it == step) >= 10 }
}
