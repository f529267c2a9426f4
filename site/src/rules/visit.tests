import ../helpers/shorthand { right }
import ./curve { Root }
import ./roller { Place }
import ./setting { Cart }

fn curl(lock: Size, start: Place) -> Roller { right(lock, :small, start, 2) }

fn with_rollers(rollers: [Roller]) -> Setting {
  var setting = Setting([12, 12], Cart { small: 5 })
  for roller in rollers { setting.add(roller) }
  setting
}

const pictured = [curl(0, 3), curl(0, 8), curl(1, 5)]

fn new_visit() -> Visit {
  root = Root { around: 0, heading: 0 }
  Visit(Style([root, root], with_rollers(pictured)))
}

fn Visit.marked(self, lock: Size) -> Int? {
  :strays(plan) = @verdict(lock) else return none
  plan.correction.place
}

test "nothing is known until the hair is dried, even if it's right" {
  var visit = new_visit()
  visit.set(with_rollers(pictured))
  expect visit.verdict(0) == :wet and not visit.is_finished()
  visit.dry()
  expect visit.verdict(0) == :right and visit.is_finished()
}

test "a mark stays while its bend is the first stray, and goes when it isn't" {
  var visit = new_visit()
  visit.set(with_rollers([curl(0, 3), curl(1, 5)]))
  visit.dry()
  expect visit.marked(0) == 8 and visit.verdict(1) == :right

  visit.set(with_rollers([curl(0, 3), curl(0, 10), curl(1, 5)]))
  expect visit.marked(0) == 8 and not visit.is_dry(0) and visit.verdict(1) == :right
  visit.set(with_rollers([curl(0, 2), curl(1, 5)]))
  expect visit.verdict(0) == :wet
  visit.set(with_rollers(pictured))
  expect visit.verdict(0) == :wet and not visit.is_finished()
}

fn stars_after(wrong_dryings: Int, has_peeked: Bool) -> Int {
  var visit = new_visit()
  if has_peeked { visit.peek() }
  for start in 0..wrong_dryings {
    visit.set(with_rollers([curl(0, start)]))
    visit.dry()
  }

  promised = visit.stars()
  visit.set(with_rollers(pictured))
  visit.dry()
  expect visit.stars() == promised
  promised
}

test "the first drying earns three stars, the next two earn two, and later ones earn one" {
  expect [0, 1, 2, 3, 9].map(it => stars_after(it, false)) == [3, 2, 2, 1, 1]
  expect [0, 1, 2, 3, 9].map(it => stars_after(it, true)) == [2, 2, 2, 1, 1]
}

test "drying the same hair twice counts once" {
  var visit = new_visit()
  visit.dry()
  visit.dry()
  expect visit.dryings == 1
}

test "a visit comes back from its save as it was" (first: List<Place>, second: List<Place>) {
  var visit = new_visit()
  visit.set(visit.style.set_with(first.map(it => curl(0, it))))
  visit.dry()
  visit.peek()
  visit.set(visit.style.set_with(second.map(it => curl(1, it))))
  expect Visit(visit.style, saved: visit.saved()) == visit
}
