import ../helpers/shorthand { a, right }
import ./curve { Root }
import ./customers { customers }
import ./plan { plan_for }
import ./roller { Place, RollerSize, Winding }
import ./setting { Cart }
import ./style { Style }

const plenty = Cart { small: 40, medium: 40, large: 40, jumbo: 40 }

// One lock of 20 cm, with as many of the rollers as will go in.
fn lock_with(rollers: [Roller]) -> Setting {
  var setting = Setting([20], plenty)
  for it in rollers {
    setting.add(Roller { ..it, lock: 0 }) catch _ {}
  }

  setting
}

fn advice(rollers: [Roller], pictured: [Roller]) -> (Int, Fix)? {
  correction = try correct(lock_with(rollers), 0, lock_with(pictured).shape(0))
  (correction.place, correction.fix)
}

test "each kind of mistake gets its own fix" {
  wanted = right(a, :medium, 4, 2)
  expect advice([wanted], [wanted]) is none
  expect advice([], [wanted]) == some((4, :add(wanted)))
  expect advice([right(a, :medium, 7, 2)], [wanted]) == some((4, :slide(0, wanted)))
  expect advice([right(a, :medium, 1, 2)], [wanted]) == some((1, :slide(0, wanted)))
  expect advice([right(a, :medium, 4, 1)], [wanted]) == some((6, :wind(0, wanted)))
  expect advice([right(a, :medium, 4, 4)], [wanted]) == some((8, :wind(0, wanted)))
  expect advice([right(a, :large, 4, 2)], [wanted]) == some((4, :swap(0, wanted)))
  expect advice([Roller { ..wanted, winding: :counterclockwise }], [wanted])
    == some((4, :swap(0, wanted)))
  expect advice([right(a, :small, 0, 1), wanted], [wanted]) == some((0, :remove(0)))
  expect advice([wanted, right(a, :small, 19, 1)], [wanted]) == some((19, :remove(1)))
}

test "the mistake nearest the root comes first, whichever roller went in first" {
  expect advice([right(a, :small, 15, 1), right(a, :small, 2, 1)], []) == some((2, :remove(1)))
}

test "a curl that overruns the next one is unwound, and then the next one is added" {
  (first, second) = (right(a, :medium, 4, 1), right(a, :small, 6, 1))
  expect advice([right(a, :medium, 4, 2)], [first, second]) == some((6, :wind(0, first)))
  expect advice([first], [first, second]) == some((6, :add(second)))
}

test "a spare roller is taken out, and isn't slid onto one that's right" {
  (spare, wanted) = (right(a, :large, 0, 1), right(a, :large, 5, 2))
  expect advice([spare, wanted], [wanted]) == some((0, :remove(0)))
}

test "a missing curl gets a roller of its own, and not the one that makes a later curl" {
  (missing, later) = (right(a, :medium, 2, 1), right(a, :medium, 12, 3))
  expect advice([later], [missing, later]) == some((2, :add(missing)))
}

test "two rollers that do the work of one are right" {
  expect advice([right(a, :medium, 4, 1), right(a, :medium, 6, 2)], [right(a, :medium, 4, 3)])
    is none
}

fn style_of(pictured: Setting) -> Style {
  Style(List.filled(pictured.lengths.size, Root { around: 0, heading: 0 }), pictured)
}

// The rollers after Fix it, on the way to a picture of these.
fn fixed_toward(pictured: [Roller], setting: Setting) -> List<Roller> {
  style = style_of(style_of(setting).set_with(pictured))
  plan = plan_for(style, setting, 0) else panic("the lock is right")
  plan.applied_to(setting).rollers
}

test "a fix clears its way" {
  wanted = right(a, :medium, 4, 3)
  crowded = lock_with([right(a, :small, 6, 1), right(a, :small, 12, 1), right(a, :large, 9, 1)])
  expect fixed_toward([wanted], crowded) == [right(a, :small, 12, 1), wanted]
}

test "a fix leaves in the rollers that touch its own, are far beyond it, or are on another lock" {
  wanted = right(a, :medium, 4, 1)
  bystanders = [
    right(a, :small, 3, 1),
    right(a, :small, 6, 1),
    right(a, :small, 19, 1),
    Roller { ..wanted, lock: 1 },
  ]
  var setting = Setting([20, 20], plenty)
  for it in bystanders { setting.add(it) }
  expect fixed_toward([bystanders[0], wanted], setting) == bystanders[..] + [wanted]
}

// Follows the corrections, and expects each to mend its bend without spoiling any before it.
fn follow_all(edit setting: Setting, lock: Size, style: Style) {
  picture = style.shape(lock)
  while plan_for(style, setting, lock) is some(plan) {
    correction = plan.correction
    setting = plan.applied_to(setting)
    expect setting.shape(lock)[..correction.place] == picture[..correction.place]

    // Where one curl overruns another, the first fix frees the hair and a second one curls it.
    is_overrun = correction.fix is :wind(_, _) and correction.found != :straight
    expect setting.bend_at(lock, correction.place)
      == if is_overrun { Bend.straight } else { correction.wanted }
  }
}

test "corrections lead from any lock to any picture" (
  rollers: List<Roller>,
  pictured: List<Roller>,
) {
  var setting = lock_with(rollers)
  follow_all(edit setting, 0, style_of(lock_with(pictured)))
}

// Rollers that are all alike run together into long curls, which random ones seldom do.
test "corrections lead through curls that span several rollers" (
  wound: List<(Place, Quarters)>,
  pictured: List<(Place, Quarters)>,
  size: RollerSize,
) {
  var setting = lock_with(wound.map(it => right(a, size, it.0, it.1)))
  follow_all(edit setting, 0, style_of(lock_with(pictured.map(it => right(a, size, it.0, it.1)))))
}

test "corrections lead from straight hair to each customer's style, with just that cart" {
  for customer in customers {
    var setting = customer.style.blank()
    for lock in 0..setting.lengths.size { follow_all(edit setting, lock, customer.style) }
  }
}
