// The rings' tags on crowded heads, as they're seen in the mirror.
import test_tabs { wait }
import ../helpers/everyone { dried_as, open_for, picture_of }
import ../helpers/legible { Seen, expect_legible }
import ../helpers/opening { open_salon }
import ../helpers/playing { dry }
import ../helpers/seeing { red_round, tags_of }
import ../helpers/sketch { Glass, Sketch }
import ../rules/roller { Roller }
import ../rules/studio { dare_with_code }
import ../rules/walk_in { Level, WalkIn }
import ../rules/walk_in_customer { walk_in_customer }

with test_tabs

test "on a crowded head, each ring's line leads to its own distance" {
  set_time_limit(3m)
  (level, number, width, height, distances) = each(
    (Level.outrageous, 38, 1280, 800, "34646"),
    (Level.tricky, 5, 390, 844, "4554"),
    (Level.outrageous, 6, 390, 844, "42324"),
    (Level.tricky, 7, 390, 844, "6336"),
  )
  customer = walk_in_customer(WalkIn { level, number })
  (pictured, tab) = (picture_of(customer), open_for(customer))
  tab.set_reduced_motion(true)
  tab.resize(width, height, pixel_ratio: 3.0)
  dry(tab)
  glass = Glass.showing(tab, pictured + pictured.map(it => Sketch { ..it, rollers: [] }))
  var marks = List<Seen>()
  for index, lock in pictured {
    cm = Int(distances[index] - '0')
    ring = lock.at(F64(cm))
    tags = tags_of(glass, ring)
    expect tags.map(it => it.text) == ["{cm}cm"]
    marks.push(Seen { ring: glass.pixel(ring), tag: glass.pixel(tags[0].middle) })
  }

  expect_legible(marks, 0.9 * glass.pixels_per_cm, glass.size)
}

test "rings that lie on each other stay but have no tags, until a close look parts them" {
  set_time_limit(2m)

  // Lock C bends across lock D, with its 15 half a centimeter from that one's 10.
  dare = dare_with_code("0834") else panic("that code is damaged")
  pictured = picture_of(dare)
  var dried = copy pictured
  for (lock, start) in [(2, 15), (3, 10)] {
    dried[lock].rollers.push(Roller { ..Roller.fresh(lock, :small), start })
  }

  tab = open_salon(save: dried_as(dare, dried))
  tab.set_reduced_motion(true)
  tab.resize(320, 568, pixel_ratio: 3.0)
  wait(1s)
  glass = Glass.showing(tab, pictured + dried)
  (on_c, on_d) = (pictured[2].at(15.0), pictured[3].at(10.0))
  expect red_round(glass, on_c) > 0 and red_round(glass, on_d) == 12
  expect [on_c, on_d].all(it => tags_of(glass, it).is_empty())

  tab.click("Close look at lock D")
  wait(1s)
  expect tags_of(Glass.close_on(tab, pictured[3]), on_d).map(it => it.text) == ["10cm"]
}
