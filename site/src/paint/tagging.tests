import ../helpers/legible { Seen, expect_legible }

const phone = Point { x: 314.0, y: 198.0 }

fn tags_for(rings: [Point], radius: F64) -> List<Point?> {
  place_tags(rings, radius, phone, _ => 0.0)
}

// A dare's locks may cross, so her rings may be anywhere, even on each other.
test "however the rings are heaped, each tag that's placed is legible" (
  places: List<(u8, u8)>,
  size: u8,
) {
  rings = places[..min(places.size, 5)].map(
    ((x, y)) => Point { x: F64(x), y: F64(y) } / 5.0 + Point { x: 20.0, y: 20.0 }
  )
  radius = 3.0 + F64(size) / 10.0
  tags = tags_for(rings, radius)
  expect_legible(
    List.filled_by(rings.size, i => Seen { ring: rings[i], tag: tags[i] }),
    radius,
    phone,
  )
}

test "two rings in one place get no tags, since each could be taken for the other's" {
  middle = phone / 2.0
  tags = tags_for([middle, middle + Point { x: 1.0 }, middle + Point { x: 40.0 }], 6.0)
  expect tags.map(it => it is none) == [true, true, false]
}

test "with room all round, a tag takes the shortest line, at an hour of the clock" {
  // The clearest way is 10 degrees past three o'clock, and far out.
  ring = phone / 2.0
  clearest = ring + Point { x: 98.5, y: 17.4 }
  [some(tag)] = place_tags([ring], 6.0, phone, it => -it.distance_to(clearest)) else {
    panic("the ring has no tag")
  }

  expect tag.distance_to(ring + Point { x: 6.0 + 28.0 }) < 0.001
}
