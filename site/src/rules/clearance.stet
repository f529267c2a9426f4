// Whether a lock has room in a picture. This decides which styles the salon invents, so it works in
// whole numbers, which no device rounds differently.
import math { tau }
import ./curve { Root }
import ./roller { Bend }

// Lengths are thousandths of a centimeter, from the middle of the head, and y points down.
const cm = 1000
pub data Spot { x: Int, y: Int }

// A lock's middle line has a spot at every half centimeter.
const spots_per_cm = 2

// With angles in these ticks, five degrees are whole, and so is the turn from one spot to the next.
const right_angle = 72
const full_turn = 4 * right_angle

const sine_scale = 10_000

const sines: List<Int> = List.filled_by(full_turn, ticks => {
  ((tau * F64(ticks) / F64(full_turn)).sin() * F64(sine_scale)).round().to_int_clamped()
})

const scalp_radius = 3100
const small_roller_radius = 637

// Hair is up to 1.32 cm wide, and may pass a little closer between two spots than it does at them.
const gap_between_locks = 1800
const gap_within_lock = 1500
const gap_from_middle_of_head = 4300

// The spot that's this far away, at an angle that's clockwise from straight up.
fn Spot.moved(self, angle: Int, distance: Int) -> Spot {
  Spot {
    x: @x + distance * sines[angle.floor_mod(full_turn)] / sine_scale,
    y: @y - distance * sines[(angle + right_angle).floor_mod(full_turn)] / sine_scale,
  }
}

fn Spot.is_within(self, distance: Int, other: Spot) -> Bool {
  (across, down) = (@x - other.x, @y - other.y)
  across * across + down * down < distance * distance
}

const middle_of_head = Spot { x: 0, y: 0 }

pub fn middle_line(root: Root, shape: [Bend]) -> List<Spot> {
  require root.around % 5 == 0 and root.heading % 5 == 0

  var spot = middle_of_head.moved(root.around * right_angle / 90, scalp_radius)
  var heading = root.heading * right_angle / 90
  var line: List<Spot> = [spot]
  for bend in shape {
    for _ in 0..spots_per_cm {
      if bend is :curl(size, winding) {
        inward = if winding == :clockwise { right_angle } else { -right_angle }
        radius = small_roller_radius * size.cm_per_quarter
        axle = spot.moved(heading + inward, radius)
        heading += inward / size.cm_per_quarter / spots_per_cm
        spot = axle.moved(heading - inward, radius)
      } else {
        spot = spot.moved(heading, cm / spots_per_cm)
      }

      line.push(spot)
    }
  }

  line
}

pub fn keep_apart(one: [Spot], other: [Spot]) -> Bool {
  one.all(spot => not passes_within(other, gap_between_locks, spot))
}

// Whether, with one picture laid over the other, three fifths of the hair has the other's close by.
pub fn look_alike(one: [List<Spot>], other: [List<Spot>]) -> Bool {
  spots = one.sum(it => it.size) + other.sum(it => it.size)
  5 * (spots_close_to(one, other) + spots_close_to(other, one)) >= 3 * spots
}

fn spots_close_to(lines: [List<Spot>], others: [List<Spot>]) -> Int {
  lines.sum(line => line.count(spot => others.any(it => passes_within(it, cm, spot))))
}

fn passes_within(line: [Spot], distance: Int, spot: Spot) -> Bool {
  var index = 0
  while index < line.size {
    here = line[index]
    if here.is_within(distance, spot) { return true }

    // Hair that's far off can't get near in the next few spots, which are under 0.51 cm apart.
    to_spare = max((here.x - spot.x).abs(), (here.y - spot.y).abs()) - distance
    index += 1 + max(to_spare, 0) / 510
  }

  false
}

// Whether a lock is in the frame, and off the cape, the head and itself.
pub fn hangs_free(line: [Spot]) -> Bool {
  for index, spot in line {
    if not is_in_frame(spot) or is_near_cape(spot) { return false }

    // The first 2 cm have yet to leave the head, and the last 3 cm of hair are always close by.
    if index >= 2 * spots_per_cm and spot.is_within(gap_from_middle_of_head, middle_of_head) {
      return false
    }

    behind = index - 3 * spots_per_cm
    if behind >= 0 and passes_within(line[..=behind], gap_within_lock, spot) { return false }
  }

  true
}

// A picture that's no larger than this is no harder to read on a phone than Medusa's.
fn is_in_frame(spot: Spot) -> Bool { spot.x.abs() <= 15 * cm and spot.y >= -13 * cm }

// The cape's shoulders slope away from the neck.
fn is_near_cape(spot: Spot) -> Bool { spot.y > 2 * cm + spot.x.abs() / 3 }
