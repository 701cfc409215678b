// The terms in which claims speak of arcs, and the facts of plane geometry that their proofs need.
//
// None of this is built. It doesn't use the code's own offsets or its table of planes, so that a
// slip in those shows.
import ./arc { Turn }
import ./space { Plane, Point }

// A displacement within a plane, as it's seen from the positive end of the third axis.
pub spec data Seen { right: Int, up: Int }

pub spec fn seen(from: Point, to: Point, plane: Plane) -> Seen {
  (x, y, z) = (to.x - from.x, to.y - from.y, to.z - from.z)
  match plane {
    :xy => Seen { right: x, up: y }
    :zx => Seen { right: z, up: x }
    :yz => Seen { right: y, up: z }
  }
}

pub spec fn Seen.dot(self, other: Seen) -> Int { @right * other.right + @up * other.up }

// Positive if turning to `other` takes less than half a turn, and negative if it takes more.
pub spec fn Seen.lead(self, other: Seen, turn: Turn) -> Int {
  counterclockwise = @right * other.up - @up * other.right
  if turn is :counterclockwise { counterclockwise } else { -counterclockwise }
}

// Says that the distance from the origin to (x, y) is from `least` to `most`.
pub spec fn is_in_ring(x: Int, y: Int, least: Int, most: Int) -> Bool {
  square = x * x + y * y
  (least <= 0 or least * least <= square) and 0 <= most and square <= most * most
}

// Says that a turn from `first` to `last` takes in the direction of `spoke`. If those two point the
// same way, it's a full turn.
pub spec fn is_swept(spoke: Seen, first: Seen, last: Seen, turn: Turn) -> Bool {
  (since_first, until_last) = (first.lead(spoke, turn), spoke.lead(last, turn))
  if first.lead(last, turn) > 0 {
    since_first >= 0 and until_last >= 0
  } else {
    since_first >= 0 or until_last >= 0
  }
}

// The same, but leaving out the directions of the ends.
pub spec fn is_passed(spoke: Seen, first: Seen, last: Seen, turn: Turn) -> Bool {
  (since_first, until_last) = (first.lead(spoke, turn), spoke.lead(last, turn))
  sweep = first.lead(last, turn)
  if sweep > 0 { return since_first > 0 and until_last > 0 }
  since_first > 0 or until_last > 0 or (sweep == 0 and first.dot(spoke) < 0 and last.dot(spoke) < 0)
}

spec fn Seen.is_in(self, least: Int, most: Int) -> Bool { is_in_ring(@right, @up, least, most) }

// An arc within a ring gets no farther along an axis than its ends do, give or take the ring's
// width, unless it passes that axis.
pub proof fn stays_behind_ends(
  spoke: Seen,
  first: Seen,
  last: Seen,
  turn: Turn,
  toward: Seen,
  least: Int,
  most: Int,
) {
  require toward.right.abs() + toward.up.abs() == 1, is_swept(spoke, first, last, turn)
  require spoke.is_in(least, most), first.is_in(least, most), last.is_in(least, most)

  claim spoke.dot(toward) <= most
  claim is_passed(toward, first, last, turn)
    or spoke.dot(toward) <= max(first.dot(toward), last.dot(toward)) + most - least

  redraw(first, spoke, toward, turn)
  redraw(spoke, last, toward, turn)
  redraw(last, first, toward, turn)
  if not is_passed(toward, first, last, turn) {
    stays_left_of_ends(
      redrawn(spoke, toward, turn),
      redrawn(first, toward, turn),
      redrawn(last, toward, turn),
      least,
      most,
    )
  }
}

// Turns the picture so that `toward` points right, and flips it so that the turn is
// counterclockwise.
spec fn redrawn(spoke: Seen, toward: Seen, turn: Turn) -> Seen {
  Seen { right: spoke.dot(toward), up: toward.lead(spoke, turn) }
}

proof fn redraw(a: Seen, b: Seen, toward: Seen, turn: Turn) {
  require toward.right.abs() + toward.up.abs() == 1

  spec (new_a, new_b) = (redrawn(a, toward, turn), redrawn(b, toward, turn))
  claim new_a.lead(new_b, :counterclockwise) == a.lead(b, turn)
  claim new_a.dot(new_a) == a.dot(a)
}

proof fn stays_left_of_ends(spoke: Seen, first: Seen, last: Seen, least: Int, most: Int) {
  require is_swept(spoke, first, last, :counterclockwise)
  require not is_passed(Seen { right: 1, up: 0 }, first, last, :counterclockwise)
  require spoke.is_in(least, most), first.is_in(least, most), last.is_in(least, most)

  claim spoke.right <= max(first.right, last.right) + most - least

  since_first = first.lead(spoke, :counterclockwise)
  until_last = spoke.lead(last, :counterclockwise)
  sweep = first.lead(last, :counterclockwise)
  prove sweep * spoke.up == since_first * last.up + until_last * first.up
  if spoke.up >= 0 and first.up >= 0 and since_first >= 0 and (first.up > 0 or first.right >= 0) {
    farther_round(spoke.right, spoke.up, first.right, first.up, least, most)
  } else if spoke.up <= 0
      and last.up <= 0
      and until_last >= 0
      and (last.up < 0 or last.right >= 0) {
    farther_round(spoke.right, -spoke.up, last.right, -last.up, least, most)
  }
}

// In the upper half of a ring, a point that's farther round from the right is hardly farther right.
proof fn farther_round(x: Int, y: Int, near_x: Int, near_y: Int, least: Int, most: Int) {
  require is_in_ring(x, y, least, most), is_in_ring(near_x, near_y, least, most)
  require y >= 0, near_y >= 0, near_y > 0 or near_x >= 0, near_x * y >= near_y * x

  claim x <= near_x + most - least

  if x >= 0 and near_x >= 0 {
    steeper(x, y, near_x, near_y, least, most)
  } else if x <= 0 and near_x <= 0 {
    steeper(-near_x, near_y, -x, y, least, most)
  }
}

proof fn steeper(x: Int, y: Int, flat_x: Int, flat_y: Int, least: Int, most: Int) {
  require is_in_ring(x, y, least, most), is_in_ring(flat_x, flat_y, least, most), least <= most
  require x >= 0, y >= 0, flat_x >= 0, flat_y >= 0, x * flat_y <= flat_x * y

  claim x <= flat_x + most - least

  if flat_x < least {
    product_within(x * flat_y, x * flat_y, flat_x * y, flat_x * y)
    mul_monotonic(least * least, flat_x * flat_x + flat_y * flat_y, x * x)
    within_radius(x * least, 0, flat_x * most)
  }
}

// Take a chord (x, y), and a step at right angles to it, which is the chord resized to `height`.
// Together they span the circle's diameter. To stay in whole numbers, all three are multiplied by
// `length`, which is that of the chord when it's `scale` times as long.
pub proof fn spans_diameter(x: Int, y: Int, scale: Int, length: Int, height: Int, radius: Int) {
  require scale > 0, length > 0, radius > 0, 0 <= height <= 2 * length + 1
  require length * length <= scale * scale * (x * x + y * y) < (length + 1) * (length + 1)
  require height * height
    <= max(4 * radius * radius - (x * x + y * y), 0)
    < (height + 1) * (height + 1)
  require x * x + y * y < 4 * (radius + 1) * (radius + 1)

  claim is_in_ring(
    length * x - height * scale * y,
    length * y + height * scale * x,
    length * (2 * radius - 2),
    length * (2 * radius + 5),
  )

  chord = x * x + y * y
  scaled = scale * scale * chord
  (right, up) = (length * x - height * scale * y, length * y + height * scale * x)

  // This is Pythagoras, and the rest bounds what the two square roots lost.
  prove right * right + up * up == length * length * chord + height * height * scaled

  mul_monotonic(length * length, scaled, height * height)
  prove (2 * radius - 2) * (2 * radius - 2) <= chord + height * height

  prove chord + (height + 3) * (height + 3) <= (2 * radius + 5) * (2 * radius + 5)
}

// Rounding a point that was multiplied by `scale` moves it by little.
pub proof fn rounds_into_ring(
  x: Int,
  y: Int,
  big_x: Int,
  big_y: Int,
  scale: Int,
  least: Int,
  most: Int,
) {
  require scale > 0, is_in_ring(big_x, big_y, scale * least, scale * most)
  require (scale * x - big_x).abs() <= scale, (scale * y - big_y).abs() <= scale

  claim is_in_ring(x, y, least - 2, most + 2)

  nudge(big_x, big_y, scale * x - big_x, scale * y - big_y, scale * most, scale)
  if least > 2 and x * x + y * y < (least - 2) * (least - 2) {
    nudge(scale * x, scale * y, big_x - scale * x, big_y - scale * y, scale * (least - 2), scale)
  }
}

// Moving a point by up to `step` along each axis takes it at most twice that far out of a circle.
proof fn nudge(x: Int, y: Int, dx: Int, dy: Int, radius: Int, step: Int) {
  require is_in_ring(x, y, 0, radius), dx.abs() <= step, dy.abs() <= step

  claim (x + dx) * (x + dx) + (y + dy) * (y + dy) - (x * x + y * y)
    <= (radius + 2 * step) * (radius + 2 * step) - radius * radius

  within_radius(x, y, radius)
  product_within(x, dx, radius, step)
}

pub proof fn within_radius(x: Int, y: Int, radius: Int) {
  require is_in_ring(x, y, 0, radius)

  claim x.abs() <= radius and y.abs() <= radius
}

pub proof fn sides_within_root(x: Int, y: Int, root: Int) {
  require 0 <= root, x * x + y * y < (root + 1) * (root + 1)

  claim x.abs() <= root and y.abs() <= root
}

pub proof fn half_of_root(square: Int, root: Int) {
  require 0 <= root, root * root <= square < (root + 1) * (root + 1)

  claim 4 * (root / 2) * (root / 2) <= square < 4 * (root / 2 + 1) * (root / 2 + 1)
}

proof fn product_within(a: Int, b: Int, a_limit: Int, b_limit: Int) {
  require a.abs() <= a_limit, b.abs() <= b_limit

  claim a * b <= a_limit * b_limit
}
