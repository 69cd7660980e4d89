// Brightness-weighted moments of a square of pixels. They're integers, so they're exact.
part proofs/moments

// How far a square reaches from its center. The limit keeps every product within 32 by 32 bits.
pub type Reach = Int where 0 <= it <= 255

// A pixel's brightness above the sky, which smoothing may have made 16 times as large.
pub type Light = i32

// Sums of each pixel's weight, and of its weight times its offsets from the square's center.
pub data Moments { total: Int = 0, x: Int = 0, y: Int = 0, xx: Int = 0, xy: Int = 0, yy: Int = 0 }

// Adds one pixel, at these offsets.
pub fn Moments.add(edit self, x: Int, y: Int, weight: Int) {
  (@total, @x, @y) = (@total + weight, @x + weight * x, @y + weight * y)
  (@xx, @xy, @yy) = (@xx + weight * x * x, @xy + weight * x * y, @yy + weight * y * y)
}

// The plain version of a moment: the sum of each pixel's weight times `term` of its offsets.
spec fn plain_moment(
  light: [Light],
  side: Int,
  reach: Int,
  floor: Int,
  term: fn(Int, Int) -> Int,
) -> Int {
  offsets = range_list(-reach, reach + 1)
  offsets.sum(x => offsets.sum(y => weight_at(light, side, floor, x, y) * term(x, y)))
}

spec fn weight_at(light: [Light], side: Int, floor: Int, x: Int, y: Int) -> Int {
  max((light.get((side / 2 + y) * side + side / 2 + x) else 0) - floor, 0)
}

// `light` is a square of `side` pixels. This takes those within `reach` of its center, and weighs
// each by how far it rises above `floor`.
pub simd fn above(light: [Light], side: Int, reach: Reach, floor: Light) -> Moments {
  require side % 2 == 1, 2 * reach < side, light.size == side * side, floor >= 0
  claim result.total == plain_moment(light, side, reach, floor, (_, _) => 1)
  claim result.x == plain_moment(light, side, reach, floor, (x, _) => x)
  claim result.y == plain_moment(light, side, reach, floor, (_, y) => y)
  claim result.xx == plain_moment(light, side, reach, floor, (x, _) => x * x)
  claim result.xy == plain_moment(light, side, reach, floor, (x, y) => x * y)
  claim result.yy == plain_moment(light, side, reach, floor, (_, y) => y * y)

  // Each lane sums one column, so nothing is added across lanes until the end.
  span = 2 * reach + 1
  var totals = List.filled(span, 0), by_y = List.filled(span, 0), by_yy = List.filled(span, 0)
  for y in -reach..reach + 1 {
    invariant every j in 0..span {
      is_column(column(light, side, floor, j - reach, -reach, y), totals[j], by_y[j], by_yy[j])
    }

    row = light[(side / 2 + y) * side + side / 2 - reach..][..span]
    prove every j in 0..span {
      weight_at(light, side, floor, j - reach, y) == max(row[j] - floor, 0)
    }

    // Most rows are all sky.
    var top = floor
    for at, value in row {
      invariant top >= floor and every j in 0..at { row[j] <= top }

      top = max(top, value)
    }

    if top == floor { continue }

    (y32, yy32) = (i32(y), i32(y * y))
    for i in 0..span {
      invariant every j in 0..i {
        is_column(
          column(light, side, floor, j - reach, -reach, y + 1),
          totals[j],
          by_y[j],
          by_yy[j],
        )
      }

      invariant every j in i..span {
        is_column(column(light, side, floor, j - reach, -reach, y), totals[j], by_y[j], by_yy[j])
      }

      // A weight is under 2^31 and a column has under 2^9, so these never wrap.
      weight = Int(max(row[i], floor) -% floor)
      proof column_grows(
        light,
        side,
        floor,
        i - reach,
        -reach,
        y,
        weight,
        totals[i],
        by_y[i],
        by_yy[i],
      )
      totals[i] = totals[i] +% weight
      by_y[i] = by_y[i] +% weight * Int(y32)
      by_yy[i] = by_yy[i] +% weight * Int(yy32)
    }
  }

  var moments = Moments {}
  for i in 0..span {
    invariant moments.total == first_columns(light, side, reach, floor, i, (_, _) => 1)
    invariant moments.x == first_columns(light, side, reach, floor, i, (x, _) => x)
    invariant moments.y == first_columns(light, side, reach, floor, i, (_, y) => y)
    invariant moments.xx == first_columns(light, side, reach, floor, i, (x, _) => x * x)
    invariant moments.xy == first_columns(light, side, reach, floor, i, (x, y) => x * y)
    invariant moments.yy == first_columns(light, side, reach, floor, i, (_, y) => y * y)

    x = i - reach
    proof column_gives_terms(light, side, floor, x, -reach, reach + 1)
    moments.total += totals[i]
    moments.x += totals[i] * x
    moments.y += by_y[i]
    moments.xx += totals[i] * x * x
    moments.xy += by_y[i] * x
    moments.yy += by_yy[i]
  }

  moments
}

// The ellipse that has the same moments: its center, and the variances along its two axes.
pub data Ellipse { x: F64, y: F64, minor: F64, major: F64 }

pub fn Moments.ellipse(self) -> Ellipse {
  require @total > 0

  total = F64(@total)
  (x, y) = (F64(@x) / total, F64(@y) / total)
  xx = F64(@xx) / total - x * x
  xy = F64(@xy) / total - x * y
  yy = F64(@yy) / total - y * y
  spread = ((xx - yy) / 2.0).hypot(xy)
  Ellipse { x, y, minor: (xx + yy) / 2.0 - spread, major: (xx + yy) / 2.0 + spread }
}
