// Brightness-weighted moments of a square of pixels. They're integers, so they're exact.

// How far a square reaches from its center. The limit keeps every product within 32 by 32 bits.
pub type Reach = Int where 0 <= it <= 255

// A pixel's brightness above the sky, which smoothing may have made 16 times as large.
pub type Light = i32

// Sums of each pixel's weight, and of its weight times its offsets from the square's center.
pub data Moments { total: Int = 0, x: Int = 0, y: Int = 0, xx: Int = 0, xy: Int = 0, yy: Int = 0 }

// `light` is a square of `side` pixels. This takes those within `reach` of its center, and weighs
// each by how far it rises above `floor`.
pub simd fn above(light: [Light], side: Int, reach: Reach, floor: Light) -> Moments {
  require side % 2 == 1, 2 * reach < side, light.size == side * side, floor >= 0

  // Each lane sums one column, so nothing is added across lanes until the end.
  span = 2 * reach + 1
  var totals = List.filled(span, 0), by_y = List.filled(span, 0), by_yy = List.filled(span, 0)
  for y in -reach..=reach {
    row = light[(side / 2 + y) * side + side / 2 - reach..][..span]

    // Most rows are all sky.
    var top = floor
    for value in row { top = max(top, value) }
    if top == floor { continue }

    (y32, yy32) = (i32(y), i32(y * y))
    for i in 0..span {
      // A weight is under 2^31 and a column has under 2^9, so these never wrap.
      weight = Int(max(row[i], floor) -% floor)
      totals[i] = totals[i] +% weight
      by_y[i] = by_y[i] +% weight * Int(y32)
      by_yy[i] = by_yy[i] +% weight * Int(yy32)
    }
  }

  var moments = Moments {}
  for i in 0..span {
    x = i - reach
    moments.total += totals[i]
    moments.x += totals[i] * x
    moments.y += by_y[i]
    moments.xx += totals[i] * x * x
    moments.xy += by_y[i] * x
    moments.yy += by_yy[i]
  }

  moments
}

// The ellipse that has the same moments: its center, and the variances along its two axes.
pub data Ellipse { x: F64, y: F64, minor: F64, major: F64 }

pub fn Moments.ellipse(self) -> Ellipse {
  require @total > 0

  total = F64(@total)
  (x, y) = (F64(@x) / total, F64(@y) / total)
  xx = F64(@xx) / total - x * x
  xy = F64(@xy) / total - x * y
  yy = F64(@yy) / total - y * y
  spread = ((xx - yy) / 2.0).hypot(xy)
  Ellipse { x, y, minor: (xx + yy) / 2.0 - spread, major: (xx + yy) / 2.0 + spread }
}
