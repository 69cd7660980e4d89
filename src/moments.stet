// Brightness-weighted moments of a square of pixels. They're integers, so they're exact.

// How far a square reaches from its center. The limit keeps every product within 32 by 32 bits.
pub type Reach = Int where 0 <= it <= 255

// A pixel's brightness above the sky, which smoothing may have made 16 times as large.
pub type Light = i32

// Sums of each pixel's weight, and of its weight times its offsets from the square's center.
pub data Moments { total: Int = 0, x: Int = 0, y: Int = 0, xx: Int = 0, xy: Int = 0, yy: Int = 0 }

// `light` is a square of `side` pixels. This takes those within `reach` of its center, and weighs
// each by how far it rises above `floor`.
pub simd fn above(light: [Light], side: Int, reach: Reach, floor: Light) -> Moments {
  require side % 2 == 1, 2 * reach < side, light.size == side * side, floor >= 0

  var moments = Moments {}
  for y in -reach..=reach {
    start = (side / 2 + y) * side + side / 2 - reach
    row = light[start..start + 2 * reach + 1]
    var total = 0, by_x = 0, by_xx = 0
    for i in 0..2 * reach + 1 {
      weight = Int(max(row[i], floor) - floor)
      x = i32(i - reach)
      total += weight
      by_x += weight * Int(x)
      by_xx += weight * Int(x * x)
    }

    moments.total += total
    moments.x += by_x
    moments.y += total * y
    moments.xx += by_xx
    moments.xy += by_x * y
    moments.yy += total * y * y
  }

  moments
}

// The ellipse that has the same moments: its center, and the variances along its two axes.
pub data Ellipse { x: F64, y: F64, minor: F64, major: F64 }

pub fn Moments.ellipse(self) -> Ellipse {
  require @total > 0

  total = F64(@total)
  (x, y) = (F64(@x) / total, F64(@y) / total)
  xx = F64(@xx) / total - x * x
  xy = F64(@xy) / total - x * y
  yy = F64(@yy) / total - y * y
  spread = ((xx - yy) / 2.0).hypot(xy)
  Ellipse { x, y, minor: (xx + yy) / 2.0 - spread, major: (xx + yy) / 2.0 + spread }
}
