import random

fn plain_above(light: [Light], side: Int, reach: Int, floor: Int) -> Moments {
  var moments = Moments {}
  for i, value in light {
    (x, y, weight) = (i % side - side / 2, i / side - side / 2, Int(value) - floor)
    if x.abs() > reach or y.abs() > reach or weight <= 0 { continue }
    moments.total += weight
    moments.x += weight * x
    moments.y += weight * y
    moments.xx += weight * x * x
    moments.xy += weight * x * y
    moments.yy += weight * y * y
  }

  moments
}

type Small = Int where 0 <= it <= 20

test "the moments match the plain version's" (reach: Small, margin: Small, floor: u16, seed: u32) {
  side = 2 * (reach + margin) + 1
  var rng = random.new(seed)
  light = List.filled_by(side * side, _ => i32(rng.between(-1 << 20, 1 << 20)))
  expect above(light, side, reach, floor) == plain_above(light, side, reach, floor)
}

test "the widest and brightest square doesn't overflow" {
  light = List.filled(511 * 511, i32(16 * 65535))
  expect above(light, 511, 255, 0) == plain_above(light, 511, 255, 0)
}

test "a diagonal line has length and no width" {
  light: List<Light> = [5, 0, 0, 0, 5, 0, 0, 0, 5]
  ellipse = above(light, 3, 1, 0).ellipse()
  expect (ellipse.x, ellipse.y, ellipse.minor) == (0.0, 0.0, 0.0)
  expect (ellipse.major - 4.0 / 3.0).abs() < 1e-12
}
