// The square of pixels around a star, and the steps that leave only the star's own light in it.
import cpu/simd512
import ./fits { Level }
import ./local_sky { Excess, LocalSky }
import ./moments { Light }
import ./point { Point }
import ./rect { Rect, square_around }

// How far from its center a star is measured. Below 4, not even a sharp star fits.
pub type Radius = Int where 4 <= it <= 255, "has to be from 4 to 255"

// A border this wide lies outside the radius, and shows the sky.
pub const border = 4

pub fn side_for(radius: Radius) -> Int { 2 * (radius + border) + 1 }

pub fn area_around(center: Point, radius: Radius) -> Rect { square_around(center, radius + border) }

pub data Patch { radius: Radius, pixels: List<Level> }
  where pixels.size == side_for(radius) * side_for(radius)

pub fn Patch.side(self) -> Int { side_for(@radius) }

pub simd fn Patch.count_saturated(self, saturation: Level) -> Int {
  claim result == @pixels.count(pixel => pixel >= saturation)

  var count = 0
  for pixel in @pixels { count += Int(pixel >= saturation) }
  count
}

// A pixel's light after smoothing along one axis.
type Blurred = i32 where -4 * 65_535 <= it <= 4 * 65_535

// Returns each pixel's light, with the sky and any hot pixels taken out.
pub fn Patch.light(self, noise: F64) -> List<Excess> { light_of(@pixels, @side(), noise) }

// The same for any rectangle that's `side` wide, and at least as large as a patch.
pub fn light_of(pixels: [Level], side: Int, noise: F64) -> List<Excess> {
  without_hot_pixels(LocalSky(pixels, side, noise).taken_from(pixels, side), side)
}

// Optics spread even a sharp star over its neighbors, so a pixel that's this many times as bright
// as all of them is a fault of the sensor.
pub const hot_ratio = 6

// Neighbors two pixels away count too, since under a narrow filter only one color may see a star.
// The outer two pixels of the result mean nothing.
simd fn without_hot_pixels(light: [Excess], side: Int) -> List<Excess> {
  simd512.enable()
  var cleaned = copy light
  size = light.size - 4 * side
  edit out = cleaned[2 * side..][..size]
  (far_up, up) = (light[..size], light[side..][..size])
  (down, far_down) = (light[3 * side..][..size], light[4 * side..][..size])
  across = light[2 * side - 2..][..size + 4]
  for i in 0..size {
    vertical = max(max(far_up[i], up[i]), max(down[i], far_down[i]))
    horizontal = max(max(across[i], across[i + 1]), max(across[i + 3], across[i + 4]))
    (here, neighbor) = (across[i + 2], max(max(vertical, horizontal), 0))
    out[i] = if here >= hot_ratio * (neighbor + 1) { neighbor } else { here }
  }

  cleaned
}

// Smoothing by 1, 2, 1 along both axes cancels a color sensor's pattern. It multiplies the light by
// 16 and the noise by 6, and adds half a square pixel to a star's variance.
pub const smoothed_gain = 16.0
pub const smoothed_noise_gain = 6.0
pub const smoothing_variance = 0.5

// The outer pixel of the result means nothing.
pub simd fn smoothed(light: [Excess], side: Int) -> List<Light> {
  simd512.enable()
  var blurred = List<Blurred>.filled(light.size, 0), result = List<Light>.filled(light.size, 0)
  for i in 1..light.size - 1 { blurred[i] = light[i - 1] + 2 * light[i] + light[i + 1] }

  size = light.size - 2 * side
  edit out = result[side..][..size]
  (up, here, down) = (blurred[..size], blurred[side..][..size], blurred[2 * side..][..size])
  for i in 0..size { out[i] = up[i] + 2 * here[i] + down[i] }
  result
}

// Returns the position in `light` of the brightest pixel within `reach` of position `center`.
pub simd fn brightest(light: [Light], side: Int, center: Int, reach: Int) -> Int {
  var best = center
  for y in -reach..=reach {
    start = center + y * side - reach
    row = light[start..][..2 * reach + 1]
    var peak = light[best]
    for value in row { peak = max(peak, value) }
    if peak > light[best] {
      best = start + (row.find(peak) else panic("the row has its peak"))
    }
  }

  best
}

// Returns the total light within `reach` of the pixel at position `center`.
pub simd fn sum_around(light: [Excess], side: Int, center: Int, reach: Int) -> Int {
  var sum = 0
  for y in -reach..=reach {
    for value in light[center + y * side - reach..][..2 * reach + 1] { sum += value }
  }

  sum
}
