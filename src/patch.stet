// The square of pixels around a star, and the steps that leave only the star's own light in it.
import ./fits { Level }
import ./moments { Light }
import ./ranks

// How far from its center a star is measured. Below 4, not even a sharp star fits.
pub type Radius = Int where 4 <= it <= 255, "has to be from 4 to 255"

// A border this wide lies outside the radius, and shows the sky.
pub const border = 4

pub fn side_for(radius: Radius) -> Int { 2 * (radius + border) + 1 }

pub data Patch { radius: Radius, pixels: List<Level> }
  where pixels.size == side_for(radius) * side_for(radius)

pub fn Patch.side(self) -> Int { side_for(@radius) }

pub simd fn Patch.count_saturated(self, saturation: Level) -> Int {
  claim result == @pixels.count(pixel => pixel >= saturation)

  var count = 0
  for pixel in @pixels { count += Int(pixel >= saturation) }
  count
}

// A pixel's level less the sky's, and that after smoothing along one axis.
pub type Excess = i32 where -65_535 <= it <= 65_535
type Blurred = i32 where -4 * 65_535 <= it <= 4 * 65_535

// Returns each pixel's light, with the sky and any hot pixels taken out.
pub fn Patch.light(self) -> List<Excess> { light_of(@pixels, @side()) }

// The same for any rectangle that's `side` wide, and at least as large as a patch.
pub fn light_of(pixels: [Level], side: Int) -> List<Excess> {
  without_hot_pixels(without_sky(pixels, side), side)
}

// The four pixels of a color sensor's 2 by 2 cell each see a different sky.
simd fn without_sky(levels: [Level], side: Int) -> List<Excess> {
  var skies = List.filled(2 * side, u16(0))
  for y in 0..2 {
    (even, odd) = (sky_of(levels, side, 0, y), sky_of(levels, side, 1, y))
    for x, edit sky in skies.chunk(y, side) {
      sky = if x % 2 == 0 { even } else { odd }
    }
  }

  var light = List<Excess>.filled(levels.size, 0)
  for start in 0..light.size by skies.size {
    size = min(skies.size, light.size - start)
    (pixels, under) = (levels[start..][..size], skies[..size])
    edit out = light[start..][..size]
    for i in 0..size { out[i] = i32(pixels[i]) - i32(under[i]) }
  }

  light
}

// The mean of the middle half of one color's border pixels, which ignores a star in the border.
pub fn sky_of(levels: [Level], side: Int, first_x: Int, first_y: Int) -> Level {
  // The border has four whole rows and four whole columns of this color's grid.
  (across, down) = ((side + 1 - first_x) / 2, (levels.size / side + 1 - first_y) / 2)
  var samples = List.filled(4 * (across + down - 4), u16(0))
  for i, row in [0, 1, down - 2, down - 1] {
    pixels = levels[(first_y + 2 * row) * side + first_x..][..2 * across - 1]
    edit out = samples.chunk(i, across)
    for x in 0..across { out[x] = pixels[2 * x] }
  }

  for row in 2..down - 2 {
    pixels = levels[(first_y + 2 * row) * side + first_x..][..2 * across - 1]
    ends = [pixels[0], pixels[2], pixels[pixels.size - 3], pixels[pixels.size - 1]]
    samples.chunk(across + row - 2, 4).copy_from(ends)
  }

  ranks.mean_of_middle_half(samples)
}

// Optics spread even a sharp star over its neighbors, so a pixel that's this many times as bright
// as all of them is a fault of the sensor.
pub const hot_ratio = 6

// Neighbors two pixels away count too, since under a narrow filter only one color may see a star.
// The outer two pixels of the result mean nothing.
simd fn without_hot_pixels(light: [Excess], side: Int) -> List<Excess> {
  var cleaned = copy light
  size = light.size - 4 * side
  edit out = cleaned[2 * side..][..size]
  (far_up, up) = (light[..size], light[side..][..size])
  (down, far_down) = (light[3 * side..][..size], light[4 * side..][..size])
  across = light[2 * side - 2..][..size + 4]
  for i in 0..size {
    vertical = max(max(far_up[i], up[i]), max(down[i], far_down[i]))
    horizontal = max(max(across[i], across[i + 1]), max(across[i + 3], across[i + 4]))
    (here, neighbor) = (across[i + 2], max(max(vertical, horizontal), 0))
    out[i] = if here >= hot_ratio * (neighbor + 1) { neighbor } else { here }
  }

  cleaned
}

// Smoothing by 1, 2, 1 along both axes cancels a color sensor's pattern. It multiplies the light by
// 16 and the noise by 6, and adds half a square pixel to a star's variance.
pub const smoothed_noise_gain = 6.0
pub const smoothing_variance = 0.5

// The outer pixel of the result means nothing.
pub simd fn smoothed(light: [Excess], side: Int) -> List<Light> {
  var blurred = List<Blurred>.filled(light.size, 0), result = List<Light>.filled(light.size, 0)
  for i in 1..light.size - 1 { blurred[i] = light[i - 1] + 2 * light[i] + light[i + 1] }

  size = light.size - 2 * side
  edit out = result[side..][..size]
  (up, here, down) = (blurred[..size], blurred[side..][..size], blurred[2 * side..][..size])
  for i in 0..size { out[i] = up[i] + 2 * here[i] + down[i] }
  result
}

// Returns the position in `light` of the brightest pixel within `reach` of position `center`.
pub simd fn brightest(light: [Light], side: Int, center: Int, reach: Int) -> Int {
  var best = center
  for y in -reach..=reach {
    start = center + y * side - reach
    row = light[start..][..2 * reach + 1]
    var peak = light[best]
    for value in row { peak = max(peak, value) }
    if peak > light[best] {
      best = start + (row.find(peak) else panic("the row has its peak"))
    }
  }

  best
}

// Returns the total light within `reach` of the pixel at position `center`.
pub simd fn sum_around(light: [Excess], side: Int, center: Int, reach: Int) -> Int {
  var sum = 0
  for y in -reach..=reach {
    for value in light[center + y * side - reach..][..2 * reach + 1] { sum += value }
  }

  sum
}
