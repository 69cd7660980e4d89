// The square of pixels around a star, and the steps that leave only the star's own light in it.
import ./fits { Level }
import ./moments { Light }

// How far from its center a star is measured. Below 4, not even a sharp star fits.
pub type Radius = Int where 4 <= it <= 255, "has to be from 4 to 255"

// A border this wide lies outside the radius, and shows the sky.
pub const border = 4

pub fn side_for(radius: Radius) -> Int { 2 * (radius + border) + 1 }

pub data Patch { radius: Radius, pixels: List<Level> }
  where pixels.size == side_for(radius) * side_for(radius)

pub fn Patch.side(self) -> Int { side_for(@radius) }

pub simd fn Patch.count_saturated(self, saturation: Level) -> Int {
  claim result == @pixels.count(pixel => pixel >= saturation)

  var count = 0
  for pixel in @pixels { count += Int(pixel >= saturation) }
  count
}

// Returns each pixel's light, with the sky and any hot pixels taken out.
pub fn Patch.light(self) -> List<Light> { without_hot_pixels(@without_sky(), @side()) }

// The four pixels of a color sensor's 2 by 2 cell each see a different sky.
fn Patch.without_sky(self) -> List<Light> {
  side = @side()
  var light = List<Light>()
  skies = [[@sky(0, 0), @sky(1, 0)], [@sky(0, 1), @sky(1, 1)]]
  for y in 0..side {
    for x, pixel in @pixels[y * side..(y + 1) * side] {
      light.push(i32(pixel) - skies[y % 2][x % 2])
    }
  }

  light
}

// The mean of the middle half of one color's border pixels, which ignores a star in the border.
fn Patch.sky(self, first_x: Int, first_y: Int) -> Light {
  side = @side()
  var samples = List<Level>()
  for y in first_y..side by 2 {
    for x in first_x..side by 2 {
      if min(x, y) < border or max(x, y) >= side - border { samples.push(@pixels[y * side + x]) }
    }
  }

  samples.sort()
  middle = samples[samples.size / 4..samples.size - samples.size / 4]
  i32((middle.sum(level => Int(level)) + middle.size / 2) / middle.size)
}

// Optics spread even a sharp star over its neighbors, so a pixel that's this many times as bright
// as all of them is a fault of the sensor.
const hot_ratio = 6

// Neighbors two pixels away count too, since under a narrow filter only one color may see a star.
// The outer two pixels of the result mean nothing.
simd fn without_hot_pixels(light: [Light], side: Int) -> List<Light> {
  var cleaned = copy light
  size = light.size - 4 * side
  edit out = cleaned[2 * side..][..size]
  (far_up, up) = (light[..size], light[side..][..size])
  (down, far_down) = (light[3 * side..][..size], light[4 * side..][..size])
  across = light[2 * side - 2..][..size + 4]
  for i in 0..size {
    vertical = max(max(far_up[i], up[i]), max(down[i], far_down[i]))
    horizontal = max(max(across[i], across[i + 1]), max(across[i + 3], across[i + 4]))
    neighbor = max(max(vertical, horizontal), 0)
    out[i] = if out[i] / hot_ratio > neighbor { neighbor } else { out[i] }
  }

  cleaned
}

// Smoothing by 1, 2, 1 along both axes cancels a color sensor's pattern. It multiplies the light by
// 16 and the noise by 6, and adds half a square pixel to a star's variance.
pub const smoothed_noise_gain = 6.0
pub const smoothing_variance = 0.5

pub fn smoothed(light: [Light], side: Int) -> List<Light> { blurred(blurred(light, 1), side) }

simd fn blurred(light: [Light], step: Int) -> List<Light> {
  var result = List.filled(light.size, i32(0))
  size = light.size - 2 * step
  edit out = result[step..][..size]
  (before, here, after) = (light[..size], light[step..][..size], light[2 * step..][..size])
  for i in 0..size { out[i] = before[i] + 2 * here[i] + after[i] }
  result
}

// Returns the position in `light` of the brightest pixel within `reach` of the center.
pub simd fn brightest(light: [Light], side: Int, reach: Int) -> Int {
  var best = light.size / 2
  for y in -reach..=reach {
    start = light.size / 2 + y * side - reach
    row = light[start..][..2 * reach + 1]
    var peak = light[best]
    for value in row { peak = max(peak, value) }
    if peak > light[best] {
      best = start + (row.find(peak) else panic("the row has its peak"))
    }
  }

  best
}

// Returns the total light within `reach` of the pixel at position `center`.
pub simd fn sum_around(light: [Light], side: Int, center: Int, reach: Int) -> Int {
  var sum = 0
  for y in -reach..=reach {
    for value in light[center + y * side - reach..][..2 * reach + 1] { sum += value }
  }

  sum
}
