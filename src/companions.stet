// Finds the separate images around a star. Each is a real neighbor, or the star itself again.
//
// An image is a peak of the smoothed light, with all that's joined to it above half of its height.
// None of that may be brighter, so a whole trail or a blurred ring is one image.
import ./fits { Level }
import ./moments { Light }
import ./patch
import ./point { Offset, Point }
import ./rect { Rect }
import ./relief
import ./rounding { rounded }
import ./star

// An image counts if its peak is over this share of the star's.
const min_share = 0.125

// Where the noise isn't known, the peak of this rank is taken to be noise, and an image has to be
// twice as high.
const noise_rank = 20

// `pixels` are those of `window`, which holds the patch around `center`. Returns how far each other
// image is from the star. Each image within `own_reach` of the center is taken for the star.
// `noise` is none if the sky is clipped. On glow, an image may be listed twice.
pub fn offsets(
  pixels: [Level],
  window: Rect,
  center: Point,
  own_reach: Int,
  noise: F64?,
) -> List<Offset> {
  (width, at) = (window.width, Point { x: center.x - window.left, y: center.y - window.top })
  light = patch.smoothed(patch.light_of(pixels, width, noise else 0.0), width)
  floor = floor_for(light, width, at, own_reach, noise)
  found = offsets_over(floor, light, width, at, own_reach)

  // What looks like glow may be large stars, so taking it out only adds to what was found.
  flat = relief.flattened(light, width, rounded(floor / 2.0)) else return found
  found + offsets_over(floor_for(flat, width, at, own_reach, noise), flat, width, at, own_reach)
}

// Returns the height that an image has to pass, around the star at `center` of the window.
fn floor_for(light: [Light], width: Int, center: Point, own_reach: Int, noise: F64?) -> F64 {
  top = star.peak(
    light,
    width,
    patch.brightest(light, width, center.y * width + center.x, own_reach),
  )
  max(min_share * top, noise.map(known => star.min_floor(known)) else clutter(light, width))
}

fn offsets_over(
  floor: F64,
  light: [Light],
  width: Int,
  center: Point,
  own_reach: Int,
) -> List<Offset> {
  Point { x, y } = center
  peaks = peaks_over(floor, light, width)
  if peaks.size < 2 { return [] }

  images = images_of(peaks, light, width)
  var found = List<Offset>()
  for i, own in images {
    if max((rounded(own.x) - x).abs(), (rounded(own.y) - y).abs()) > own_reach { continue }
    for j, other in images {
      if j != i {
        found.push(Offset { x: other.x - own.x, y: other.y - own.y })
      }
    }
  }

  found
}

// Returns the height that the sky's own bumps stay under.
fn clutter(light: [Light], width: Int) -> F64 {
  heights = peaks_over(0.0, light, width).map(at => star.peak(light, width, at))
  2.0 * (heights.sorted_by(height => -height).get(noise_rank - 1) else 0.0)
}

// Returns the positions of the pixels that no neighbor outshines, if their peaks are over `floor`.
simd fn peaks_over(floor: F64, light: [Light], width: Int) -> List<Int> {
  // A peak is never half again as high as its pixel.
  least = rounded(floor / 1.5)
  var peaks = List<Int>()
  for y in 1..light.size / width - 1 {
    // Most rows are all sky.
    row = light.chunk(y, width)
    var top: Light = 0
    for value in row { top = max(top, value) }
    if top < least { continue }

    for x in 1..width - 1 {
      (at, here) = (y * width + x, row[x])
      if here < least or here < max(row[x - 1], row[x + 1]) { continue }
      if here < max(light[at - width], light[at + width]) { continue }
      if star.peak(light, width, at) > floor { peaks.push(at) }
    }
  }

  peaks
}

// Returns them in the order of their peaks. The highest is followed first, so that a lower one can
// stop where it meets another. Glow has many peaks, and each would be followed all over it.
fn images_of(peaks: [Int], light: [Light], width: Int) -> List<Offset> {
  var owners = List.filled(light.size, u16(0)), found = List<(Int, Offset)>()
  for peak in peaks.sorted_by(at => -light[at]) {
    if middle_of_image(light, width, peak, edit owners) is some(middle) {
      found.push((peak, middle))
    }
  }

  found.sorted_by(image => image.0).map(image => image.1)
}

// Returns the offset from the window's corner. It's none if the peak is part of a brighter image,
// or if its image runs out of the window, as a nebula does. `owners` has the peak that each pixel
// has been joined to, or 0.
fn middle_of_image(light: [Light], width: Int, peak: Int, edit owners: [u16]) -> Offset? {
  if owners[peak] != 0 { return none }

  (half, height, own) = (light[peak] / 2, light.size / width, u16(peak))
  var pending: List<Int> = [peak], total = 0, by_x = 0, by_y = 0
  owners[peak] = own
  while pending.pop() is some(at) {
    // The window's outer pixels mean nothing, once it's smoothed.
    (x, y) = (at % width, at / width)
    if not (1 < x < width - 2 and 1 < y < height - 2) { return none }

    weight = Int(light[at] - half)
    (total, by_x, by_y) = (total + weight, by_x + weight * x, by_y + weight * y)
    for next in [at - width, at - 1, at + 1, at + width] {
      if light[next] <= half or owners[next] == own { continue }
      if owners[next] != 0 { return none }

      // Of the equal pixels of a flat top, the first is its peak.
      if light[next] > light[peak] or (light[next] == light[peak] and next < peak) { return none }
      owners[next] = own
      pending.push(next)
    }
  }

  Offset { x: F64(by_x) / F64(total), y: F64(by_y) / F64(total) }
}
