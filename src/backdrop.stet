// What a cell has to outshine to vote, in each block of a guide's window.
//
// Where the sky is level, anything bright is taken for a star, whatever its shape. Where there's
// glow, the window's plane says little, so a cell is held to the sky that's near it.
import ./sky_plane { SkyPlane }

// Both lists have an item for each sample of the window, row by row.
pub data Backdrop { width: Int, thresholds: List<i32>, is_level: List<Bool> }

// Whether the sky is level at a sample depends on those that are this near.
const near = 4

// How many of them may be off the plane. That leaves room for a star that's 40 pixels across, and
// for an ordinary one in a small window. Half of them are off in any window that slopes.
inline fn most_off(samples: u8) -> u8 { min(samples / 4 + 2, (samples -% 1) / 2) }

// Glow is noisier than the rest of the sky, so a cell on it has to stand this much higher. That's
// still under half of the height of any star that can be measured.
pub fn glow_margin(margin: i32) -> i32 { 5 * margin / 2 }

// `samples` is a grid that's `width` wide, and `sky` is its plane. A cell is bright if it's
// `margin` above a level sky. On glow, a star's sky is within `reach` samples of it.
pub simd fn Backdrop.new(
  samples: [u32],
  width: Int,
  sky: SkyPlane,
  margin: i32,
  reach: Int,
) -> Backdrop {
  (height, stride) = (samples.size / width, width + 2 * near)
  var thresholds = List.filled(samples.size, i32(0))
  var is_off = List.filled(stride * (height + 2 * near), u8(0))
  for y in 0..height {
    row = samples.chunk(y, width)
    edit bars = thresholds.chunk(y, width)
    edit flags = is_off[(y + near) * stride + near..][..width]
    for x in 0..width {
      // Samples are under 2^18 and a tilt is under 2^22, so none of this wraps.
      level = i32.wrap(sky.at(x, y))
      bars[x] = max(level, 0) +% margin
      gap = i32.wrap(row[x]) -% level
      flags[x] = u8(max(gap, 0 -% gap) > margin / 2)
    }
  }

  // A block has one threshold, which won't do for a steep plane.
  var is_level = List.filled(samples.size, false)
  if sky.steepness() <= margin / 2 {
    off_counts = sums_along(sums_along(is_off, 1), stride)
    columns = List.filled_by(width, x => count_near(x, width))
    for y in 0..height {
      (rows, counts) = (count_near(y, height), off_counts[y * stride..][..width])
      edit row = is_level.chunk(y, width)
      for x in 0..width { row[x] = counts[x] <= most_off(rows *% columns[x]) }
    }
  }

  for y in 0..height {
    if not is_level.chunk(y, width).has(false) { continue }
    for x, edit bar in thresholds.chunk(y, width) {
      if is_level[y * width + x] { continue }
      bar = darkest_around(samples, width, x, y, reach) + glow_margin(margin)
    }
  }

  Backdrop { width, thresholds, is_level }
}

inline fn count_near(at: Int, size: Int) -> u8 {
  u8(min(at + near, size - 1) - max(at - near, 0) + 1)
}

// Each sum starts at its own place, and has `2 * near + 1` counts that are `step` apart.
inline fn sums_along(counts: [u8], step: Int) -> List<u8> {
  size = counts.size - 2 * near * step
  var sums = copy counts[..size]
  for i in 1..=2 * near {
    more = counts[i * step..][..size]
    for at in 0..size { sums[at] = sums[at] +% more[at] }  // There are only 81 to count.
  }

  sums
}

inline fn darkest_around(samples: [u32], width: Int, x: Int, y: Int, reach: Int) -> i32 {
  var darkest = u32.max_value()
  for row in [max(y - reach, 0), y, min(y + reach, samples.size / width - 1)] {
    for column in [max(x - reach, 0), x, min(x + reach, width - 1)] {
      darkest = min(darkest, samples[row * width + column])
    }
  }

  i32(darkest)
}
