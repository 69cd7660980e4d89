// Tells whether the glow around a star is too uneven to measure it on.
//
// Stars and trails are narrow, and only add light. So the glow's top is the highest level that a
// whole circle stays above, if it's one star's width in radius. Its bottom is the darkest tenth.
import ./moments { Light }
import ./patch { Patch }
import ./ranks
import ./rounding { rounded }
import ./sources { Source }

// Glow is weighed as starlight from an eighth of the star's height. A softer frame that's still
// kept halves that height, and the rest is room for the glow that a circle doesn't reach.
const max_share = 1.0 / 32.0

// A circle whose center is higher than this is on the star, or on its trail. Any other reaches out
// to where the star's wings are under `max_share`.
const own_share = 0.25

// `square` is the patch that the star is measured in. Its slope is taken out with its sky.
pub fn is_too_uneven(square: Patch, own: Source, noise: F64) -> Bool {
  (side, height) = (square.side(), patch.smoothed_gain * F64(own.height()))
  light = patch.smoothed(square.light(noise), side)
  top = top_of(light, side, rounded(own.width.ceil()), rounded(own_share * height))
  F64(top - bottom_of(light, side)) > max_share * height + patch.smoothed_gain * noise
}

// Tries eight points of each circle whose center is under `ceiling`. The top is never under the
// sky, which is 0. The outer pixel of `light` means nothing.
fn top_of(light: [Light], side: Int, radius: Int, ceiling: Int) -> Int {
  (slant, margin) = (rounded(F64(radius) / (2.0).sqrt()), max(radius + 1, patch.border))
  steps = [radius, radius * side, slant * (side + 1), slant * (side - 1)]
  var top = 0
  for y in margin..side - margin {
    for at in y * side + margin..(y + 1) * side - margin {
      if light[at] >= ceiling { continue }
      var least = light[at]
      for step in steps { least = min(least, min(light[at - step], light[at + step])) }
      top = max(top, least)
    }
  }

  top
}

// A rank is found among unsigned numbers, and smoothed light is over -2^20.
const bias = 1 << 20

fn bottom_of(light: [Light], side: Int) -> Int {
  var levels = List<u32>()
  for y in 1..side - 1 {
    for level in light.chunk(y, side)[1..side - 1] { levels.push(u32(level + bias)) }
  }

  tenth = levels.size / 10
  Int(ranks.nth(levels, tenth)) - bias
}
