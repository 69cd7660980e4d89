// Takes broad glow out of a wide window, across which no plane fits it.
import ./moments { Light }
import ./ranks

// The glow is sampled this often, from half as far in.
const spacing = 8

// `light` is smoothed, and is `width` wide. Returns none if it has no glow to speak of, which is
// when three quarters of its samples are within `tolerance` of 0.
pub simd fn flattened(light: [Light], width: Int, tolerance: Int) -> List<Light>? {
  height = light.size / width
  (across, down) = (samples_in(width), samples_in(height))
  var samples = List<Light>()
  for y in 0..down {
    row = light.chunk(spacing * y + spacing / 2, width)[spacing / 2..]
    for x in 0..across { samples.push(row[spacing * x]) }
  }

  if 4 * samples.count(sample => sample.abs() > tolerance) <= samples.size { return none }

  // Between its samples, the glow runs straight: first along their rows, and then down.
  var rows = List<Light>(), flat = copy light
  for y in 0..down {
    glow = List.filled_by(across, x => median_around(samples, across, x, y))
    for x in 0..width {
      (before, past) = place_of(x, across)
      rows.push(blend(glow[before], glow[before + 1], past))
    }
  }

  for y in 0..height {
    (before, past) = place_of(y, down)
    (upper, lower) = (rows.chunk(before, width), rows.chunk(before + 1, width))
    edit out = flat.chunk(y, width)
    for x in 0..width { out[x] = out[x] -% blend(upper[x], lower[x], past) }
  }

  flat
}

// The outer pixel means nothing. A window is at least as large as a patch, so there are two.
fn samples_in(size: Int) -> Int { (size - 1 - spacing / 2).ceil_div(spacing) }

// Returns the sample before a pixel, and how far past it that is.
inline fn place_of(pixel: Int, samples: Int) -> (Int, i32) {
  offset = (pixel - spacing / 2).clamp(0, spacing * (samples - 1))
  before = min(offset / spacing, samples - 2)
  (before, i32(offset - spacing * before))
}

// Smoothed light is within 2^20 of 0, so nothing wraps.
inline fn blend(before: Light, after: Light, past: i32) -> Light {
  (before *% (spacing -% past) +% after *% past) / spacing
}

// A star covers few of the nine, so it isn't taken for glow.
inline fn median_around(samples: [Light], across: Int, x: Int, y: Int) -> Light {
  var nine = [i32(0); 9]
  for i, row in [max(y - 1, 0), y, min(y + 1, samples.size / across - 1)] {
    for k, column in [max(x - 1, 0), x, min(x + 1, across - 1)] {
      nine[3 * i + k] = samples[row * across + column]
    }
  }

  ranks.median_of_few(nine)
}
