// The sky across a mark's window. The moon or a town tilts it, so it's a plane and not one level.
import ./ranks

// Slopes are in 256ths of a level for each step of the grid of samples.
const slope_bits = 8

pub type SkyPlane { level: Int, across: Int, down: Int }

// `samples` is a grid that's `width` wide, row by row. Each figure is a median, to ignore the
// stars.
pub simd fn SkyPlane.new(samples: [u32], width: Int) -> SkyPlane {
  require width > 0, samples.size > 0, samples.size % width == 0

  height = samples.size / width
  tilt = SkyPlane {
    level: 0,
    across: slope(samples, width, width, 1),
    down: slope(samples, samples.size, height, width),
  }

  var leveled = List.filled(samples.size, u32(0))
  for y in 0..height {
    row = samples.chunk(y, width)
    for x, edit out in leveled.chunk(y, width) { out = u32.wrap(row[x] - tilt.at(x, y) + bias) }
  }

  SkyPlane { ..tilt, level: Int(ranks.median(leveled)) - bias }
}

// The sky at a place on the grid of samples, or beyond it.
pub inline fn SkyPlane.at(self, x: Int, y: Int) -> Int {
  @level + ((@across * x + @down * y) >> slope_bits)
}

// How much the sky can change in one step along both axes.
pub fn SkyPlane.steepness(self) -> Int { (@across.abs() + @down.abs()) >> slope_bits }

// A median is taken of unsigned numbers. Samples are under 2^18, so a tilt is under 2^22.
const bias = 1 << 23

// With fewer samples along an axis, a star could pass for a slope, and a slope makes no difference.
const min_samples = 6

// Finds the slope along an axis that has `count` samples, `stride` apart, within each run of
// `span`. Pairs are a quarter of the axis apart, so that most are on one side of any sharp edge.
inline fn slope(samples: [u32], span: Int, count: Int, stride: Int) -> Int {
  if count < min_samples { return 0 }

  apart = count / 4
  pairs = span - apart * stride
  var rises = List.filled(samples.size / span * pairs, u32(0))
  for run in 0..samples.size / span {
    (near, far) = (samples[run * span..][..pairs], samples[run * span + apart * stride..][..pairs])
    for i, edit rise in rises.chunk(run, pairs) { rise = far[i] +% bias -% near[i] }
  }

  (Int(ranks.median(rises)) - bias) * (1 << slope_bits) / apart
}

type Count = Int where 6 <= it <= 40

test "follows any plane past a star" (width: Count, height: Count, across: i8, down: i8) {
  var samples =
    List.filled_by(width * height, i => u32(20_000 + across * (i % width) + down * (i / width)))
  samples[samples.size / 2] = 262_140
  sky = SkyPlane(samples, width)
  expect sky.at(0, 0) == 20_000
  expect sky.at(width, height) == 20_000 + across * width + down * height
}
