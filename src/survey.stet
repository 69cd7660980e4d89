// One vector pass over all of a frame's pixels, for its totals and its background noise.
//
// The noise comes from the gaps between pixels two rows apart. Those have the same color on a color
// sensor, and nearly the same sky under any gradient.
import math { pi }
import ./fits { Extent, Level }

// Each band gives one row of gaps, which is plenty: 800,000 of them in a 26-megapixel frame.
pub const band_rows = 32

pub data Totals { sum: Int = 0, saturated: Int = 0, brightest: Level = 0 }

pub type Survey {
  width: Extent,
  pub readonly saturation: Level,
  pub readonly totals: Totals = Totals {},
  gaps: List<u16> = [],
}

// A pixel counts as saturated at `saturation` or above.
pub fn Survey.new(width: Extent, saturation: Level) -> Survey { Survey { width, saturation } }

// Adds the next `band_rows` rows, as they are in the file. The frame's last band may have fewer.
pub fn Survey.add_band(edit self, band: [u8]) {
  @totals.add(band, @saturation)
  row_size = 2 * @width
  if band.size >= 3 * row_size {
    add_gaps(edit @gaps, band[..row_size], band[2 * row_size..][..row_size])
  }
}

pub inline fn level_at(bytes: [u8], at: Int) -> Level {
  require 0 <= at, at + 2 <= bytes.size

  bytes.load_be16(at) ^ 0x8000
}

// A vector has this many lanes of 16 bits, and a lane can add up this many bytes.
const lanes = 16
const max_steps = 256

// The sums stay in 16 bits, so that no lane has to be widened. One wraps, and the other adds just
// the high bytes. What those leave of the wrapped sum is the sum of the low bytes.
simd fn Totals.add(edit self, bytes: [u8], saturation: Level) {
  whole_size = bytes.size - bytes.size % (2 * lanes)
  for block in bytes[..whole_size].chunks(2 * lanes * max_steps) {
    var wrapped = [u16(0); lanes], high = [u16(0); lanes]
    var saturated = [u16(0); lanes], brightest = [u16(0); lanes]
    for step in 0..block.size / (2 * lanes) {
      for k in 0..lanes {
        level = level_at(block, 2 * (step * lanes + k))
        wrapped[k] = wrapped[k] +% level
        high[k] = high[k] +% (level >> 8)
        saturated[k] = saturated[k] +% u16(level >= saturation)
        brightest[k] = max(brightest[k], level)
      }
    }

    var sum: u32 = 0, count: u16 = 0, top = @brightest
    for k in 0..lanes {
      sum = sum +% (u32(high[k]) << 8) +% u32(wrapped[k] -% (high[k] <<% 8))
      count = count +% saturated[k]
      top = max(top, brightest[k])
    }

    self = Totals { sum: @sum + sum, saturated: @saturated + count, brightest: top }
  }

  for at in whole_size..bytes.size - 1 by 2 {
    level = level_at(bytes, at)
    @sum += level
    @saturated += Int(level >= saturation)
    @brightest = max(@brightest, level)
  }
}

simd fn add_gaps(edit gaps: List<u16>, upper: [u8], lower: [u8]) {
  require upper.size == lower.size

  for i in 0..upper.size / 2 {
    (a, b) = (level_at(upper, 2 * i), level_at(lower, 2 * i))
    gaps.push(max(a, b) - min(a, b))
  }
}

// Under Gaussian noise, a gap of this many times the mean is three standard deviations. Leaving out
// wider ones lowers the mean to `clipped_share` of what it was.
const clip_ratio = 3.76
const clipped_share = 0.9916

// Even a noiseless signal has this much noise, once it's rounded to whole ADU.
const rounding_noise = (1.0 / 12.0).sqrt()

// Returns the standard deviation of a pixel of sky, or none if the frame has under three rows.
// Stars and hot pixels make wide gaps, so those are left out until the mean stops falling.
pub fn Survey.noise(self) -> F64? {
  if @gaps.is_empty() { return none }

  var limit = u16.max_value()
  loop {
    mean = mean_up_to(@gaps, limit)
    next = (clip_ratio * mean).ceil().to_int() else panic("the smallest gap is never left out")

    // Two samples of Gaussian noise differ by 2 / sqrt(pi) standard deviations on average.
    if next >= limit {
      return max(mean / clipped_share * pi.sqrt() / 2.0, rounding_noise)
    }

    limit = u16(next)
  }
}

simd fn mean_up_to(gaps: [u16], limit: u16) -> F64 {
  var sum = 0, count = 0
  for block in gaps.chunks(1 << 16) {
    // A block is too short for either of these to wrap.
    var block_sum: u32 = 0, block_count: u32 = 0
    for gap in block {
      block_sum = block_sum +% if gap <= limit { u32(gap) } else { 0 }
      block_count = block_count +% u32(gap <= limit)
    }

    sum += block_sum
    count += block_count
  }

  F64(sum) / F64(count)
}
