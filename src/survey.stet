// One vector pass over all of a frame's pixels, for its totals, its sky level and its noise.
//
// The frame is cut into square tiles, and the sky and the noise are medians over the tiles, so that
// stars don't raise them. A tile's noise comes from the differences between pixels two rows apart.
// Those have the same color on a color sensor, and nearly the same sky under any gradient.
import math { pi }
import sorted
import ./fits { Extent, Level }

pub const tile_side = 32
const tile_pixels = tile_side * tile_side

// Even a noiseless signal has this much noise, once it's rounded to whole ADU.
const rounding_noise = (1.0 / 12.0).sqrt()

pub data Totals { sum: Int = 0, saturated: Int = 0, brightest: Level = 0 }

pub type Survey {
  width: Extent,
  saturation: Level,
  pub readonly totals: Totals = Totals {},
  tile_sums: List<u32> = [],
  tile_differences: List<u32> = [],
}

// A pixel counts as saturated at `saturation` or above.
pub fn Survey.new(width: Extent, saturation: Level) -> Survey { Survey { width, saturation } }

// Adds the next `tile_side` rows, as they are in the file. The frame's last band may have fewer.
pub fn Survey.add_band(edit self, band: [u8]) {
  require band.size <= tile_side * 2 * @width

  row_size = 2 * @width
  if band.size < tile_side * row_size { return @add_untiled(band) }

  @add_tiles(band)
  tiled_size = @width / tile_side * tile_side * 2
  for row in band.chunks(row_size) { @add_untiled(row[tiled_size..]) }
}

pub inline fn level_at(bytes: [u8], at: Int) -> Level {
  require 0 <= at, at + 2 <= bytes.size

  bytes.load_be16(at) ^ 0x8000
}

// Each lane takes one column of a tile. Its sums are kept in 16 bits, so that a vector holds twice
// as many: one sum wraps, and another has just the high bytes, from which `exact_sum` restores it.
simd fn Survey.add_tiles(edit self, band: [u8]) {
  row_size = 2 * @width
  saturation = @saturation
  var brightest = [u16(0); 16]
  for tile in 0..@width / tile_side {
    var saturated = [u16(0); 16]
    var wrapped = [u16(0); 16], high = [u16(0); 16]
    var wrapped_gaps = [u16(0); 16], high_gaps = [u16(0); 16]
    for pair in 0..tile_side / 2 {
      // The pairs of rows are 0 and 2, 1 and 3, 4 and 6, 5 and 7, and so on.
      at = (pair / 2 * 4 + pair % 2) * row_size + tile * tile_side * 2
      upper = band[at..at + 2 * tile_side]
      lower = band[at + 2 * row_size..at + 2 * row_size + 2 * tile_side]
      for half in 0..2 {
        for k in 0..16 {
          a = level_at(upper, 32 * half + 2 * k)
          b = level_at(lower, 32 * half + 2 * k)
          gap = max(a, b) -% min(a, b)
          wrapped[k] = wrapped[k] +% a +% b
          high[k] = high[k] +% (a >> 8) +% (b >> 8)
          wrapped_gaps[k] = wrapped_gaps[k] +% gap
          high_gaps[k] = high_gaps[k] +% (gap >> 8)
          saturated[k] = saturated[k] +% u16(a >= saturation) +% u16(b >= saturation)
          brightest[k] = max(brightest[k], max(a, b))
        }
      }
    }

    sum = exact_sum(wrapped, high)
    difference = exact_sum(wrapped_gaps, high_gaps)
    var count: u16 = 0
    for k in 0..16 { count = count +% saturated[k] }
    @totals.sum += sum
    @totals.saturated += count
    @tile_sums.push(sum)
    @tile_differences.push(difference)
  }

  for level in brightest { @totals.brightest = max(@totals.brightest, level) }
}

// A lane has added at most 64 numbers, so its high bytes and its low bytes each sum to under 2^14,
// and the low bytes' sum is what the high ones leave of the wrapped sum.
inline fn exact_sum(wrapped: [u16; 16], high: [u16; 16]) -> u32 {
  var sum: u32 = 0
  for k in 0..16 {
    sum = sum +% (u32(high[k]) << 8) +% u32(wrapped[k] -% (high[k] <<% 8))
  }

  sum
}

// Pixels past the last whole tile count toward the totals alone.
simd fn Survey.add_untiled(edit self, bytes: [u8]) {
  saturation = @saturation
  var sum = 0, saturated = 0, brightest = @totals.brightest
  for i in 0..bytes.size / 2 {
    level = level_at(bytes, 2 * i)
    sum += level
    saturated += Int(level >= saturation)
    brightest = max(brightest, level)
  }

  @totals = Totals { sum: @totals.sum + sum, saturated: @totals.saturated + saturated, brightest }
}

// The sky's level, and the standard deviation of one of its pixels.
pub data Background { level: F64, noise: F64 }

// Returns none if the frame is too small to hold a tile.
pub fn Survey.background(edit self) -> Background? {
  mean_level = F64(try median(edit @tile_sums)) / F64(tile_pixels)
  mean_gap = F64(try median(edit @tile_differences)) / F64(tile_pixels / 2)

  // Two samples of Gaussian noise differ by 2 / sqrt(pi) standard deviations on average.
  Background { level: mean_level, noise: max(mean_gap * pi.sqrt() / 2.0, rounding_noise) }
}

fn median(edit values: [u32]) -> u32? {
  if values.is_empty() { return none }
  sorted.select_nth(edit values, values.size / 2, (a, b) => a < b)
  values[values.size / 2]
}
