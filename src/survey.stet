// One vector pass over all of a frame's pixels, for their sum and how many are saturated or black.
part proofs/survey

import ./clipping { Clipping }
import ./fits { Level, Zero }
import ./image
import ./rows { level_at }

// A 12-bit or 14-bit camera that's scaled to 16 bits clips a little short of 65,535.
const usual_saturation: Level = 65_000

// Where a camera of 8, 10, 12 or 14 bits clips, if its numbers aren't scaled.
const unscaled_ceilings = [255, 1023, 4095, 16_383]

// A round star may have four pixels that are equally bright, but more than that are a flat top.
const flat_top_pixels = 5

// Whether the brightest pixels are clipped only shows at the end, so they're counted all along.
pub type Survey {
  pub readonly zero: Zero,
  // The saturation that the user gave and the one in the header, in ADU.
  pub readonly given: u16?,
  pub readonly stated: u16?,
  // A pixel at this level or above is saturated, whatever the others are.
  limit: Level,
  brightest: Level = 0,
  // How many pixels are at the limit or above, or if none is, how many are the brightest.
  at_top: Int = 0,
  darkest: Level = 65_535,
  // How many pixels are at 0 ADU, if none is lower.
  at_zero: Int = 0,
  pixels: Int = 0,
  pub readonly sum: Int = 0,
  // Every pixel that has been added.
  pub readonly levels: ProofOnly<List<Int>> = proof_only([]),
}
  claim @pixels == @levels.size
  claim @sum == @levels.sum()
  claim @at_top == @levels.count(level => level >= min(@brightest, @limit))
  claim @limit == image.limit(@zero, @given, @stated)
  claim @brightest == image.brightest(@levels)
  claim @darkest == image.darkest(@levels)
  claim @darkest < @zero or @at_zero == @levels.count(level => level == @zero)

pub fn Survey.new(zero: Zero, given: u16?, stated: u16?) -> Survey {
  claim result.levels.size == 0 and result.zero == zero
  claim result.given == given and result.stated == stated

  // A pixel at the top of the file's range is clipped, whatever level was given.
  limit = (given else stated).map(adu => adu.saturating_add(zero)) else usual_saturation
  Survey { zero, given, stated, limit }
}

// A pixel is saturated at this level or above.
pub fn Survey.saturation(self) -> Level {
  claim result == image.saturation(@levels, @zero, @given, @stated)

  adu = Int(@brightest) - Int(@zero)
  is_clipped =
    unscaled_ceilings.has(adu) or (adu > unscaled_ceilings[0] and @at_top >= flat_top_pixels)
  if @given is none and is_clipped { min(@brightest, @limit) } else { @limit }
}

pub fn Survey.clipping(self) -> Clipping {
  Clipping { pixels: @pixels, saturated: @saturated(), black: @black() }
}

fn Survey.saturated(self) -> Int {
  claim result == @levels.count(level => level >= image.saturation(@levels, @zero, @given, @stated))

  if @brightest >= @saturation() { @at_top } else { 0 }
}

// If signed pixels go below 0, nothing was clipped there.
fn Survey.black(self) -> Int {
  claim result == image.black_pixels(@levels, @zero)

  if @darkest < @zero { 0 } else { @at_zero }
}

// A vector has this many lanes of 16 bits, and a lane can add up this many bytes.
const lanes = 32
const max_steps = 256

// Adds pixels, as they are in the file. Few blocks have one at the top or at 0, so the rest aren't
// counted.
pub simd fn Survey.add(edit self, bytes: [u8]) {
  claim @levels == old @levels + image.levels(bytes)
  claim @zero == old @zero and @given == old @given and @stated == old @stated

  var at: Size = 0
  while at < bytes.size {
    invariant at <= bytes.size and (at % 2 == 0 or at == bytes.size)
    invariant @levels == old @levels + image.levels(bytes[..at])

    end = min(at + 2 * lanes * max_steps, bytes.size)
    @add_block(bytes[at..end])
    proof image.levels_join(bytes[..at], bytes[at..end])
    at = end
  }
}

inline fn Survey.add_block(edit self, block: [u8]) {
  require block.size <= 2 * lanes * max_steps
  claim @levels == old @levels + image.levels(block)
  claim @zero == old @zero and @given == old @given and @stated == old @stated

  (sum, darkest, brightest) = sum_and_extremes(block)
  @pixels += block.size / 2
  @sum += sum
  if brightest > @brightest {
    // A new top is above all of the earlier pixels.
    if @brightest < @limit { @at_top = 0 }
    @brightest = brightest
  }

  top = min(@brightest, @limit)
  if brightest >= top { @at_top += count_from(block, top) }

  @darkest = min(@darkest, darkest)
  if darkest == @zero { @at_zero += block.size / 2 - count_from(block, @zero + 1) }
  @levels = proof_only(@levels + image.levels(block))
}

// The sums stay in 16 bits, so that no lane has to be widened. One wraps, and the other adds just
// the high bytes. What those leave of the wrapped sum is the sum of the low bytes. The lanes hold
// the file's signed numbers, which are 32,768 less than the levels.
inline fn sum_and_extremes(block: [u8]) -> (Int, Level, Level) {
  require block.size <= 2 * lanes * max_steps
  claim result.0 == image.levels(block).sum()
  claim result.1 == image.darkest(image.levels(block))
  claim result.2 == image.brightest(image.levels(block))

  spec levels = image.levels(block)
  steps = block.size / (2 * lanes)
  var wrapped = [i16(0); lanes], high = [i16(0); lanes], tops = [i16.min_value(); lanes]
  var bottoms = [i16.max_value(); lanes]
  for step in 0..steps {
    // Each lane has the sum, the brightest and the darkest of its own pixels so far.
    invariant every j in 0..lanes { is_lane(levels, j, step, wrapped[j], high[j], tops[j]) }
    invariant every j in 0..lanes { bottoms[j] + 32_768 == lane_bottom(levels, j, step) }

    for k in 0..lanes {
      invariant every j in k..lanes { is_lane(levels, j, step, wrapped[j], high[j], tops[j]) }

      number = i16.wrap(block.load_be16(2 * (step * lanes + k)))
      proof lane_grows(levels, k, step, wrapped[k], high[k], tops[k], number)
      wrapped[k] = wrapped[k] +% number
      high[k] = high[k] +% (number >> 8)
      tops[k] = max(tops[k], number)
      bottoms[k] = min(bottoms[k], number)
    }
  }

  var signed_sum: i32 = 0, top = i16.min_value(), bottom = i16.max_value()
  for k in 0..lanes {
    invariant signed_sum == lanes_sum(levels, k, steps)
    invariant -(1 << 23) * k <= signed_sum <= (1 << 23) * k
    invariant top + 32_768 == lanes_top(levels, k, steps)
    invariant bottom + 32_768 == lanes_bottom(levels, k, steps)

    low = u16.wrap(wrapped[k] -% (high[k] <<% 8))
    proof lane_unwraps(levels, k, steps, wrapped[k], high[k], tops[k])
    signed_sum = signed_sum +% 256 * i32(high[k]) +% i32(low)
    top = max(top, tops[k])
    bottom = min(bottom, bottoms[k])
  }

  proof lanes_cover(levels, steps)
  var sum = Int(signed_sum) + 32_768 * steps * lanes, brightest = u16(Int(top) + 32_768)
  var darkest = u16(Int(bottom) + 32_768)
  for i in steps * lanes..block.size / 2 {
    invariant sum == levels[..i].sum() and brightest == image.brightest(levels[..i])
    invariant darkest == image.darkest(levels[..i])

    level = level_at(block, 2 * i)
    sum += level
    brightest = max(brightest, level)
    darkest = min(darkest, level)
  }

  (sum, darkest, brightest)
}

inline fn count_from(block: [u8], lowest: Level) -> u16 {
  require block.size <= 2 * lanes * max_steps
  claim result == image.levels(block).count(level => level >= lowest)

  var count: u16 = 0
  for i in 0..block.size / 2 { count += u16(level_at(block, 2 * i) >= lowest) }

  count
}
