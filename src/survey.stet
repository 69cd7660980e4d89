// One vector pass over all of a frame's pixels, for their sum and the number that are saturated.
part proofs/survey

import ./fits { Level, Zero }
import ./image
import ./rows { level_at }

// A 12-bit or 14-bit camera that's scaled to 16 bits clips a little short of 65,535.
const usual_saturation: Level = 65_000

// Where a camera of 8, 10, 12 or 14 bits clips, if its numbers aren't scaled.
const unscaled_ceilings = [255, 1023, 4095, 16_383]

// A pixel counts as saturated at `saturation` or above. Unless it was given, that level follows the
// brightest pixel so far.
pub type Survey {
  pub readonly zero: Zero,
  pub readonly given: u16?,
  brightest: Level = 0,
  pub readonly saturation: Level,
  pub readonly sum: Int = 0,
  pub readonly saturated: Int = 0,
  // Every pixel that has been added.
  pub readonly levels: ProofOnly<List<Int>> = proof_only([]),
}
  claim @sum == @levels.sum()
  claim @saturated == @levels.count(level => level >= @saturation)
  claim @saturation == image.saturation(@levels, @zero, @given)
  claim @brightest == image.brightest(@levels)

// `given` is the saturation that the user or the header gave, in ADU.
pub fn Survey.new(zero: Zero, given: u16?) -> Survey {
  claim result.levels.size == 0 and result.zero == zero and result.given == given

  // A pixel at the top of the file's range is clipped, whatever level was given.
  level = given.map(adu => adu.saturating_add(zero)) else usual_saturation
  Survey { zero, given, saturation: level }
}

// A vector has this many lanes of 16 bits, and a lane can add up this many bytes.
const lanes = 32
const max_steps = 256

// Adds pixels, as they are in the file. Few blocks have a saturated one, so the rest aren't
// counted.
pub simd fn Survey.add(edit self, bytes: [u8]) {
  claim @levels == old @levels + image.levels(bytes)
  claim @zero == old @zero and @given == old @given

  var at: Size = 0
  while at < bytes.size {
    invariant at <= bytes.size and (at % 2 == 0 or at == bytes.size)
    invariant @levels == old @levels + image.levels(bytes[..at])

    end = min(at + 2 * lanes * max_steps, bytes.size)
    @add_block(bytes[at..end])
    proof image.levels_join(bytes[..at], bytes[at..end])
    at = end
  }
}

inline fn Survey.add_block(edit self, block: [u8]) {
  require block.size <= 2 * lanes * max_steps
  claim @levels == old @levels + image.levels(block)
  claim @zero == old @zero and @given == old @given

  (sum, brightest) = sum_and_brightest(block)
  @sum += sum
  if brightest > @brightest {
    @brightest = brightest
    saturation = if @given is none { likely_saturation(brightest, @zero) } else { @saturation }

    // A new level is above all of the earlier pixels.
    if saturation != @saturation { (@saturation, @saturated) = (saturation, 0) }
  }

  if brightest >= @saturation { @saturated += count_from(block, @saturation) }
  @levels = proof_only(@levels + image.levels(block))
}

fn likely_saturation(brightest: Level, zero: Zero) -> Level {
  if unscaled_ceilings.has(Int(brightest) - Int(zero)) { brightest } else { usual_saturation }
}

// The sums stay in 16 bits, so that no lane has to be widened. One wraps, and the other adds just
// the high bytes. What those leave of the wrapped sum is the sum of the low bytes. The lanes hold
// the file's signed numbers, which are 32,768 less than the levels.
inline fn sum_and_brightest(block: [u8]) -> (Int, Level) {
  require block.size <= 2 * lanes * max_steps
  claim result.0 == image.levels(block).sum()
  claim result.1 == image.brightest(image.levels(block))

  spec levels = image.levels(block)
  steps = block.size / (2 * lanes)
  var wrapped = [i16(0); lanes], high = [i16(0); lanes], tops = [i16.min_value(); lanes]
  for step in 0..steps {
    // Each lane has the sum and the brightest of its own pixels so far.
    invariant every j in 0..lanes { is_lane(levels, j, step, wrapped[j], high[j], tops[j]) }

    for k in 0..lanes {
      invariant every j in k..lanes { is_lane(levels, j, step, wrapped[j], high[j], tops[j]) }

      number = i16.wrap(block.load_be16(2 * (step * lanes + k)))
      proof lane_grows(levels, k, step, wrapped[k], high[k], tops[k], number)
      wrapped[k] = wrapped[k] +% number
      high[k] = high[k] +% (number >> 8)
      tops[k] = max(tops[k], number)
    }
  }

  var signed_sum: i32 = 0, top = i16.min_value()
  for k in 0..lanes {
    invariant signed_sum == lanes_sum(levels, k, steps)
    invariant -(1 << 23) * k <= signed_sum <= (1 << 23) * k
    invariant top + 32_768 == lanes_top(levels, k, steps)

    low = u16.wrap(wrapped[k] -% (high[k] <<% 8))
    proof lane_unwraps(levels, k, steps, wrapped[k], high[k], tops[k])
    signed_sum = signed_sum +% 256 * i32(high[k]) +% i32(low)
    top = max(top, tops[k])
  }

  proof lanes_cover(levels, steps)
  var sum = Int(signed_sum) + 32_768 * steps * lanes, brightest = u16(Int(top) + 32_768)
  for i in steps * lanes..block.size / 2 {
    invariant sum == levels[..i].sum() and brightest == image.brightest(levels[..i])

    level = level_at(block, 2 * i)
    sum += level
    brightest = max(brightest, level)
  }

  (sum, brightest)
}

inline fn count_from(block: [u8], lowest: Level) -> u16 {
  require block.size <= 2 * lanes * max_steps
  claim result == image.levels(block).count(level => level >= lowest)

  var count: u16 = 0
  for i in 0..block.size / 2 { count += u16(level_at(block, 2 * i) >= lowest) }

  count
}
