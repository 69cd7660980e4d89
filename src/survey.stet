// One vector pass over all of a frame's pixels, for their sum and the number that are saturated.
import ./fits { Level }
import ./rows { level_at }

// A 12-bit or 14-bit camera that's scaled to 16 bits clips a little short of 65,535.
const usual_saturation: Level = 65_000

// Where a camera of 8, 10, 12 or 14 bits clips, if its numbers aren't scaled.
const unscaled_ceilings = [255, 1023, 4095, 16_383]

// A pixel counts as saturated at `saturation` or above. Unless it was given, that level follows the
// brightest pixel so far.
pub type Survey {
  zero: Level,
  is_saturation_given: Bool,
  brightest: Level = 0,
  pub readonly saturation: Level,
  pub readonly sum: Int = 0,
  pub readonly saturated: Int = 0,
}

// `zero` is the level of 0 ADU, and `saturation` is the one that the user or the header gave, in
// ADU.
pub fn Survey.new(zero: Level, saturation: u16?) -> Survey {
  // A pixel at the top of the file's range is clipped, whatever level was given.
  level = saturation.map(adu => adu.saturating_add(zero)) else usual_saturation
  Survey { zero, is_saturation_given: saturation is not none, saturation: level }
}

// A vector has this many lanes of 16 bits, and a lane can add up this many bytes.
const lanes = 32
const max_steps = 256

// Adds pixels, as they are in the file. Few blocks have a saturated one, so the rest aren't
// counted.
pub simd fn Survey.add(edit self, bytes: [u8]) {
  for block in bytes.chunks(2 * lanes * max_steps) {
    (sum, brightest) = sum_and_brightest(block)
    @sum += sum
    if brightest > @brightest { @raise_brightest(brightest) }
    if brightest >= @saturation { @saturated += count_from(block, @saturation) }
  }
}

// If this changes the saturation level, the new one is above all of the earlier pixels.
fn Survey.raise_brightest(edit self, brightest: Level) {
  @brightest = brightest
  if @is_saturation_given { return }

  is_ceiling = unscaled_ceilings.has(Int(brightest) - Int(@zero))
  saturation = if is_ceiling { brightest } else { usual_saturation }
  if saturation != @saturation { (@saturation, @saturated) = (saturation, 0) }
}

// The sums stay in 16 bits, so that no lane has to be widened. One wraps, and the other adds just
// the high bytes. What those leave of the wrapped sum is the sum of the low bytes. The lanes hold
// the file's signed numbers, which are 32,768 less than the levels.
inline fn sum_and_brightest(block: [u8]) -> (Int, Level) {
  require block.size <= 2 * lanes * max_steps

  steps = block.size / (2 * lanes)
  var wrapped = [i16(0); lanes], high = [i16(0); lanes], tops = [i16.min_value(); lanes]
  for step in 0..steps {
    for k in 0..lanes {
      number = i16.wrap(block.load_be16(2 * (step * lanes + k)))
      wrapped[k] = wrapped[k] +% number
      high[k] = high[k] +% (number >> 8)
      tops[k] = max(tops[k], number)
    }
  }

  var signed_sum: i32 = 0, top = i16.min_value()
  for k in 0..lanes {
    low = u16.wrap(wrapped[k] -% (high[k] <<% 8))
    signed_sum = signed_sum +% 256 * i32(high[k]) +% i32(low)
    top = max(top, tops[k])
  }

  var sum = Int(signed_sum) + 32_768 * steps * lanes, brightest = u16(Int(top) + 32_768)
  for i in steps * lanes..block.size / 2 {
    level = level_at(block, 2 * i)
    sum += level
    brightest = max(brightest, level)
  }

  (sum, brightest)
}

inline fn count_from(block: [u8], lowest: Level) -> u16 {
  require block.size <= 2 * lanes * max_steps

  var count: u16 = 0
  for i in 0..block.size / 2 { count += u16(level_at(block, 2 * i) >= lowest) }
  count
}
