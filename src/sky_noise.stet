// Measures a frame's background noise.
//
// The noise comes from the gaps between pixels two rows apart. Those have the same color on a color
// sensor, and nearly the same sky under any gradient.
import masks
import math { pi }
import ./rows { Rows, level_at }

// One row of gaps in this many is plenty: 800,000 of them in a 26-megapixel frame.
pub const row_spacing = 32

// Only wide gaps are ever left out of the mean, so those up to `cutoff` are just added up, and
// only the others are listed. The first stretch of sky is listed whole, and sets the cutoff.
pub type Gaps {
  cutoff: u16? = none,
  narrow: Tally = Tally {},
  listed: List<u16> = [],
  // The smallest gap above 0. It's 16 for a 12-bit camera that's scaled to 16 bits.
  step: u16? = none,
}

data Tally { sum: Int = 0, count: Int = 0 }

pub fn Gaps.new() -> Gaps { Gaps {} }

// Adds the rows of gaps that end in the newest band.
pub fn Gaps.add(edit self, rows: Rows) {
  for y in max(rows.top - 2, 0).round_up(row_spacing)..rows.bottom - 2 by row_spacing {
    @find_step(rows.row(y), rows.row(y + 2))
    each_sky_stretch(rows.row(y), rows.row(y + 2), (upper, lower) => @add_stretch(upper, lower))
  }
}

// A run of this many equal pixels is a border, or is lost or clipped, and shows no noise.
pub const run_pixels = 16

// Passes on the stretches of two rows where neither is blank. Pixels past the last whole run go
// with that run.
fn each_sky_stretch(upper: [u8], lower: [u8], visit: fn([u8], [u8])) {
  size = 2 * run_pixels
  var start = 0
  for run in 0..upper.size / size {
    if not (is_blank(upper.chunk(run, size)) or is_blank(lower.chunk(run, size))) { continue }
    if start < run * size { visit(upper[start..run * size], lower[start..run * size]) }
    start = if run + 1 == upper.size / size { upper.size } else { (run + 1) * size }
  }

  if start < upper.size { visit(upper[start..], lower[start..]) }
}

pub inline fn is_blank(pixels: [u8]) -> Bool {
  // The first test settles nearly every run of sky, in one step.
  pixels.load_le64(0) == pixels.load_le64(2) and pixels[2..] == pixels[..pixels.size - 2]
}

// The rest of the frame may be this much quieter than its first row.
const cutoff_share = 0.8

fn Gaps.add_stretch(edit self, upper: [u8], lower: [u8]) {
  if @cutoff is some(cutoff) { return @add_wide(upper, lower, cutoff) }

  list_gaps(edit @listed, upper, lower)
  mean = @clipped_mean() else panic("every gap is listed")
  @cutoff = u16(min(@limit_for(cutoff_share * mean), 65_535))
}

// This takes whole rows, since a sky that's much quieter than a step may all look blank.
simd fn Gaps.find_step(edit self, upper: [u8], lower: [u8]) {
  require upper.size == lower.size

  if @step == 1 { return }

  // Each gap is taken less 1, so that 0 wraps around and ranks last.
  var least = (@step else 0) -% 1
  for i in 0..upper.size / 2 { least = min(least, gap_at(upper, lower, i) -% 1) }
  if least < u16.max_value() { @step = least + 1 }
}

simd fn list_gaps(edit gaps: List<u16>, upper: [u8], lower: [u8]) {
  require upper.size == lower.size

  for i in 0..upper.size / 2 { gaps.push(gap_at(upper, lower, i)) }
}

// This many steps of 64 gaps are too few for a lane's sum to wrap.
const batch = 16

simd fn Gaps.add_wide(edit self, upper: [u8], lower: [u8], cutoff: u16) {
  require upper.size == lower.size

  // Each batch gathers its wide gaps here. `gaps` ends in a spare, for an empty mask to pick.
  var gathered = [u16(0); 64 * batch + 1], gaps = [u16(0); 65]
  steps = upper.size / 128
  for first in 0..steps by batch {
    var sums = [u32(0); 32], found: Size = 0
    last = min(first + batch, steps)
    for step in first..last {
      (above, below) = (upper[128 * step..][..128], lower[128 * step..][..128])
      var row = [u16(0); 64]
      for k in 0..64 { row[k] = gap_at(above, below, k) }
      gaps[..64].copy_from(row)
      var wide = masks.bitmask_x64(k => row[k] > cutoff)
      for k in 0..64 {
        row[k] = if row[k] > cutoff { 0 } else { row[k] }
      }

      for k in 0..32 { sums[k] = sums[k] +% u32(row[k]) +% u32(row[k + 32]) }

      // A step seldom has over four, and taking four whether they're there or not needs no branch.
      loop {
        for _ in 0..4 {
          gathered[found] = gaps[wide.trailing_zeros()]
          found += Int(wide != 0)
          wide &= wide -% 1
        }

        if wide == 0 { break }
      }
    }

    @listed.extend(gathered[..found])
    @narrow.sum += sums.sum(sum => Int(sum))
    @narrow.count += 64 * (last - first) - found
  }

  for i in 64 * steps..upper.size / 2 { @listed.push(gap_at(upper, lower, i)) }
}

inline fn gap_at(upper: [u8], lower: [u8], i: Int) -> u16 {
  require 0 <= i, 2 * i + 2 <= upper.size, upper.size == lower.size

  (a, b) = (level_at(upper, 2 * i), level_at(lower, 2 * i))
  max(a, b) - min(a, b)
}

// Under Gaussian noise, a gap of this many times the mean is three standard deviations. Leaving out
// wider ones lowers the mean to `clipped_share` of what it was.
const clip_ratio = 3.76
const clipped_share = 0.9916

// Even a noiseless signal has this much noise, once it's rounded to steps of 1 ADU.
const rounding_noise = (1.0 / 12.0).sqrt()

fn Gaps.least_noise(self) -> F64 { rounding_noise * F64(@step else 1) }

// Returns the standard deviation of a pixel of sky. It's none if there are no gaps yet, or if the
// cutoff turned out too high, and then `from_all_gaps` has the answer.
pub fn Gaps.noise(self) -> F64? {
  // Two samples of Gaussian noise differ by 2 / sqrt(pi) standard deviations on average.
  deviation = (try @clipped_mean()) / clipped_share * pi.sqrt() / 2.0
  max(deviation, @least_noise())
}

// The same for gaps that have been picked out. It's none if there are none.
pub fn of_gaps(take listed: List<u16>) -> F64? {
  Gaps { step: listed.filter(gap => gap > 0).min(), listed }.noise()
}

// Lists every gap of a frame, whose rows `read_row` returns. It's none if there are under three.
pub fn from_all_gaps<E>(height: Int, read_row: fn(Int) -> List<u8> fails E) -> F64? {
  if height < 3 { return none }

  var gaps = Gaps()
  for y in 0..height - 2 by row_spacing {
    (first, second) = (read_row(y), read_row(y + 2))
    gaps.find_step(first, second)
    each_sky_stretch(first, second, (upper, lower) => list_gaps(edit gaps.listed, upper, lower))
  }

  // No gap is listed if the whole frame is blank.
  gaps.noise() else gaps.least_noise()
}

// Stars and hot pixels make wide gaps, so those are left out until the mean stops falling.
fn Gaps.clipped_mean(self) -> F64? {
  if @listed.is_empty() { return none }

  var limit = u16.max_value()
  loop {
    if @cutoff is some(cutoff) and limit < cutoff { return none }
    kept = tally_up_to(@listed, limit)
    mean = F64(@narrow.sum + kept.sum) / F64(@narrow.count + kept.count)
    next = @limit_for(mean)
    if next >= limit { return mean }
    limit = u16(next)
  }
}

// It's a whole number of steps, or a sky that's quieter than a step would be left with only 0s.
fn Gaps.limit_for(self, mean: F64) -> Int {
  limit = (clip_ratio * mean).ceil().to_int() else panic("the smallest gap is never left out")
  limit.round_up(@step else 1)
}

simd fn tally_up_to(gaps: [u16], limit: u16) -> Tally {
  var tally = Tally {}
  for block in gaps.chunks(1 << 16) {
    // A block is too short for either of these to wrap.
    var sum: u32 = 0, count: u32 = 0
    for gap in block {
      sum = sum +% if gap <= limit { u32(gap) } else { 0 }
      count = count +% u32(gap <= limit)
    }

    tally.sum += sum
    tally.count += count
  }

  tally
}
