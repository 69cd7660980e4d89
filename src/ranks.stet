// Finds numbers by their rank, without sorting.
import masks

// Of two middle values, this returns the higher.
pub fn median(take values: List<u32>) -> u32 {
  half = values.size / 2
  nth(values, half)
}

// Returns the value that a sort would put at `rank`. It's found a bit at a time, by counting the
// values that are under it, which takes whole vectors and has no branch to mispredict.
pub simd fn nth(take values: List<u32>, rank: Int) -> u32 {
  require 0 <= rank < values.size < 1 << 31

  size = values.size
  var least = values[0], most = values[0]
  for value in values { (least, most) = (min(least, value), max(most, value)) }

  // Padding ranks last, so it doesn't move the answer.
  values.grow_to(size.round_up(lanes), most)

  // A few values are often far above the rest, so the range is first cut down in large steps.
  var bits = (most - least).bit_width()
  while bits > 4 and count_under(values, least + (1 << (bits - 4))) > rank { bits -= 4 }

  var found = least
  for bit in reverse 0..bits {
    next = found.saturating_add(1 << bit)
    found = if count_under(values, next) <= rank { next } else { found }
  }

  found
}

inline fn count_under(values: [u32], limit: u32) -> Int {
  var count = 0
  for step in 0..values.size / lanes {
    // With a local array this wide, the caller gets a version for AVX-512.
    var row = [u32(0); lanes]
    row.copy_from(values.chunk(step, lanes))
    count += masks.bitmask_x32(k => row[k] < limit).count_ones()
  }

  count
}

const lanes = 32

// The median of a handful is found by counting the values that are under each one.
pub inline fn median_of_few<n>(values: [i32; n]) -> i32 {
  var under = [i32(0); n], middle = i32.min_value()
  for value in values {
    for k in 0..n { under[k] = under[k] +% i32(value < values[k]) }
  }

  for k in 0..n {
    middle = max(middle, if under[k] <= n / 2 { values[k] } else { i32.min_value() })
  }

  middle
}

// Returns a list for `mean_of_middle_half`, with room for its padding.
pub inline fn zeros(size: Int) -> List<u16> {
  var values = List.filled(size.round_up(lanes), u16(0))
  values.truncate(size)
  values
}

// Leaves out the lowest and the highest quarter, and rounds to the nearest whole number. It finds
// the two ends of what's left side by side, a bit at a time, also by counting.
pub simd fn mean_of_middle_half(take values: List<u16>) -> u16 {
  require 0 < values.size < 1 << 16

  (size, quarter) = (values.size, values.size / 4)
  var least = values[0], most = values[0]
  for value in values { (least, most) = (min(least, value), max(most, value)) }

  // Padding ranks last, so it moves neither end.
  values.grow_to(size.round_up(lanes), most)
  var first = least, last = least
  for bit in reverse 0..(most - least).bit_width() {
    (next_first, next_last) = (first.saturating_add(1 << bit), last.saturating_add(1 << bit))
    var under_first = 0, under_last = 0
    for step in 0..values.size / lanes {
      row = values.chunk(step, lanes)
      under_first += masks.bitmask_x32(k => row[k] < next_first).count_ones()
      under_last += masks.bitmask_x32(k => row[k] < next_last).count_ones()
    }

    first = if under_first <= quarter { next_first } else { first }
    last = if under_last < size - quarter { next_last } else { last }
  }

  // Each value that's left out adds one of the ends here.
  var sum: u32 = 0
  for value in values { sum += min(max(value, first), last) }
  kept = Int(sum) - quarter * first - (quarter + values.size - size) * last
  count = size - 2 * quarter
  u16((kept + count / 2) / count)
}

test "a mean matches a sort's" (first: u16, others: List<u16>) {
  values = (others + [first]).sorted()
  middle = values[values.size / 4..values.size - values.size / 4]
  expect mean_of_middle_half(others + [first])
    == (middle.sum(v => Int(v)) + middle.size / 2) / middle.size
}

test "a median matches a sort's" (first: u32, others: List<u32>) {
  values = others + [first]
  expect median(values) == values.sorted()[values.size / 2]
  expect nth(values, first % values.size) == values.sorted()[first % values.size]
}

test "the median of a few matches a sort's" (values: [i32; 8]) {
  expect median_of_few(values) == values.sorted()[4]
}
