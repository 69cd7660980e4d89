// Finds a number by its rank, without sorting.

// Returns what would be at position `n` if `values` were sorted. It halves the range that this can
// be in by counting, which takes whole vectors at a time and has no branch to mispredict.
pub simd fn nth_smallest(values: [u32], n: Int) -> u32 {
  require 0 <= n < values.size < 1 << 32

  var low = values[0], high = values[0]
  for value in values { (low, high) = (min(low, value), max(high, value)) }
  while low < high {
    middle = low + (high - low) / 2
    var count: u32 = 0
    for value in values { count += u32(value <= middle) }
    (low, high) = if count > n { (low, middle) } else { (middle + 1, high) }
  }

  low
}

test "matches a sort" (first: u32, others: List<u32>, pick: u16) {
  values = others + [first]
  expect nth_smallest(values, pick % values.size) == values.sorted()[pick % values.size]
}
