// Why the 16-bit lanes of `sum_and_extremes` give a plain loop's answers.
part of survey

// The sum of the signed numbers that lane `k` has had after this many steps.
spec fn lane_sum(levels: [Int], k: Int, steps: Int) -> Int {
  if steps <= 0 { return 0 }
  lane_sum(levels, k, steps - 1) + (levels.get((steps - 1) * lanes + k) else 0) - 32_768
}

// And the highest level that it has had.
spec fn lane_top(levels: [Int], k: Int, steps: Int) -> Int {
  if steps <= 0 { return 0 }
  max(lane_top(levels, k, steps - 1), levels.get((steps - 1) * lanes + k) else 0)
}

// And the lowest.
spec fn lane_bottom(levels: [Int], k: Int, steps: Int) -> Int {
  if steps <= 0 { return 65_535 }
  min(lane_bottom(levels, k, steps - 1), levels.get((steps - 1) * lanes + k) else 0)
}

// The same for the first `count` lanes together.
spec fn lanes_sum(levels: [Int], count: Int, steps: Int) -> Int {
  if count <= 0 { return 0 }
  lanes_sum(levels, count - 1, steps) + lane_sum(levels, count - 1, steps)
}

spec fn lanes_top(levels: [Int], count: Int, steps: Int) -> Int {
  claim result >= 0

  if count <= 0 { return 0 }
  max(lanes_top(levels, count - 1, steps), lane_top(levels, count - 1, steps))
}

spec fn lanes_bottom(levels: [Int], count: Int, steps: Int) -> Int {
  claim result <= 65_535

  if count <= 0 { return 65_535 }
  min(lanes_bottom(levels, count - 1, steps), lane_bottom(levels, count - 1, steps))
}

// What a lane holds. The sum of its low bytes is under 2^16, so the wrapped sum decides it.
spec fn is_lane(levels: [Int], k: Int, steps: Int, wrapped: i16, high: i16, top: i16) -> Bool {
  opaque

  sum = lane_sum(levels, k, steps)
  (sum - wrapped) % 65_536 == 0
    and -128 * steps <= high <= 127 * steps
    and 0 <= sum - 256 * high <= 255 * steps
    and top + 32_768 == lane_top(levels, k, steps)
}

// The prover can do without the next two, but they show why: a step keeps what a lane holds, and
// its true sum can be had from that.
proof fn lane_grows(
  levels: [Int],
  k: Int,
  step: Int,
  wrapped: i16,
  high: i16,
  top: i16,
  next: i16,
) {
  require 0 <= step < max_steps, levels.get(step * lanes + k) == next + 32_768
  require is_lane(levels, k, step, wrapped, high, top)
  claim is_lane(levels, k, step + 1, wrapped +% next, high +% (next >> 8), max(top, next))
}

proof fn lane_unwraps(levels: [Int], k: Int, steps: Int, wrapped: i16, high: i16, top: i16) {
  require 0 <= steps <= max_steps, is_lane(levels, k, steps, wrapped, high, top)
  claim 256 * high + u16.wrap(wrapped -% (high <<% 8)) == lane_sum(levels, k, steps)
  claim -(1 << 23) <= lane_sum(levels, k, steps) <= 1 << 23
  claim top + 32_768 == lane_top(levels, k, steps)
}

// One more step adds a run of pixels to the first `count` lanes.
proof fn lanes_step(levels: [Int], count: Int, step: Int) {
  require 0 <= count <= lanes, 0 <= step, (step + 1) * lanes <= levels.size
  claim lanes_sum(levels, count, step + 1) + 32_768 * count
    == lanes_sum(levels, count, step) + levels[step * lanes..step * lanes + count].sum()
  claim lanes_top(levels, count, step + 1) == max(
    lanes_top(levels, count, step),
    image.brightest(levels[step * lanes..step * lanes + count]),
  )

  claim lanes_bottom(levels, count, step + 1) == min(
    lanes_bottom(levels, count, step),
    image.darkest(levels[step * lanes..step * lanes + count]),
  )

  if count > 0 { lanes_step(levels, count - 1, step) }
}

// Each pixel is in just one lane.
proof fn lanes_cover(levels: [Int], steps: Int) {
  require 0 <= steps, steps * lanes <= levels.size
  claim lanes_sum(levels, lanes, steps) + 32_768 * steps * lanes == levels[..steps * lanes].sum()
  claim lanes_top(levels, lanes, steps) == image.brightest(levels[..steps * lanes])
  claim lanes_bottom(levels, lanes, steps) == image.darkest(levels[..steps * lanes])

  if steps > 0 {
    lanes_cover(levels, steps - 1)
    lanes_step(levels, lanes, steps - 1)
  }
}
