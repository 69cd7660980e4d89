// How much of a frame is at either end of the camera's range, and when that's too much.

// Of this many `pixels`, some are saturated, and some are black, which is 0 ADU.
pub data Clipping { pixels: Int, saturated: Int, black: Int }

// A clipped frame is never kept and never gives the stars, and its noise is compared with nothing.
pub fn Clipping.is_clipped(self, max_black: F64) -> Bool {
  @is_overexposed() or @is_too_black(max_black)
}

pub fn Clipping.is_overexposed(self) -> Bool { 10 * @saturated > @pixels }

// `max_black` is the user's --max-black.
pub fn Clipping.is_too_black(self, max_black: F64) -> Bool { not (@black_share() <= max_black) }

pub fn Clipping.black_share(self) -> F64 { F64(@black) / F64(@pixels) }

// Claims use these two, so that a slip in the code above can't change what they say.

pub spec fn is_over_a_tenth_saturated(counts: Clipping) -> Bool {
  10 * counts.saturated > counts.pixels
}

pub spec fn share_at_zero(counts: Clipping) -> F64 { F64(counts.black) / F64(counts.pixels) }

test "a frame is clipped if it's past either limit, and not if it's just at both" {
  at_limits = Clipping { pixels: 100, saturated: 10, black: 25 }
  expect not at_limits.is_clipped(0.25)
  expect at_limits.is_clipped(0.24)
  expect Clipping { ..at_limits, saturated: 11 }.is_clipped(1.0)
}
