// What a frame's bytes mean, in the plainest terms. Only claims use this, and the code that they
// judge mustn't share any of it.

// A pixel is a big-endian signed number, and its level is 32,768 more.
pub spec fn level(bytes: [u8], pixel: Int) -> Int {
  claim 0 <= result <= 65_535

  (high, low) = (bytes.get(2 * pixel) else 0, bytes.get(2 * pixel + 1) else 0)
  256 * (if high < 128 { Int(high) } else { Int(high) - 256 }) + low + 32_768
}

pub spec fn levels(bytes: [u8]) -> [Int] {
  claim result.size == bytes.size / 2
  claim every i in 0..result.size { result[i] == level(bytes, i) }

  range_list(0, bytes.size / 2).map(pixel => level(bytes, pixel))
}

pub spec fn brightest(levels: [Int]) -> Int {
  claim result >= 0, every one in levels { one <= result }
  claim result == 0 or any one in levels { one == result }

  last = levels.last() else return 0
  max(brightest(levels[..levels.size - 1]), last)
}

// The level at which a frame's pixels are saturated. `zero` is the level of 0 ADU, and `given` is
// the saturation that the user or the header gave, in ADU.
pub spec fn saturation(levels: [Int], zero: Int, given: u16?) -> Int {
  if given is some(adu) { return min(adu + zero, 65_535) }
  top = brightest(levels) - zero
  if top == 255 or top == 1023 or top == 4095 or top == 16_383 { top + zero } else { 65_000 }
}

// The `size` bytes from `at` on, or as many of them as there are.
pub spec fn run(bytes: [u8], at: Int, size: Int) -> [u8] {
  start = max(min(at, bytes.size), 0)
  bytes[start..max(min(at + size, bytes.size), start)]
}

pub proof fn levels_join(a: [u8], b: [u8]) {
  require a.size % 2 == 0
  claim levels(a + b) == levels(a) + levels(b)
}

pub proof fn brightest_join(a: [Int], b: [Int]) {
  claim brightest(a + b) == max(brightest(a), brightest(b))
}
