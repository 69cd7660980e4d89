// What a frame's bytes mean, in the plainest terms. Only claims use this, and the code that they
// judge mustn't share any of it.
import ./rect { Rect }

// A pixel is a big-endian signed number, and its level is 32,768 more.
pub spec fn level(bytes: [u8], pixel: Int) -> Int {
  claim 0 <= result <= 65_535

  (high, low) = (bytes.get(2 * pixel) else 0, bytes.get(2 * pixel + 1) else 0)
  256 * (if high < 128 { Int(high) } else { Int(high) - 256 }) + low + 32_768
}

pub spec fn levels(bytes: [u8]) -> [Int] {
  claim result.size == bytes.size / 2
  claim every i in 0..result.size { result[i] == level(bytes, i) }

  range_list(0, bytes.size / 2).map(pixel => level(bytes, pixel))
}

pub spec fn brightest(levels: [Int]) -> Int {
  claim result >= 0, every one in levels { one <= result }
  claim result == 0 or any one in levels { one == result }

  last = levels.last() else return 0
  max(brightest(levels[..levels.size - 1]), last)
}

pub spec fn darkest(levels: [Int]) -> Int {
  claim result <= 65_535, every one in levels { result <= one }
  claim result == 65_535 or any one in levels { one == result }

  last = levels.last() else return 65_535
  min(darkest(levels[..levels.size - 1]), last)
}

// How many pixels are at 0 ADU, whose level is `zero`, if none is lower.
pub spec fn black_pixels(levels: [Int], zero: Int) -> Int {
  if levels.any(one => one < zero) { 0 } else { levels.count(one => one == zero) }
}

// The level at which a frame's pixels are saturated. `zero` is the level of 0 ADU, and `given` and
// `stated` are the saturations that the user and the header gave, in ADU.
pub spec fn saturation(levels: [Int], zero: Int, given: u16?, stated: u16?) -> Int {
  (top, most) = (brightest(levels), limit(zero, given, stated))
  if given is not none or top >= most { return most }
  adu = top - zero
  is_ceiling = adu == 255 or adu == 1023 or adu == 4095 or adu == 16_383
  if is_ceiling or (adu > 255 and levels.count(one => one >= top) >= 5) { top } else { most }
}

// The level at which they're saturated if they show no lower one.
pub spec fn limit(zero: Int, given: u16?, stated: u16?) -> Int {
  if (given else stated) is some(adu) { min(adu + zero, 65_535) } else { 65_000 }
}

// The `size` bytes from `at` on, or as many of them as there are.
pub spec fn run(bytes: [u8], at: Int, size: Int) -> [u8] {
  start = max(min(at, bytes.size), 0)
  bytes[start..max(min(at + size, bytes.size), start)]
}

// The bytes of the first `rows` rows of `area`, in a frame that's `width` pixels wide.
pub spec fn crop(bytes: [u8], width: Int, area: Rect, rows: Int) -> [u8] {
  if rows <= 0 { return [] }
  y = area.top + rows - 1
  crop(bytes, width, area, rows - 1) + run(bytes, 2 * (y * width + area.left), 2 * area.width)
}

// Whether `bytes` has all of the first `rows` rows of `area`.
pub spec fn has_rows(bytes: [u8], width: Int, area: Rect, rows: Int) -> Bool {
  area.top >= 0
    and rows >= 0
    and 0 <= area.left < area.left + area.width <= width
    and 2 * width * (area.top + rows) <= bytes.size
}

pub proof fn row_of_crop(bytes: [u8], width: Int, area: Rect, rows: Int, row: Int) {
  require has_rows(bytes, width, area, rows)
  decreases rows
  claim crop(bytes, width, area, rows).size == 2 * area.width * rows
  claim if 0 <= row < rows {
    run(crop(bytes, width, area, rows), 2 * area.width * row, 2 * area.width)
      == run(bytes, 2 * ((area.top + row) * width + area.left), 2 * area.width)
  }

  if rows > 0 { row_of_crop(bytes, width, area, rows - 1, row) }
}

pub proof fn levels_join(a: [u8], b: [u8]) {
  require a.size % 2 == 0
  claim levels(a + b) == levels(a) + levels(b)
}
