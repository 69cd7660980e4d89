// The sky under a rectangle of pixels, as its border shows it. A nebula tilts it, and the four
// pixels of a color sensor's 2 by 2 cell each see a different one, so each color has a plane.
//
// Each figure is the mean of a middle half, which ignores a star in the border.
import cpu/simd512
import ./fits { Level }
import ./ranks

// Slopes are in 4,096ths of a level for each pixel.
const slope_bits = 12

// `level` is the sky at the rectangle's center, and places are counted from there.
data Plane { level: Level = 0, across: i32 = 0, down: i32 = 0 }

// How much higher a place is than the center, in 4,096ths, and with a half added for rounding.
inline fn Plane.rise(self, x: Int, y: Int) -> Int {
  Int(@across) * x + Int(@down) * y + (1 << (slope_bits - 1))
}

// Places are counted from the rectangle's corner.
pub type LocalSky { center_x: Int, center_y: Int, planes: [Plane; 4] }

// Noise alone passes this in one border of a thousand.
const max_chance_tilt = 32.0

// `levels` is a rectangle that's `side` wide, and at least as large as a patch. `noise` is the
// standard deviation of a pixel of sky.
pub fn LocalSky.new(levels: [Level], side: Int, noise: F64) -> LocalSky {
  borders = borders_of(levels, side)
  var planes = [Plane {}; 4]
  for color, border in borders {
    planes[color].across = slope(border.rows, border.columns, noise)
    planes[color].down = slope(border.columns, border.rows, noise)
  }

  // Slopes that are fitted to a level sky would only add their noise to the star.
  significance = [0, 1, 2, 3].sum(color => borders[color].significance(planes[color]))
  if significance <= max_chance_tilt * noise * noise { planes.fill(Plane {}) }

  for color, edit plane in planes { plane.level = borders[color].level_under(plane) }
  LocalSky { center_x: side / 2, center_y: levels.size / side / 2, planes }
}

// This takes a third of the time. Its slopes are good enough to find a star, but not to measure it.
pub fn LocalSky.rough(levels: [Level], side: Int) -> LocalSky {
  var planes = [Plane {}; 4]
  for color, border in borders_of(levels, side) {
    slopes = Plane { across: rough_slope(border.rows), down: rough_slope(border.columns) }
    planes[color] = Plane { ..slopes, level: border.level_under(slopes) }
  }

  LocalSky { center_x: side / 2, center_y: levels.size / side / 2, planes }
}

// The place may be beyond the rectangle. Like a pixel, the sky can't leave the range of levels.
pub inline fn LocalSky.at(self, x: Int, y: Int) -> Level {
  plane = @planes[2 * (y & 1) + (x & 1)]
  u16((plane.level + (plane.rise(x - @center_x, y - @center_y) >> slope_bits)).clamp(0, 65_535))
}

// Smoothing gives each color a weight of 4, and leaves a plane as it was.
pub inline fn LocalSky.smoothed(self, x: Int, y: Int) -> Int {
  level = @planes.sum(plane => Int(plane.level))
  (across, down) = (@planes.sum(plane => Int(plane.across)), @planes.sum(plane => Int(plane.down)))
  4 * level + ((across * (x - @center_x) + down * (y - @center_y)) >> (slope_bits - 2))
}

// A pixel's level less the sky's.
pub type Excess = i32 where -65_535 <= it <= 65_535

// Takes `at` from each pixel of the rectangle.
pub simd fn LocalSky.taken_from(self, levels: [Level], side: Int) -> List<Excess> {
  simd512.enable()

  // These have the sky under two rows, in 4,096ths, and its step to the next two. A slope is under
  // 2^17 levels in half of its axis, so they never wrap.
  var skies = List.filled(2 * side, i32(0)), steps = copy skies
  for color, plane in @planes {
    (first_x, y) = (color % 2, color / 2)
    var sky = i32((Int(plane.level) << slope_bits) + plane.rise(first_x - @center_x, y - @center_y))
    for at in y * side + first_x..(y + 1) * side by 2 {
      (skies[at], steps[at]) = (sky, 2 *% plane.down)
      sky = sky +% 2 *% plane.across
    }
  }

  var light = List<Excess>.filled(levels.size, 0)
  for start in 0..light.size by skies.size {
    size = min(skies.size, light.size - start)
    (pixels, step) = (levels[start..][..size], steps[..size])
    edit under = skies[..size]
    edit out = light[start..][..size]
    for i in 0..size {
      out[i] = i32(pixels[i]) - (under[i] >> slope_bits).clamp(0, 65_535)
      under[i] = under[i] +% step[i]
    }
  }

  light
}

// One color's grid is `across` by `down`, and has four whole rows and four whole columns in the
// border. `left` and `top` are the place of its first pixel.
data Border { left: Int, top: Int, across: Int, down: Int, rows: List<Level>, columns: List<Level> }

fn borders_of(levels: [Level], side: Int) -> List<Border> {
  List.filled_by(4, color => Border(levels, side, color % 2, color / 2))
}

simd fn Border.new(levels: [Level], side: Int, first_x: Int, first_y: Int) -> Border {
  height = levels.size / side
  (across, down) = ((side + 1 - first_x) / 2, (height + 1 - first_y) / 2)
  var rows = List.filled(4 * across, u16(0)), columns = List.filled(4 * down, u16(0))
  for i, y in outer(down) {
    pixels = levels[(first_y + 2 * y) * side + first_x..][..2 * across - 1]
    edit row = rows.chunk(i, across)
    for x in 0..across { row[x] = pixels[2 * x] }
  }

  for y in 0..down {
    pixels = levels[(first_y + 2 * y) * side + first_x..][..2 * across - 1]
    for i, x in outer(across) { columns[i * down + y] = pixels[2 * x] }
  }

  Border { left: first_x - side / 2, top: first_y - height / 2, across, down, rows, columns }
}

inline fn outer(count: Int) -> [Int; 4] { [0, 1, count - 2, count - 1] }

// How many pixels there are from one side of the border to the other.
fn span_of(count: Int) -> Int { 2 * (count - 2) }

// On a level sky, each slope adds about the square of the noise to this.
fn Border.significance(self, plane: Plane) -> F64 {
  (across, down) = (F64(plane.across * span_of(@across)), F64(plane.down * span_of(@down)))
  (across * across * F64(@down) + down * down * F64(@across)) / F64(1 << (2 * slope_bits))
}

simd fn Border.level_under(self, plane: Plane) -> Level {
  var samples = ranks.zeros(4 * (@across + @down - 4))
  for i in 0..4 {
    first = plane.rise(@left, @top + 2 * outer(@down)[i])
    level_line(@rows.chunk(i, @across), first, 2 * plane.across, edit samples.chunk(i, @across))

    // The rows have the corners.
    level_line(
      @columns.chunk(i, @down)[2..@down - 2],
      plane.rise(@left + 2 * outer(@across)[i], @top + 4),
      2 * plane.down,
      edit samples[4 * @across..].chunk(i, @down - 4),
    )
  }

  ranks.mean_of_middle_half(samples)
}

// Takes out a rise that's `first` at the line's first pixel, and `step` more at each of the others.
inline fn level_line(pixels: [Level], first: Int, step: i32, edit out: [u16]) {
  require out.size == pixels.size

  start = i32(first)
  for i in 0..pixels.size {
    out[i] = less(pixels[i], (start +% step *% i32.wrap(i)) >> slope_bits)
  }
}

inline fn less(pixel: Level, amount: i32) -> u16 { u16((i32(pixel) -% amount).clamp(0, 65_535)) }

// `sides` has two lines along each side of an axis, and `ends` has two across each end of it. The
// ends give its slope best, but light may cover one of them. So it has to lie between the sides'
// own slopes, give or take noise and rounding.
fn slope(sides: [Level], ends: [Level], noise: F64) -> i32 {
  length = sides.size / 4
  (apart, span) = (length / 4, span_of(length))
  error = 4.0 * noise / F64(length).sqrt() / F64(span) + 0.5 / F64(2 * apart)
  slack = (error * F64(1 << slope_bits)).to_int() else panic("16-bit pixels have finite noise")
  best = mean_rise(ends, ends.size, ends.size / 2).floor_div(span)
  first = mean_rise(sides[..2 * length], length, apart).floor_div(2 * apart)
  if (best - first).abs() <= slack { return i32(best) }

  second = mean_rise(sides[2 * length..], length, apart).floor_div(2 * apart)
  i32(best.clamp(min(first, second) - slack, max(first, second) + slack))
}

// The median slope of four pairs of pixels along each side.
simd fn rough_slope(sides: [Level]) -> i32 {
  length = sides.size / 4
  apart = length / 4
  var rises = [i32(0); 8]
  for k in 0..8 {
    at = k / 4 * 3 * length + k % 4 * (length - 1 - apart) / 3
    rises[k] = i32(sides[at + apart]) - i32(sides[at])
  }

  // Nothing steeper is an even slope.
  ranks.median_of_few(rises).clamp(-bias, bias) * (1 << slope_bits) / i32(2 * apart)
}

// A mean is taken of unsigned numbers. No even slope rises this much in a quarter of its length.
const bias = 1 << 15

// Returns how much higher a pixel is than the one that's `apart` before it, in 4,096ths. Both are
// in one line of this `length`.
simd fn mean_rise(pixels: [Level], length: Int, apart: Int) -> Int {
  (lines, pairs) = (pixels.size / length, length - apart)
  var rises = ranks.zeros(lines * pairs)
  for line in 0..lines {
    (near, far) = (pixels[line * length..][..pairs], pixels[line * length + apart..][..pairs])
    for i, edit rise in rises.chunk(line, pairs) { rise = less(far[i], i32(near[i]) - bias) }
  }

  (Int(ranks.mean_of_middle_half(rises)) - bias) * (1 << slope_bits)
}
