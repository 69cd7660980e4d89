// Finds the sources of light in a frame, which are its stars and its galaxies.
//
// A source is a peak, with all that's joined to it above half of its height once the light is
// smoothed. None of that may outshine the peak, so a whole trail or a blurred ring is one source.
import masks
import math { pi }
import ./canvas { Canvas }
import ./fits { Level }
import ./local_sky { LocalSky }
import ./moments { Moments }
import ./patch { Radius }
import ./point { Point }
import ./rect { Rect }
import ./star

// `at` is its brightest pixel, which has this `level` and this `sky` under it. `width` is the FWHM
// along its short axis, once it's smoothed.
pub data Source { at: Point, level: Level, sky: Level, width: F64 }

pub fn Source.height(self) -> Int { Int(@level) - Int(@sky) }

// Whatever runs farther than this from its peak, as a satellite's trail does, isn't a source.
fn max_length(radius: Radius) -> Int { max(60, 3 * radius) }

// A pixel is told from a hot one by those this near, so a peak can't be nearer to the edge.
const margin = 2

// How far from a peak its pixels are needed.
pub fn reach(radius: Radius) -> Int { max_length(radius) + margin + 1 }

// It looks for sources that peak in `part` of a frame, at least `least` above the sky.
pub type Finder {
  part: Rect,
  radius: Radius,
  noise: F64,
  least: Int,
  // The first row that hasn't been scanned, and the peaks above it that wait for more rows.
  next_row: Int,
  waiting: Deque<Point> = Deque(),
  is_joined: List<Bool>,  // scratch space for one source
  // These are sorted by y, and then x.
  pub readonly found: List<Source> = [],
}

pub fn Finder.new(part: Rect, radius: Radius, noise: F64, least: Int) -> Finder {
  is_joined = List.filled((2 * reach(radius) + 1).pow(2), false)
  Finder { part, radius, noise, least, next_row: part.top, is_joined }
}

// The canvas has to hold all of the frame that's within reach of `part`.
pub fn find(pixels: Canvas, part: Rect, radius: Radius, noise: F64, least: Int) -> List<Source> {
  var finder = Finder(part, radius, noise, least)
  finder.advance(pixels, pixels.area.bottom())
  finder.found
}

// Goes as far as it can with the rows above `bottom`. The canvas has to hold those that are new,
// and twice the reach before them. A frame that's too small for a patch has no sources.
pub fn Finder.advance(edit self, pixels: Canvas, bottom: Int) {
  if min(pixels.area.width, pixels.area.height) < patch.side_for(@radius) { return }

  // A row is scanned as early as it can be, while it's still in the processor's cache.
  inner = @part.overlap(within_margin(pixels.area)) else return
  is_whole = bottom == pixels.area.bottom()
  rough = Rough { apart: (@radius + 2) / 2 * 2, least: @least * 3 / 4 }
  end = if is_whole {
    inner.bottom()
  } else {
    min(bottom - rough.apart - margin - 1, inner.bottom())
  }

  var columns = List<Int>()
  for y in max(@next_row, inner.top)..end {
    columns.clear()
    rough.scan(pixels, y, inner.left, inner.right(), edit columns)
    for x in columns {
      if rough.may_be_peak(pixels, Point { x, y }) { @waiting.push_back(Point { x, y }) }
    }

    @next_row = y + 1
  }

  while @waiting.first() is some(at) and (is_whole or at.y + reach(@radius) < bottom) {
    if @source_at(pixels, at) is some(source) { @found.push(source) }
    _ = @waiting.pop_front()
  }
}

fn within_margin(area: Rect) -> Rect {
  Rect {
    left: area.left + margin,
    top: area.top + margin,
    width: area.width - 2 * margin,
    height: area.height - 2 * margin,
  }
}

// Measuring the sky takes too long to do for every pixel. So at first it's taken to be the darkest
// of three pixels that are `apart` away, which have the same color, and `least` leaves some slack.
data Rough { apart: Int, least: Int }

// The rows above and below, or one of them twice at an edge.
inline fn Rough.rows_around(self, area: Rect, y: Int) -> (Int, Int) {
  (above, below) = (y - @apart, y + @apart)
  if above < area.top { return (below, below) }
  if below >= area.bottom() { (above, above) } else { (above, below) }
}

inline fn Rough.light(self, pixels: Canvas, x: Int, y: Int) -> Int {
  (above, below) = @rows_around(pixels.area, y)
  beside = if x + @apart < pixels.area.right() { x + @apart } else { x - @apart }
  sky = min(min(pixels.at(x, above), pixels.at(x, below)), pixels.at(beside, y))
  Int(pixels.at(x, y)) - Int(sky)
}

const lanes = 32

// Adds each column from `left` up to `right` where the row stands out. This sees every pixel.
simd fn Rough.scan(self, pixels: Canvas, y: Int, left: Int, right: Int, edit found: List<Int>) {
  least = u16.of(@least) else return
  (above, below) = @rows_around(pixels.area, y)
  size = max(min(right, pixels.area.right() - @apart) - left, 0) / lanes * lanes
  if size > 0 {
    (here, beside) = (pixels.run(left, y, size), pixels.run(left + @apart, y, size))
    (upper, lower) = (pixels.run(left, above, size), pixels.run(left, below, size))
    for step in 0..size / lanes {
      (own, a) = (here.chunk(step, lanes), beside.chunk(step, lanes))
      (b, c) = (upper.chunk(step, lanes), lower.chunk(step, lanes))
      var high = masks.bitmask_x32(k => own[k].saturating_sub(min(a[k], min(b[k], c[k]))) >= least)
      while high != 0 {
        found.push(left + step * lanes + high.trailing_zeros())
        high &= high - 1
      }
    }
  }

  for x in left + size..right {
    if @light(pixels, x, y) >= @least { found.push(x) }
  }
}

fn Rough.may_be_peak(self, pixels: Canvas, at: Point) -> Bool {
  inner = within_margin(pixels.area)
  for y in max(at.y - 1, inner.top)..min(at.y + 2, inner.bottom()) {
    for x in max(at.x - 1, inner.left)..min(at.x + 2, inner.right()) {
      if outshines(pixels, Point { x, y }, at, @least, (i, j) => @light(pixels, i, j)) {
        return false
      }
    }
  }

  not @is_only_uphill(pixels, at) and not is_hot(at, (x, y) => @light(pixels, x, y))
}

// On a slope, every pixel is above some other. But a star is above the mean of two opposite ones.
inline fn Rough.is_only_uphill(self, pixels: Canvas, at: Point) -> Bool {
  area = pixels.area
  room = min(
    min(at.x - area.left, area.right() - 1 - at.x),
    min(at.y - area.top, area.bottom() - 1 - at.y),
  )
  if room < @apart { return false }

  most = 2 * (Int(pixels.at(at.x, at.y)) - @least)
  [(@apart, 0), (0, @apart), (@apart, @apart), (@apart, -@apart)].all(((x, y)) => {
    Int(pixels.at(at.x - x, at.y - y)) + Int(pixels.at(at.x + x, at.y + y)) > most
  })
}

// Optics spread a star along both axes, where a hot pixel, a pair of them or a bad column is thin.
// Pixels two away count too, since under a narrow filter only one color may see a star.
inline fn is_hot(at: Point, light: fn(Int, Int) -> Int) -> Bool {
  is_spike(step => light(at.x + step, at.y)) or is_spike(step => light(at.x, at.y + step))
}

// A spike may stand on other light, such as a galaxy's, if it at least doubles that.
inline fn is_spike(light: fn(Int) -> Int) -> Bool {
  (own, b, c) = (light(0), light(-1), light(1))
  if 0 < 2 * own < 3 * max(b, c) { return false }  // This settles most of a star's pixels.

  (a, d) = (light(-2), light(2))
  (base, top) = (max(min(min(a, b), min(c, d)), 0), max(max(a, b), max(c, d)))
  own >= 2 * base and own - base >= patch.hot_ratio * (top - base)
}

// Of two equal pixels, the first is the peak. Neither a hot pixel nor another color's sky counts.
inline fn outshines(
  pixels: Canvas,
  other: Point,
  peak: Point,
  least: Int,
  light: fn(Int, Int) -> Int,
) -> Bool {
  (level, top) = (pixels.at(other.x, other.y), pixels.at(peak.x, peak.y))
  (level > top or (level == top and (other.y, other.x) < (peak.y, peak.x)))
    and light(other.x, other.y) >= least
    and not is_hot(other, light)
}

// The sky around a source, from a patch that has this corner.
data Skies { left: Int, top: Int, sky: LocalSky }

// Near an edge, the patch is moved in until it fits.
fn Skies.new(pixels: Canvas, at: Point, radius: Radius) -> Skies {
  (area, side) = (pixels.area, patch.side_for(radius))
  left = (at.x - side / 2).clamp(area.left, area.right() - side)
  top = (at.y - side / 2).clamp(area.top, area.bottom() - side)
  square = pixels.crop(Rect { left, top, width: side, height: side })
  Skies { left, top, sky: LocalSky.rough(square, side) }
}

inline fn Skies.at(self, x: Int, y: Int) -> Level { @sky.at(x - @left, y - @top) }

inline fn Skies.light(self, pixels: Canvas, x: Int, y: Int) -> Int {
  Int(pixels.at(x, y)) - Int(@at(x, y))
}

// This is what `patch.smoothed` gives for one pixel, apart from the sky's rounding.
inline fn Skies.smoothed(self, pixels: Canvas, x: Int, y: Int) -> Int {
  var sum = -@sky.smoothed(x - @left, y - @top)
  for i, weight in [1, 2, 1] {
    row = pixels.run(x - 1, y - 1 + i, 3)
    sum += weight * (Int(row[0]) + 2 * Int(row[1]) + Int(row[2]))
  }

  sum
}

fn Finder.source_at(edit self, pixels: Canvas, at: Point) -> Source? {
  skies = Skies(pixels, at, @radius)
  if skies.light(pixels, at.x, at.y) < @least { return none }
  if is_hot(at, (x, y) => skies.light(pixels, x, y)) { return none }
  if F64(skies.smoothed(pixels, at.x, at.y)) <= star.min_floor(@noise) { return none }

  var joined: List<Point> = [at]
  sums = @moments_of(pixels, skies, edit joined)
  for pixel in joined { @is_joined[@slot_of(pixel, at)] = false }

  // Moments make a ring out to be wider than it is, so its area sets a bound.
  by_moments = star.fwhm_per_sigma * (max((try sums).ellipse().minor, 0.0) / variance_share).sqrt()
  width = min(by_moments, 2.0 * (F64(joined.size) / pi).sqrt())
  Source { at, level: pixels.at(at.x, at.y), sky: skies.at(at.x, at.y), width }
}

// How much of a Gaussian star's variance is left in the light above half of its height.
const variance_share = star.variance_share_above(0.5)

// `joined` starts with a peak, and gets the pixels that are joined to it. Returns none if one of
// them outshines it, or is too far away.
fn Finder.moments_of(
  edit self,
  pixels: Canvas,
  skies: Skies,
  edit joined: List<Point>,
) -> Moments? {
  (peak, inner) = (joined[0], within_margin(pixels.area))
  top = skies.smoothed(pixels, peak.x, peak.y)
  var sums = Moments {}, done = 0
  @is_joined[@slot_of(peak, peak)] = true
  while done < joined.size {
    at = joined[done]
    done += 1
    (x, y) = (at.x - peak.x, at.y - peak.y)
    if max(x.abs(), y.abs()) > max_length(@radius) { return none }
    if outshines(pixels, at, peak, @least, (i, j) => skies.light(pixels, i, j)) { return none }

    // A hot pixel weighs no more than the peak does.
    sums.add(x, y, min(skies.smoothed(pixels, at.x, at.y), top) - top / 2)
    for (across, down) in [(0, -1), (-1, 0), (1, 0), (0, 1)] {
      next = Point { x: at.x + across, y: at.y + down }
      slot = @slot_of(next, peak)
      if @is_joined[slot] or not inner.has(next) { continue }
      if skies.smoothed(pixels, next.x, next.y) > top / 2 {
        @is_joined[slot] = true
        joined.push(next)
      }
    }
  }

  sums
}

inline fn Finder.slot_of(self, pixel: Point, peak: Point) -> Int {
  half = reach(@radius)
  (pixel.y - peak.y + half) * (2 * half + 1) + pixel.x - peak.x + half
}
