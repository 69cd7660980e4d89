// Measures a picture in the plain way, with all of it in memory and one pixel at a time. The
// program has to give exactly these answers, so this must never call the code that it checks.
import math { pi }
import ./moments { Ellipse, Moments }
import ./point { Point }
import ./star { Shape, Star }
import ./synthetic { Picture }

// `zero` is the level of 0 ADU, and `given` is the saturation that the user gave.
pub fn saturation_of(picture: Picture, zero: u16, given: u16?) -> u16 {
  if given is some(adu) { return adu.saturating_add(zero) }
  brightest = picture.pixels.max() else panic("it has pixels")
  adu = Int(brightest) - Int(zero)
  is_flat = adu > 255 and picture.pixels.count(pixel => pixel == brightest) >= 5
  if is_flat or [255, 1023, 4095, 16_383].has(adu) { min(brightest, 65_000) } else { 65_000 }
}

pub fn black_pixels_of(picture: Picture, zero: u16) -> Int {
  if picture.pixels.min() == zero { picture.pixels.count(pixel => pixel == zero) } else { 0 }
}

pub fn noise_of(picture: Picture) -> F64? {
  var gaps = List<Int>(), steps = List<Int>(), limit = 65_535
  for y in 0..picture.height - 2 by 32 {
    for x in 0..picture.width {
      gap = (picture.at(x, y) - picture.at(x, y + 2)).abs()
      if gap > 0 { steps.push(gap) }
      if not (is_blank(picture, x, y) or is_blank(picture, x, y + 2)) { gaps.push(gap) }
    }
  }

  if picture.height < 3 { return none }
  step = steps.min() else 1
  least = (1.0 / 12.0).sqrt() * F64(step)
  if gaps.is_empty() { return least }
  loop {
    kept = gaps.filter(gap => gap <= limit)
    mean = F64(kept.sum()) / F64(kept.size)
    next = whole((3.76 * mean).ceil()).round_up(step)
    if next >= limit { return max(mean / 0.9916 * pi.sqrt() / 2.0, least) }

    limit = next
  }
}

// A row is taken in runs of 16 pixels, and any that are left over go with the last.
fn is_blank(picture: Picture, x: Int, y: Int) -> Bool {
  if picture.width < 16 { return false }
  run = picture.pixels[y * picture.width + 16 * min(x / 16, picture.width / 16 - 1)..][..16]
  run.all(pixel => pixel == run[0])
}

pub fn follow(
  picture: Picture,
  marks: [Point],
  search: Int,
  radius: Int,
  noise: F64,
) -> List<Point>? {
  turned =
    marks.map(mark => Point { x: picture.width - 1 - mark.x, y: picture.height - 1 - mark.y })

  guides = min(marks.size, 12)
  needed = max(guides.ceil_div(2), 3)
  var most = needed - 1, places: List<Point>? = none
  for apart in [6, 12, 24, 48, 96, 192] {
    upright = best_match(picture, marks, max(search, 4), noise, apart)
    flipped = best_match(picture, turned, max(search, 4), noise, apart)
    best = if flipped.votes > upright.votes { flipped } else { upright }
    if best.votes > most {
      (most, places) = (best.votes, best.places)
      if best.votes == guides or best.stars >= needed { break }
    }

    if apart >= 24 and apart >= radius / 2 { break }
  }

  places
}

// `stars` is how many of the guides have a cell that stands out, within 3 pixels of their places.
data Match { places: List<Point>, votes: Int, stars: Int }

fn best_match(picture: Picture, marks: [Point], search: Int, noise: F64, apart: Int) -> Match {
  (side, guides, margin) = (2 * search + 1, min(marks.size, 12), whole((8.0 * noise).ceil()))
  var votes = List.filled(side * side, 0)
  for i in 0..guides {
    mark = marks[i * marks.size / guides]
    (left, right) = (max(mark.x - search, 0), min(mark.x + search + 1, picture.width - 1))
    (top, bottom) = (max(mark.y - search, 0), min(mark.y + search + 1, picture.height - 1))
    if left >= right or top >= bottom { continue }

    sky = sky_of(picture, left, right, top, bottom)
    samples = List.filled_by((bottom - top).ceil_div(8), row => {
      List.filled_by((right - left).ceil_div(8), column => {
        cell(picture, left + 8 * column, top + 8 * row)
      })
    })

    glows = List.filled_by(samples.size, row => {
      List.filled_by(samples[0].size, column => glow_at(samples, sky, column, row, margin, apart))
    })

    for y in top..bottom {
      for x in left..right {
        // Blocks of 8 by 8 cells are laid out from the corner of the whole window.
        column = min((x - mark.x + search) / 8 - (left - mark.x + search) / 8, glows[0].size - 1)
        row = min((y - mark.y + search) / 8 - (top - mark.y + search) / 8, glows.size - 1)
        is_star = if glows[row][column] is some(darkest) {
          cell(picture, x, y) > darkest + 5 * margin / 2
            and stands_out(picture, x, y, apart, margin)
        } else {
          cell(picture, x, y) > max(sky_at(sky, column, row), 0) + margin
        }

        if is_star {
          votes[(y - mark.y + search) * side + x - mark.x + search] += 1
        }
      }
    }
  }

  most = votes.max() else panic("there's always the shift of 0")
  var tied = List<Point>()
  for at, count in votes {
    if count == most {
      tied.push(Point { x: at % side - search, y: at / side - search })
    }
  }

  nearest = tied.min_by(s => s.x * s.x + s.y * s.y) else panic("some shift has the most")
  group = tied.filter(s => max((s.x - nearest.x).abs(), (s.y - nearest.y).abs()) <= 12)
  (x, y) = (group.sum(s => s.x) / group.size, group.sum(s => s.y) / group.size)
  stars = List.filled_by(guides, i => marks[i * marks.size / guides]).count(mark => {
    List.filled_by(49, i => (x + i % 7 - 3, y + i / 7 - 3)).any(((dx, dy)) => {
      max(dx.abs(), dy.abs()) <= search
        and 0 <= mark.x + dx < picture.width - 1
        and 0 <= mark.y + dy < picture.height - 1
        and stands_out(picture, mark.x + dx, mark.y + dy, apart, margin)
    })
  })

  Match { places: marks.map(mark => Point { x: mark.x + x, y: mark.y + y }), votes: most, stars }
}

// Returns the darkest of nine samples around this one, or none if the sky is level there.
fn glow_at(
  samples: [List<Int>],
  sky: TiltedSky,
  column: Int,
  row: Int,
  margin: Int,
  apart: Int,
) -> Int? {
  var near = 0, off = 0
  for y in max(row - 4, 0)..min(row + 5, samples.size) {
    for x in max(column - 4, 0)..min(column + 5, samples[0].size) {
      near += 1
      if (samples[y][x] - sky_at(sky, x, y)).abs() > margin / 2 { off += 1 }
    }
  }

  is_steep = (sky.across.abs() + sky.down.abs()) / 256 > margin / 2
  if not is_steep and off <= near / 4 + 2 and 2 * off < near { return none }

  around = List.filled_by(9, i => {
    (x, y) = (column + (i % 3 - 1) * apart.ceil_div(8), row + (i / 3 - 1) * apart.ceil_div(8))
    samples[y.clamp(0, samples.size - 1)][x.clamp(0, samples[0].size - 1)]
  })

  around.min()
}

// Whether, along its row or its column, a cell is above the line between those on either side and
// the lines that lead to it.
fn stands_out(picture: Picture, x: Int, y: Int, apart: Int, margin: Int) -> Bool {
  [(apart, 0), (0, apart)].any(((across, down)) => {
    [a, b, own, c, d] = [-2, -1, 0, 1, 2].map(i => {
      (column, row) = (x + i * across, y + i * down)
      cell(picture, column.clamp(0, picture.width - 2), row.clamp(0, picture.height - 2))
    }) else panic("there are five")

    own - 5 * margin / 2 > max((b + c) / 2, max(b + (b - a), c + (c - d)))
  })
}

// The slopes are in 256ths.
pub data TiltedSky { level: Int, across: Int, down: Int }

pub fn sky_at(sky: TiltedSky, column: Int, row: Int) -> Int {
  sky.level + (sky.across * column + sky.down * row).floor_div(256)
}

// Fits a plane to every eighth cell of every eighth row.
pub fn sky_of(picture: Picture, left: Int, right: Int, top: Int, bottom: Int) -> TiltedSky {
  (columns, rows) = ((right - left).ceil_div(8), (bottom - top).ceil_div(8))
  var across = List<Int>(), down = List<Int>(), levels = List<Int>()
  for y in top..bottom by 8 {
    for x in left..right by 8 {
      (far_x, far_y, here) = (x + columns / 4 * 8, y + rows / 4 * 8, cell(picture, x, y))
      if far_x < right { across.push(cell(picture, far_x, y) - here) }
      if far_y < bottom { down.push(cell(picture, x, far_y) - here) }
    }
  }

  tilt = TiltedSky {
    level: 0,
    across: if columns < 6 { 0 } else { 256 * median(across) / (columns / 4) },
    down: if rows < 6 { 0 } else { 256 * median(down) / (rows / 4) },
  }

  for row in 0..rows {
    for column in 0..columns {
      levels.push(cell(picture, left + 8 * column, top + 8 * row) - sky_at(tilt, column, row))
    }
  }

  TiltedSky { ..tilt, level: median(levels) }
}

fn median(values: [Int]) -> Int { values.sorted()[values.size / 2] }

fn cell(picture: Picture, x: Int, y: Int) -> Int {
  picture.at(x, y) + picture.at(x + 1, y) + picture.at(x, y + 1) + picture.at(x + 1, y + 1)
}

// A star that's off center is measured again around its center.
pub fn center_of(
  picture: Picture,
  place: Point,
  radius: Int,
  noise: F64,
  saturation: u16,
) -> Point {
  :measured(shape) = star_around(picture, place, radius, noise, saturation) else return place
  (x, y) = (whole(shape.x), whole(shape.y))
  if max(x.abs(), y.abs()) <= radius / 8 { return place }
  Point { x: place.x + x, y: place.y + y }
}

pub fn star_around(picture: Picture, at: Point, radius: Int, noise: F64, saturation: u16) -> Star {
  (half, side) = (radius + 4, 2 * (radius + 4) + 1)
  if not is_inside(picture, at, half) { return :missing }

  pixels =
    List.filled_by(side * side, i => { picture.at(at.x - half + i % side, at.y - half + i / side) })

  shape = shape_in(light_in(pixels, side, noise), side, radius, noise) else return :missing
  if pixels.any(pixel => pixel >= saturation) { :saturated(shape.flux) } else { :measured(shape) }
}

// `stars` has each measured star's shape, and how far its patch was moved from its mark's place.
pub fn are_lined_up(stars: [(Shape, Point)], radius: Int) -> Bool {
  if stars.size < 3 { return false }
  xs = stars.map(((shape, moved)) => F64(moved.x) + shape.x)
  ys = stars.map(((shape, moved)) => F64(moved.y) + shape.y)
  (x, y) = (xs.sorted_by(one => one)[xs.size / 2], ys.sorted_by(one => one)[ys.size / 2])
  var astray = 0
  for i, (shape, _) in stars {
    distance = (xs[i] - x).hypot(ys[i] - y)
    if shape.width > F64(radius) or (distance > 1.0 and 16.0 * distance > shape.length) {
      astray += 1
    }
  }

  astray <= stars.size / 4
}

// Tries up to 64 patches that are three radii from a mark's place, and have no mark in them.
pub fn are_commonplace(
  picture: Picture,
  stars: [Star],
  places: [Point],
  radius: Int,
  noise: F64,
  saturation: u16,
) -> Bool {
  shapes = stars.filter_map(one => if one is :measured(shape) { shape } else { none })
  if shapes.size >= 3 {
    width = shapes.map(shape => shape.width).sorted_by(one => one)[shapes.size / 2]
    ratio = shapes.map(shape => shape.length / shape.width).sorted_by(one => one)[shapes.size / 2]
    if ratio <= 1.3 and width * ((100.0 * ratio).ceil() / 100.0) <= F64(radius) { return false }
  }

  var beside = List<Star>(), half = radius + 4
  for turn in 0..8 {
    for i, place in places {
      angle = pi / 4.0 * F64(i + turn)
      (x, y) =
        (place.x + 3 * radius * whole(angle.cos()), place.y + 3 * radius * whole(angle.sin()))
      is_unmarked = places.all(mark => max((mark.x - x).abs(), (mark.y - y).abs()) > half)
      if beside.size < 64 and is_unmarked and is_inside(picture, Point { x, y }, half) {
        beside.push(star_around(picture, Point { x, y }, radius, noise, saturation))
      }
    }
  }

  fluxes = fluxes_of(stars).sorted_by(flux => flux)
  middle = fluxes.get(fluxes.size / 2) else return false
  on = fluxes.count(flux => 2.0 * flux >= middle)
  off = fluxes_of(beside).count(flux => 2.0 * flux >= middle)
  off >= 3 and 2 * off * places.count(at => is_inside(picture, at, half)) >= on * beside.size
}

fn is_inside(picture: Picture, at: Point, half: Int) -> Bool {
  half <= at.x < picture.width - half and half <= at.y < picture.height - half
}

fn fluxes_of(stars: [Star]) -> List<F64> {
  var fluxes = List<F64>()
  for one in stars {
    if one is :measured(shape) { fluxes.push(shape.flux) }
    if one is :saturated(flux) { fluxes.push(flux) }
  }

  fluxes
}

// Takes out each color's sky, and then the hot pixels.
fn light_in(pixels: [Int], side: Int, noise: F64) -> List<Int> {
  height = pixels.size / side
  grids = [0, 1, 2, 3].map(color => grid_of(pixels, side, color))
  slopes = grids.map(grid => {
    TiltedSky {
      level: 0,
      across: slope_across(grid, noise),
      down: slope_across(turned(grid), noise),
    }
  })

  // The sky is level if the steps from side to side are no more than noise would give.
  var significance = 0.0
  for color, grid in grids {
    across = F64(slopes[color].across * (2 * grid[0].size - 4)) / 4096.0
    down = F64(slopes[color].down * (2 * grid.size - 4)) / 4096.0
    significance += across * across * F64(grid.size) + down * down * F64(grid[0].size)
  }

  skies = List.filled_by(4, color => {
    (grid, is_level) = (grids[color], significance <= 32.0 * noise * noise)
    sky = if is_level { TiltedSky { level: 0, across: 0, down: 0 } } else { slopes[color] }
    var border = List<Int>()
    for y, row in grid {
      for x, pixel in row {
        if min(x, y) >= 2 and x < row.size - 2 and y < grid.size - 2 { continue }
        (dx, dy) = (2 * x + color % 2 - side / 2, 2 * y + color / 2 - height / 2)
        border.push(pixel - tilt_at(sky, dx, dy))
      }
    }

    TiltedSky { ..sky, level: middle_half(border, 0) }
  })

  light = List.filled_by(pixels.size, i => {
    (x, y) = (i % side, i / side)
    sky = skies[y % 2 * 2 + x % 2]
    pixels[i] - (sky.level + tilt_at(sky, x - side / 2, y - height / 2)).clamp(0, 65_535)
  })

  List.filled_by(light.size, i => {
    if i < 2 * side or i >= light.size - 2 * side { return light[i] }
    var neighbor = 0
    for step in [1, 2, side, 2 * side] {
      neighbor = max(neighbor, max(light[i - step], light[i + step]))
    }

    if light[i] / 6 > neighbor { neighbor } else { light[i] }
  })
}

// The pixels of one color, row by row.
fn grid_of(pixels: [Int], side: Int, color: Int) -> List<List<Int>> {
  List.filled_by((pixels.size / side + 1 - color / 2) / 2, y => {
    List.filled_by((side + 1 - color % 2) / 2, x => {
      pixels[(2 * y + color / 2) * side + 2 * x + color % 2]
    })
  })
}

fn turned(grid: [List<Int>]) -> List<List<Int>> {
  List.filled_by(grid[0].size, x => grid.map(row => row[x]))
}

// This slope is in 4,096ths for each pixel of the picture.
fn slope_across(grid: [List<Int>], noise: F64) -> Int {
  (length, span) = (grid[0].size, 2 * grid[0].size - 4)
  sides = [0, grid.size - 2].map(first => {
    rises = grid[first..first + 2].flat_map(row => {
      List.filled_by(length - length / 4, x => row[x + length / 4] - row[x])
    })

    (4096 * middle_half(rises, -32_768)).floor_div(length / 4 * 2)
  })

  error = 4.0 * noise / F64(length).sqrt() / F64(span) + 0.5 / F64(length / 4 * 2)
  slack = whole((4096.0 * error).floor())
  (least, most) = (min(sides[0], sides[1]) - slack, max(sides[0], sides[1]) + slack)
  steps = grid.flat_map(row => [0, 1].map(x => row[length - 2 + x] - row[x]))
  (4096 * middle_half(steps, -32_768)).floor_div(span).clamp(least, most)
}

fn tilt_at(sky: TiltedSky, x: Int, y: Int) -> Int {
  (sky.across * x + sky.down * y + 2048).floor_div(4096)
}

// Returns their mean, once they're clipped to the 65,536 numbers from `least` on.
fn middle_half(values: [Int], least: Int) -> Int {
  in_order = values.map(value => value.clamp(least, least + 65_535)).sorted()
  middle = in_order[values.size / 4..values.size - values.size / 4]
  (middle.sum() + middle.size / 2).floor_div(middle.size)
}

fn shape_in(light: [Int], side: Int, radius: Int, noise: F64) -> Shape? {
  (smooth, center) = (blurred(blurred(light, 1), side), light.size / 2)
  floor = whole(0.125 * peak_near(smooth, side, center, radius))
  if F64(floor) <= 24.0 * noise { return none }

  var sums = Moments {}
  for y in -radius..=radius {
    for x in -radius..=radius {
      weight = max(smooth[center + y * side + x] - floor, 0)
      sums.total += weight
      sums.x += weight * x
      sums.y += weight * y
      sums.xx += weight * x * x
      sums.xy += weight * x * y
      sums.yy += weight * y * y
    }
  }

  ellipse = ellipse_of(sums)
  length = fwhm(ellipse.major)
  (x, y) = (whole(ellipse.x), whole(ellipse.y))
  reach = min(whole(1.5 * length), radius - max(x.abs(), y.abs()))
  var flux = 0
  for row in y - reach..=y + reach {
    for column in x - reach..=x + reach { flux += light[center + row * side + column] }
  }

  if flux <= 0 { return none }
  Shape { x: ellipse.x, y: ellipse.y, width: fwhm(ellipse.minor), length, flux: F64(flux) }
}

fn peak_near(smooth: [Int], side: Int, center: Int, radius: Int) -> F64 {
  var top = center
  for y in -radius..=radius {
    for x in -radius..=radius {
      if smooth[center + y * side + x] > smooth[top] { top = center + y * side + x }
    }
  }

  F64(smooth[top]) * peak_gain(smooth[top - 1], smooth[top], smooth[top + 1])
    * peak_gain(smooth[top - side], smooth[top], smooth[top + side])
}

// `centers` are those of the measured stars. This looks at all of them, and tries every offset.
pub fn jump_of(picture: Picture, centers: [Point], radius: Int, noise: F64, zero: u16) -> Int? {
  is_clipped = 10 * black_pixels_of(picture, zero) > picture.pixels.size
  stars = centers.map(center => {
    second_images(picture, center, radius, if is_clipped { none } else { some(noise) })
  })

  if stars.count(images => not images.is_empty()) < 3 { return none }
  var jumps = List<(Int, Int)>()
  for y in -52..=52 {
    for x in -52..=52 {
      distances = stars.filter_map(images => {
        images
          .filter_map(((at, apart)) => {
            if (at.x - x).pow(2) + (at.y - y).pow(2) <= 4 { apart } else { none }
          })
          .min()
      })

      if distances.size >= 3 and 2 * distances.size > stars.size {
        jumps.push((-distances.size, median(distances)))
      }
    }
  }

  (try jumps.min()).1
}

// Returns each one's offset and distance, in whole pixels.
fn second_images(picture: Picture, at: Point, radius: Int, noise: F64?) -> List<(Point, Int)> {
  (left, top) = (max(at.x - 60, 0), max(at.y - 60, 0))
  (side, height) = (min(at.x + 61, picture.width) - left, min(at.y + 61, picture.height) - top)
  pixels = List.filled_by(side * height, i => picture.at(left + i % side, top + i / side))
  smooth = blurred(blurred(light_in(pixels, side, noise else 0.0), 1), side)
  center = Point { x: at.x - left, y: at.y - top }
  (found, floor) = images_around(smooth, side, center, radius, noise)
  flat = without_glow(smooth, side, whole(floor / 2.0)) else return found
  found + images_around(flat, side, center, radius, noise).0
}

// The glow runs straight between the medians of nine samples, which are 8 pixels apart. Returns
// none if at most a quarter of the samples are past the tolerance.
fn without_glow(smooth: [Int], side: Int, tolerance: Int) -> List<Int>? {
  (columns, rows) = ((side + 2) / 8, (smooth.size / side + 2) / 8)
  samples = List.filled_by(rows * columns, i => {
    smooth[(i / columns * 8 + 4) * side + i % columns * 8 + 4]
  })

  if samples.count(sample => sample.abs() > tolerance) <= samples.size / 4 { return none }
  medians = List.filled_by(samples.size, i => {
    median(List.filled_by(9, k => {
      (x, y) = (i % columns + k % 3 - 1, i / columns + k / 3 - 1)
      samples[y.clamp(0, rows - 1) * columns + x.clamp(0, columns - 1)]
    }))
  })

  List.filled_by(smooth.size, i => {
    smooth[i]
      - between(i / side, rows, y => between(i % side, columns, x => medians[y * columns + x]))
  })
}

fn between(pixel: Int, count: Int, sample: fn(Int) -> Int) -> Int {
  at = (pixel - 4).clamp(0, 8 * count - 8)
  (sample(at / 8) * (8 - at % 8) + sample(at.ceil_div(8)) * (at % 8)) / 8
}

// It also returns the floor that they had to pass.
fn images_around(
  smooth: [Int],
  side: Int,
  at: Point,
  radius: Int,
  noise: F64?,
) -> (List<(Point, Int)>, F64) {
  var peaks = List<(Int, F64)>()
  for i in side..smooth.size - side {
    if not (0 < i % side < side - 1) or smooth[i] <= 0 { continue }
    if [-side, -1, 1, side].any(step => smooth[i + step] > smooth[i]) { continue }
    peaks.push((i, peak_near(smooth, side, i, 0)))
  }

  twentieth = peaks.map(peak => peak.1).sorted_by(peak => -peak).get(19) else 0.0
  floor = max(
    peak_near(smooth, side, at.y * side + at.x, radius) / 8.0,
    noise.map(known => 24.0 * known) else (2.0 * twentieth),
  )

  images = peaks.filter(peak => peak.1 > floor).filter_map(peak => image_of(smooth, side, peak.0))
  var found = List<(Point, Int)>()
  for (x, y) in images {
    if max((whole(x) - at.x).abs(), (whole(y) - at.y).abs()) > radius { continue }
    for other in images {
      (dx, dy) = (other.0 - x, other.1 - y)
      apart = whole(dx.hypot(dy))
      if radius < apart <= 50 { found.push((Point { x: whole(dx), y: whole(dy) }, apart)) }
    }
  }

  (found, floor)
}

// Returns the middle of all that's joined to a peak above half of its height.
fn image_of(smooth: [Int], side: Int, peak: Int) -> (F64, F64)? {
  half = smooth[peak] / 2
  var joined: List<Int> = [peak], seen = Set.of([peak]), done = 0
  while joined.get(done) is some(i) {
    if not (2 <= i % side < side - 2 and 2 <= i / side < smooth.size / side - 2) { return none }
    if (smooth[i], -i) > (smooth[peak], -peak) { return none }
    done += 1
    for step in [-side, -1, 1, side] {
      if smooth[i + step] > half and not seen.has(i + step) {
        seen.add(i + step)
        joined.push(i + step)
      }
    }
  }

  total = F64(joined.sum(i => smooth[i] - half))
  (
    F64(joined.sum(i => (smooth[i] - half) * (i % side))) / total,
    F64(joined.sum(i => (smooth[i] - half) * (i / side))) / total,
  )
}

// The variances along the axes are the eigenvalues of the covariance matrix.
fn ellipse_of(sums: Moments) -> Ellipse {
  total = F64(sums.total)
  (x, y) = (F64(sums.x) / total, F64(sums.y) / total)
  (xx, yy) = (F64(sums.xx) / total - x * x, F64(sums.yy) / total - y * y)
  (mean, spread) = ((xx + yy) / 2.0, ((xx - yy) / 2.0).hypot(F64(sums.xy) / total - x * y))
  Ellipse { x, y, minor: mean - spread, major: mean + spread }
}

fn blurred(light: [Int], step: Int) -> List<Int> {
  List.filled_by(light.size, i => {
    if step <= i < light.size - step { light[i - step] + 2 * light[i] + light[i + step] } else { 0 }
  })
}

fn peak_gain(before: Int, top: Int, after: Int) -> F64 {
  if min(before, after) <= max(top / 4, 0) or max(before, after) > top or before == after {
    return 1.0
  }

  (left, right) = ((F64(top) / F64(before)).ln(), (F64(top) / F64(after)).ln())
  ((left - right) * (left - right) / (8.0 * (left + right))).exp()
}

fn fwhm(variance_above_floor: F64) -> F64 {
  depth = 0.0 - (0.125).ln()
  share = 1.0 - 0.125 * depth * depth / 2.0 / (1.0 - 0.125 * (1.0 + depth))
  (8.0 * (2.0).ln()).sqrt() * max(variance_above_floor / share - 0.5, 1.0 / 12.0).sqrt()
}

fn whole(number: F64) -> Int { number.round().to_int() else panic("it's finite") }
