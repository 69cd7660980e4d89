// Finds the noise of the open sky, in a frame that's partly behind a roof, a wall or a tree.
//
// A roof is a level floor that's darker and quieter than the rest of the frame. So is the plain sky
// beside a nebula, but that has stars in it.
import ./cells
import ./fits { Level }
import ./ranks
import ./rect { Rect }
import ./rows { Rows, level_at }
import ./sky_noise { row_spacing, run_pixels }

// A tile is known by the gaps of one run at its upper left corner, and by the sky's `level` there.
data Tile { left: Int, top: Int, level: u32, gaps: [u16; run_pixels] }

// A frame has at least this many tiles across, unless they would be narrower than a run.
const min_across = 32

// `list` is row by row, and leaves out the tiles that are blank or on an edge.
pub type Tiles { frame: Rect, tile_width: Int, list: List<Tile> = [] }

pub fn Tiles.new(frame: Rect) -> Tiles {
  Tiles { frame, tile_width: max(frame.width / (min_across * run_pixels), 1) * run_pixels }
}

// `read_row` returns a row as it is in the file.
pub fn tiles_of<E>(frame: Rect, read_row: fn(Int) -> List<u8> fails E) -> Tiles {
  var tiles = Tiles(frame)
  for y in 0..frame.height - 2 by row_spacing { tiles.add_row(y, read_row(y), read_row(y + 2)) }
  tiles
}

// Adds the tiles whose gaps end in the newest band.
pub fn Tiles.add(edit self, rows: Rows) {
  for y in max(rows.top - 2, 0).round_up(row_spacing)..rows.bottom - 2 by row_spacing {
    @add_row(y, rows.row(y), rows.row(y + 2))
  }
}

simd fn Tiles.add_row(edit self, top: Int, upper: [u8], lower: [u8]) {
  for left in 0..=@frame.width - run_pixels by @tile_width {
    (above, below) = (upper[2 * left..][..2 * run_pixels], lower[2 * left..][..2 * run_pixels])
    if sky_noise.is_blank(above) or sky_noise.is_blank(below) { continue }

    // The lower of two pixels is seldom hot, and the darkest quarter of a run is seldom on a star.
    var gaps = [u16(0); run_pixels], quarters = [u32(0); 4], tilt: i32 = 0
    for i in 0..run_pixels {
      (a, b) = (level_at(above, 2 * i), level_at(below, 2 * i))
      gaps[i] = max(a, b) - min(a, b)
      quarters[i / 4] += min(a, b)
      tilt += i32(a > b) - i32(a < b)
    }

    // If nearly all of the gaps go one way, they show an edge and not the noise.
    if tilt.abs() > run_pixels / 2 { continue }

    level = min(min(quarters[0], quarters[1]), min(quarters[2], quarters[3])) / 4
    @list.push(Tile { left, top, level, gaps })
  }
}

// A roof that's any noisier than this share of the sky changes no weight by a tenth.
const quiet_share = 0.9

// Returns none if no part of the frame is blocked. `read` returns a part of it, row by row.
pub fn Tiles.open_noise<E>(self, read: fn(Rect) -> List<Level> fails E) -> F64? {
  step = try step_in(@list)
  (noise, shade_noise) = (noise_of(step.open), noise_of(step.shaded))

  // With few tiles, two noises may differ by this share by chance. What's noisier than the step is
  // high isn't sky, but the rims of stars.
  chance = 0.75 * (1.0 / F64(step.shaded.size) + 1.0 / F64(step.open.size)).sqrt()
  if shade_noise * (1.0 + chance) >= quiet_share * noise or noise > step.height { return none }

  // A shaded tile may reach into the open, so its star has to be in the shade itself. A few bright
  // ones may show through a blurred edge.
  top = step.top_of_shade + lit_sigmas * shade_noise
  in_shade =
    @count_stars(step.shaded, enough_pixels / (@tile_width * row_spacing), noise, top, read)
  if in_shade.starry == 0 { return noise }

  // A roof has under a quarter of the open sky's stars. If so, this many tiles will show enough.
  enough_tiles = enough_stars * in_shade.seen / (4 * in_shade.starry)
  in_open = @count_stars(step.open, enough_tiles, noise, F64.infinity(), read)
  if 4 * in_shade.starry * in_open.seen <= in_open.starry * in_shade.seen { noise } else { none }
}

// A step in the sky's level. The tiles that are neither shaded nor open are on its blurred edge.
data Step { shaded: List<Tile>, open: List<Tile>, top_of_shade: F64, height: F64 }

// A tile is lit if it's this many of the floor's standard deviations above it, and by more than
// rounding.
const lit_sigmas = 1.5
const min_margin = 3.0

// With fewer tiles than these, some stars could pass for a step.
const min_tiles = 16
const min_shaded = 3
const min_open = 6

fn step_in(tiles: [Tile]) -> Step? {
  if tiles.size < min_tiles { return none }

  // The floor is the darkest sixteenth of the frame.
  darkest = ranks.nth(tiles.map(tile => tile.level), tiles.size / 16)
  bottom = tiles.filter(tile => tile.level <= darkest)
  (floor, margin) = (median_level(bottom), max(lit_sigmas * noise_of(bottom), min_margin))
  lit = tiles.filter(tile => tile.above(floor) > margin)
  enough = max(tiles.size / 8, min_open)
  if lit.size < enough { return none }

  // A step has a level top, or else a sheer foot. A slope or a hill of glow has neither.
  height = median_level(lit) - floor
  on_top = lit.count(tile => 0.8 * height < tile.above(floor) < 1.2 * height)
  at_foot = lit.count(tile => tile.above(floor) < margin + height / 8.0)
  is_sheer = at_foot + 3 <= lit.size / 12  // A few tiles can miss the foot by chance.
  if 2 * on_top < lit.size and not is_sheer { return none }

  shade = max(margin, height / 16.0)
  shaded = tiles.filter(tile => tile.above(floor) <= shade)
  open = lit.filter(tile => tile.above(floor) > 0.8 * height)
  if shaded.size < min_shaded or open.size < enough { return none }

  // Vignetting has a level top too, but its dark corners are nearly all edge.
  if 4 * shaded.size < tiles.size - open.size { return none }

  Step { shaded, open, top_of_shade: floor + shade, height }
}

inline fn Tile.above(self, floor: F64) -> F64 { F64(@level) - floor }

fn median_level(tiles: [Tile]) -> F64 { F64(ranks.median(tiles.map(tile => tile.level))) }

fn noise_of(tiles: [Tile]) -> F64 {
  var gaps = List<u16>()
  for tile in tiles { gaps.extend(tile.gaps) }
  sky_noise.of_gaps(gaps) else panic("there's a tile")
}

// Looking for stars takes another read, so it stops at this many of them, or of pixels.
const enough_stars = 16
const enough_pixels = 1_000_000

// So that those are from all over the frame, it takes one row of tiles in this many at a time.
const stride = 8

data Count { seen: Int, starry: Int }

// Counts the tiles that have a star on a sky that's under `max_sky`.
fn Tiles.count_stars<E>(
  self,
  tiles: [Tile],
  enough_tiles: Int,
  noise: F64,
  max_sky: F64,
  read: fn(Rect) -> List<Level> fails E,
) -> Count {
  var seen = 0, starry = 0
  for row in tiles.chunks_by(tile => tile.top).sorted_by(row => row[0].top / row_spacing % stride) {
    window = Rect {
      left: row[0].left - reach,
      top: row[0].top - reach,
      width: row[row.size - 1].left - row[0].left + @tile_width + 2 * reach,
      height: row_spacing + 2 * reach,
    }.overlap(@frame) else panic("the tiles are in the frame")

    pixels = read(window)
    starry += row.count(tile => {
      (left, top) = (tile.left - window.left, tile.top - window.top)
      part = Rect { left, top, width: @tile_width, height: row_spacing }
      has_star(pixels, window.width, part, noise, max_sky)
    })

    seen += row.size
    if starry >= enough_stars or seen >= enough_tiles { break }
  }

  Count { seen, starry }
}

// A pixel is compared with those that are this far away and twice as far, which have its color.
const apart = 6
const reach = 2 * apart + 1

const star_sigmas = 4.0

// A star is a pixel that rises above any glow, along with the four beside it. Hot pixels and their
// clumps are too small for that. `pixels` is a window that's `width` wide, with `part` in it.
simd fn has_star(pixels: [Level], width: Int, part: Rect, noise: F64, max_sky: F64) -> Bool {
  height = pixels.size / width
  inner = Rect { left: reach, top: reach, width: width - 2 * reach, height: height - 2 * reach }
  area = part.overlap(inner) else return false
  least = (star_sigmas * noise).ceil().to_int() else panic("16-bit pixels have finite noise")
  for y in area.top..area.bottom() {
    start = y * width + area.left
    if highest_bump(pixels, width, start, area.width) <= least { continue }

    for at in start..start + area.width {
      if [0, -1, 1, -width, width].all(step => rise(pixels, width, at + step) > least)
          and sky_around(pixels, width, at) < max_sky {
        return true
      }
    }
  }

  false
}

// None of the `size` pixels from `start` on rises by more than this. Most rows are all sky.
inline fn highest_bump(pixels: [Level], width: Int, start: Int, size: Int) -> u16 {
  (own, down) = (pixels[start..][..size], apart * width)
  (a, b) = (pixels[start - apart..][..size], pixels[start + apart..][..size])
  (c, d) = (pixels[start - down..][..size], pixels[start + down..][..size])
  var most: u16 = 0
  for x in 0..size {
    most = max(most, own[x].saturating_sub(min(min(a[x], b[x]), min(c[x], d[x]))))
  }

  most
}

inline fn rise(pixels: [Level], width: Int, at: Int) -> i32 {
  i32(pixels[at]) - min(glow_at(pixels, at, apart), glow_at(pixels, at, apart * width))
}

inline fn glow_at(pixels: [Level], at: Int, step: Int) -> i32 {
  cells.glow_between(
    pixels[at - 2 * step],
    pixels[at - step],
    pixels[at + step],
    pixels[at + 2 * step],
  )
}

// The median of a cell on each side.
fn sky_around(pixels: [Level], width: Int, at: Int) -> F64 {
  sums = [-1, 1, -width, width].map(side => {
    u32([0, 1, width, width + 1].sum(step => Int(pixels[at + 2 * apart * side + step])))
  })

  F64(ranks.median(sums)) / 4.0
}
