// Finds the noise of the open sky, in a frame that's partly behind a roof, a wall or a tree.
//
// A roof is a level floor that's darker and quieter than the rest of the frame. So is the plain sky
// beside a nebula, but that has stars in it.
import ./fits { Level }
import ./ranks
import ./rect { Rect }
import ./rows { Rows, level_at }
import ./sky_noise { row_spacing, run_pixels }
import ./star_probe { reach }

// A tile is known by the gaps of one run at its upper left corner, and by the sky's `level` there.
data Tile { left: Int, top: Int, level: u32, gaps: [u16; run_pixels] }

// A frame has at least this many tiles across, unless they would be narrower than a run.
const min_across = 32

// `list` is row by row, and leaves out the tiles that are blank or on an edge.
pub type Tiles { frame: Rect, tile_width: Int, list: List<Tile> = [] }

pub fn Tiles.new(frame: Rect) -> Tiles {
  Tiles { frame, tile_width: max(frame.width / (min_across * run_pixels), 1) * run_pixels }
}

// `read_row` returns a row as it is in the file.
pub fn tiles_of<E>(frame: Rect, read_row: fn(Int) -> List<u8> fails E) -> Tiles {
  var tiles = Tiles(frame)
  for y in 0..frame.height - 2 by row_spacing { tiles.add_row(y, read_row(y), read_row(y + 2)) }
  tiles
}

// Adds the tiles whose gaps end in the newest band.
pub fn Tiles.add(edit self, rows: Rows) {
  for y in max(rows.top - 2, 0).round_up(row_spacing)..rows.bottom - 2 by row_spacing {
    @add_row(y, rows.row(y), rows.row(y + 2))
  }
}

simd fn Tiles.add_row(edit self, top: Int, upper: [u8], lower: [u8]) {
  for left in 0..=@frame.width - run_pixels by @tile_width {
    (above, below) = (upper[2 * left..][..2 * run_pixels], lower[2 * left..][..2 * run_pixels])
    if sky_noise.is_blank(above) or sky_noise.is_blank(below) { continue }

    // The lower of two pixels is seldom hot, and the darkest quarter of a run is seldom on a star.
    var gaps = [u16(0); run_pixels], quarters = [u32(0); 4], tilt: i32 = 0
    for i in 0..run_pixels {
      (a, b) = (level_at(above, 2 * i), level_at(below, 2 * i))
      gaps[i] = max(a, b) - min(a, b)
      quarters[i / 4] += min(a, b)
      tilt += i32(a > b) - i32(a < b)
    }

    // If nearly all of the gaps go one way, they show an edge and not the noise.
    if tilt.abs() > run_pixels / 2 { continue }

    level = min(min(quarters[0], quarters[1]), min(quarters[2], quarters[3])) / 4
    @list.push(Tile { left, top, level, gaps })
  }
}

// Returns none if no part of the frame is blocked. `read` returns a part of it, row by row.
pub fn Tiles.open_noise<E>(self, read: fn(Rect) -> List<Level> fails E) -> F64? {
  step = try step_in(@list)
  if step.has_quiet_shade() and @has_starless_shade(step, read) { step.open.noise } else { none }
}

// A step in the sky's level. The tiles that are neither in its shade nor in the open are on its
// blurred edge.
data Step { shade: Area, open: Area, top_of_shade: F64, height: F64 }
data Area { tiles: List<Tile>, noise: F64 }

fn Area.new(take tiles: List<Tile>) -> Area { Area { noise: noise_of(tiles), tiles } }

// With fewer tiles than these, some stars could pass for a step.
const min_tiles = 16
const min_shaded = 3
const min_open = 6

// The floor is the darkest tile in this many, and at least one in this many has to be open.
const floor_one_in = 16
const open_one_in = 8

// A tile is lit if it's this many of the floor's standard deviations above it, and by more than
// rounding.
const lit_sigmas = 1.5
const min_margin = 3.0

// A tile is shaded up to the first of these shares of the step's height, and open above the second.
// It's on the step's top if it's also under the third.
const shaded_to = 1.0 / 16.0
const open_from = 0.8
const top_to = 1.2

// Of the tiles that aren't open, at least one in this many has to be shaded. Vignetting has a level
// top too, but its dark corners are nearly all edge.
const shaded_one_in = 4

fn step_in(tiles: [Tile]) -> Step? {
  if tiles.size < min_tiles { return none }

  darkest = ranks.nth(tiles.map(tile => tile.level), tiles.size / floor_one_in)
  bottom = tiles.filter(tile => tile.level <= darkest)
  (floor, margin) = (median_level(bottom), max(lit_sigmas * noise_of(bottom), min_margin))
  lit = tiles.filter(tile => tile.above(floor) > margin)
  enough = max(tiles.size / open_one_in, min_open)
  if lit.size < enough { return none }

  // A slope or a hill of glow has neither of these.
  height = median_level(lit) - floor
  if not (has_level_top(lit, floor, height) or has_sheer_foot(lit, floor, margin, height)) {
    return none
  }

  shade = max(margin, shaded_to * height)
  shaded = tiles.filter(tile => tile.above(floor) <= shade)
  open = lit.filter(tile => tile.above(floor) > open_from * height)
  if shaded.size < min_shaded or open.size < enough { return none }
  if shaded_one_in * shaded.size < tiles.size - open.size { return none }

  Step { shade: Area(shaded), open: Area(open), top_of_shade: floor + shade, height }
}

// Whether half of the lit tiles are on the top.
fn has_level_top(lit: [Tile], floor: F64, height: F64) -> Bool {
  2 * lit.count(tile => open_from * height < tile.above(floor) < top_to * height) >= lit.size
}

// The foot is this share of the height, from where tiles are lit. It's sheer if it has at most one
// lit tile in this many, counting a few that may have missed it by chance.
const foot_share = 1.0 / 8.0
const foot_one_in = 12
const missed_by_chance = 3

fn has_sheer_foot(lit: [Tile], floor: F64, margin: F64, height: F64) -> Bool {
  at_foot = lit.count(tile => tile.above(floor) < margin + foot_share * height)
  at_foot + missed_by_chance <= lit.size / foot_one_in
}

inline fn Tile.above(self, floor: F64) -> F64 { F64(@level) - floor }

fn median_level(tiles: [Tile]) -> F64 { F64(ranks.median(tiles.map(tile => tile.level))) }

fn noise_of(tiles: [Tile]) -> F64 {
  var gaps = List<u16>()
  for tile in tiles { gaps.extend(tile.gaps) }
  sky_noise.of_gaps(gaps) else panic("there's a tile")
}

// A roof that's any noisier than this share of the sky changes no weight by a tenth.
const quiet_share = 0.9

// The noise of one tile may be off by this share by chance, and that of many by less.
const tile_error = 0.75

// What's noisier than the step is high isn't open sky, but the rims of stars.
fn Step.has_quiet_shade(self) -> Bool {
  error = tile_error * (1.0 / F64(@shade.tiles.size) + 1.0 / F64(@open.tiles.size)).sqrt()
  @shade.noise * (1.0 + error) < quiet_share * @open.noise and @open.noise <= @height
}

// Looking for stars takes another read, so it stops at this many of them, or of pixels.
const enough_stars = 16
const enough_pixels = 1_000_000

// The open sky's stars are at least this many times as dense as a roof's. A few bright ones may
// show through a blurred edge.
const star_ratio = 4

fn Tiles.has_starless_shade<E>(self, step: Step, read: fn(Rect) -> List<Level> fails E) -> Bool {
  // A shaded tile may reach into the open, so its star has to be in the shade itself.
  (noise, max_sky) = (step.open.noise, step.top_of_shade + lit_sigmas * step.shade.noise)
  shaded_tiles = enough_pixels / (@tile_width * row_spacing)
  in_shade = @count_stars(step.shade.tiles, shaded_tiles, noise, max_sky, read)
  if in_shade.starry == 0 { return true }

  // If it's a roof, this many tiles will show enough stars.
  open_tiles = enough_stars * in_shade.seen / (star_ratio * in_shade.starry)
  in_open = @count_stars(step.open.tiles, open_tiles, noise, F64.infinity(), read)
  star_ratio * in_shade.starry * in_open.seen <= in_open.starry * in_shade.seen
}

// To see all over the frame, a count takes one row of tiles in this many at a time.
const stride = 8

data Count { seen: Int, starry: Int }

// Counts the tiles that have a star on a sky that's under `max_sky`.
fn Tiles.count_stars<E>(
  self,
  tiles: [Tile],
  enough_tiles: Int,
  noise: F64,
  max_sky: F64,
  read: fn(Rect) -> List<Level> fails E,
) -> Count {
  var seen = 0, starry = 0
  for row in tiles.chunks_by(tile => tile.top).sorted_by(row => row[0].top / row_spacing % stride) {
    window = Rect {
      left: row[0].left - reach,
      top: row[0].top - reach,
      width: row[row.size - 1].left - row[0].left + @tile_width + 2 * reach,
      height: row_spacing + 2 * reach,
    }.overlap(@frame) else panic("the tiles are in the frame")

    pixels = read(window)
    starry += row.count(tile => {
      (left, top) = (tile.left - window.left, tile.top - window.top)
      part = Rect { left, top, width: @tile_width, height: row_spacing }
      star_probe.has_star(pixels, window.width, part, noise, max_sky)
    })

    seen += row.size
    if starry >= enough_stars or seen >= enough_tiles { break }
  }

  Count { seen, starry }
}
