// Makes pictures of stars, and FITS files of them, for the tests.
import math { tau }
import random
import ./point { Point }
import ./rect { Rect }
import ./rows { Rows }

pub const usual_cards: List<Text> = [
  "BITPIX  =                   16 / bits per pixel",
  "NAXIS   =                    2",
  "BZERO   =                32768",
  "DATE-OBS= '2027-01-06T21:00:00.000' / UTC",
  "EXPTIME =                120.0",
]

// A later card replaces an earlier one of the same name.
pub fn header_bytes(cards: [Text]) -> List<u8> {
  var text = "SIMPLE  =                    T".pad_end(80)
  for card in cards { text.add(card.pad_end(80)) }
  text.add("END")
  text.pad_end(text.size.round_up(2880)).into_bytes()
}

pub data Picture { width: Int, height: Int, pixels: List<u16> }

pub fn flat(width: Int, height: Int, level: u16) -> Picture {
  Picture { width, height, pixels: List.filled(width * height, level) }
}

pub fn Picture.pixel_bytes(self) -> List<u8> {
  var bytes = List<u8>()
  for pixel in @pixels { bytes.put_be16(pixel ^ 0x8000) }
  bytes
}

pub fn Picture.file(self, cards: [Text] = []) -> List<u8> {
  size: List<Text> = ["NAXIS1  = {@width}", "NAXIS2  = {@height}"]
  header_bytes(usual_cards + size + cards) + @pixel_bytes()
}

// Passes on the rows as a file's sweep would.
pub fn Picture.sweep(self, band_bytes: Int, visit: fn(Rows)) {
  bytes = @pixel_bytes()
  var latest = Rows(@width, @height, band_bytes)
  while latest.advance((y, edit band) => band.copy_from(bytes[2 * @width * y..][..band.size])) {
    visit(latest)
  }
}

pub fn Picture.at(self, x: Int, y: Int) -> Int { @pixels[y * @width + x] }

pub fn Picture.bounds(self) -> Rect { Rect { left: 0, top: 0, width: @width, height: @height } }

// Returns the pixels of a part of it, row by row, as its file would.
pub fn Picture.crop(self, part: Rect) -> List<u16> {
  expect @bounds().contains(part)
  List.filled_by(part.width * part.height, i => {
    u16(@at(part.left + i % part.width, part.top + i / part.width))
  })
}

// What a sensor records for this much light.
pub fn exposed(light: F64) -> u16 { u16(light.round().to_int_clamped(0, 65535)) }

// A Gaussian star. `width` and `length` are FWHMs, and `angle` is that of the long axis.
pub data Spot { x: F64, y: F64, flux: F64, width: F64, length: F64, angle: F64 = 0.0 }

// Another like it, with this share of its light.
pub fn Spot.moved(self, distance: F64, angle: F64, share: F64) -> Spot {
  Spot {
    ..self,
    x: @x + distance * angle.cos(),
    y: @y + distance * angle.sin(),
    flux: @flux * share,
  }
}

pub fn Picture.add_star(edit self, spot: Spot) {
  (across, along) = (spot.width / 2.3548, spot.length / 2.3548)
  peak = spot.flux / (tau * across * along)
  for y in near(spot.y, 4.0 * along, @height) {
    for x in near(spot.x, 4.0 * along, @width) {
      (dx, dy) = (F64(x) - spot.x, F64(y) - spot.y)
      u = (dx * spot.angle.cos() + dy * spot.angle.sin()) / along
      v = (dy * spot.angle.cos() - dx * spot.angle.sin()) / across
      edit pixel = @pixels[y * @width + x]
      pixel = exposed(F64(pixel) + peak * (-(u * u + v * v) / 2.0).exp())
    }
  }
}

pub fn Picture.with_stars(take self, spots: [Spot]) -> Picture {
  for spot in spots { @add_star(spot) }
  self
}

// A cosmic ray or a clump of hot pixels, which is too wide to be told from a star.
pub fn Picture.add_speck(edit self, x: Int, y: Int) {
  for (step, light) in [(0, 4000), (1, 2400), (@width, 2000), (@width + 1, 1200)] {
    edit pixel = @pixels[y * @width + x + step]
    pixel = exposed(F64(pixel + light))
  }
}

pub fn sky_for_dozen(seed: Int) -> Picture { sky(240, 200, 10.0, seed) }

// Twelve round stars for that sky. They're too irregular to look doubled.
pub fn any_dozen(edit rng: random.Rng, width: F64 = 3.0) -> List<Spot> {
  places: List<(Int, Int)> = [
    (34, 32),
    (96, 44),
    (139, 31),
    (203, 47),
    (48, 88),
    (104, 107),
    (152, 79),
    (199, 112),
    (33, 151),
    (85, 166),
    (143, 144),
    (192, 169),
  ]
  places.map(((x, y)) => Spot {
    x: F64(x) + rng.float(),
    y: F64(y) + rng.float(),
    flux: (4000.0 + 4000.0 * rng.float()) * width * width,
    width,
    length: width,
  })
}

// These are for the same sky, and have about a thirtieth of the light of those.
pub fn faint_stars(count: Int, edit rng: random.Rng) -> List<Spot> {
  List.filled_by(count, _ => {
    (x, y, flux) = (240.0 * rng.float(), 200.0 * rng.float(), 1000.0 + 2000.0 * rng.float())
    Spot { x, y, flux, width: 3.0, length: 3.0 }
  })
}

fn near(center: F64, reach: F64, size: Int) -> List<Int> {
  first = (center - reach).to_int_clamped(0, size)
  List.filled_by((center + reach + 2.0).to_int_clamped(0, size) - first, i => first + i)
}

pub fn sky(width: Int, height: Int, noise: F64, seed: Int = 0) -> Picture {
  var rng = random.new(seed)
  pixels = List.filled_by(width * height, _ => exposed(1000.0 + noise * rng.normal()))
  Picture { width, height, pixels }
}

// Adds a glow that rises evenly in any direction, by up to `steepest` a pixel along each axis. In
// half of the pictures, each color has its own. Its slopes are multiples of `step`.
pub fn Picture.tilted(self, edit rng: random.Rng, steepest: F64, step: F64 = 1.0) -> Picture {
  colors = if rng.chance(0.5) { 4 } else { 1 }
  slopes = List.filled_by(2 * colors, _ => {
    (steepest * (2.0 * rng.float() - 1.0) / step).round() * step
  })

  pixels = List.filled_by(@pixels.size, i => {
    (x, y) = (i % @width, i / @width)
    color = (y % 2 * 2 + x % 2) % colors
    (across, down) = (slopes[2 * color], slopes[2 * color + 1])
    least = min(across * F64(@width), 0.0) + min(down * F64(@height), 0.0)
    exposed(F64(@pixels[i]) + across * F64(x) + down * F64(y) - least)
  })

  Picture { ..self, pixels }
}

// Adds a glow, which is given each pixel's x and y.
pub fn Picture.add_glow(edit self, glow: fn(F64, F64) -> F64) {
  for i, edit pixel in @pixels {
    pixel = exposed(F64(pixel) + glow(F64(i % @width), F64(i / @width)))
  }
}

// What a camera records of this light, if `passed` is the share of it that reaches each x and y.
// Its offset is 900, its own noise is 5, and the light's noise grows with its square root.
pub fn Picture.recorded(self, edit rng: random.Rng, passed: fn(F64, F64) -> F64) -> Picture {
  pixels = List.filled_by(@pixels.size, i => {
    light = F64(@pixels[i]) * passed(F64(i % @width), F64(i / @width))
    exposed(900.0 + light + (25.0 + light).sqrt() * rng.normal())
  })

  Picture { ..self, pixels }
}

// Smooth glow that's from 0 to `height`, with features that are `size` across and lie any way.
pub data Nebula { kind: Int, x: F64, y: F64, angle: F64, size: F64, height: F64 }

// It's a knot, a ridge, or ripples along one axis or two. One of its crests is at `x` and `y`.
pub fn any_nebula(edit rng: random.Rng, x: F64, y: F64, size: F64, height: F64) -> Nebula {
  Nebula { kind: rng.below(4), x, y, angle: tau * rng.float(), size, height }
}

pub fn Nebula.at(self, x: F64, y: F64) -> F64 {
  u = ((x - @x) * @angle.cos() + (y - @y) * @angle.sin()) / @size
  v = ((y - @y) * @angle.cos() - (x - @x) * @angle.sin()) / @size
  @height * match @kind {
    0 => (0.5).pow(4.0 * (u * u + v * v))
    1 => (0.5).pow(4.0 * u * u)
    2 => 0.5 + 0.5 * (tau * u / 2.0).cos()
    else => 0.5 + 0.5 * (tau * u / 2.0).cos() * (tau * v / 2.0).cos()
  }
}

// A small field of four stars, as the file of marks lists them and as a frame shows them.
pub const marks_text = "19 21\n75 18\n51 48\n22 62\n"

pub data View {
  width: F64 = 3.0,
  length: F64 = 3.0,
  flux: F64 = 50_000.0,
  noise: F64 = 10.0,
  shift: F64 = 0.0,
}

pub fn field(view: View = View {}) -> Picture {
  var picture = sky(100, 80, view.noise)
  for (x, y) in [(18.0, 20.0), (74.2, 17.1), (50.0, 47.4), (21.3, 61.0)] {
    picture.add_star(Spot {
      x: x + view.shift,
      y,
      flux: view.flux,
      width: view.width,
      length: view.length,
    })
  }

  picture
}

// A picture with its marks, and options to measure it with.
pub data Scene { picture: Picture, marks: List<Point>, radius: Int, search: Int }

fn one_of<T: Copy>(edit rng: random.Rng, choices: [T]) -> T { choices[rng.below(choices.size)] }

// Draws any kind of frame: clear or cloudy, upright or flipped, mono or color, clipped at 0 or
// not, with stars that are trailed, doubled, saturated, unmarked, absent or off the edge.
pub fn any_scene(seed: Int) -> Scene {
  var rng = random.new(seed)
  (width, height) = (1 + rng.below(110), 1 + rng.below(110))
  noise = one_of(edit rng, [0.0, 0.6, 4.0, 20.0])
  level = one_of(edit rng, [90.0, 90.0, 33_000.0, 33_000.0, -5.0])
  (slope, tint) = (one_of(edit rng, [0.0, 0.0, 1.5]), one_of(edit rng, [0.0, 60.0]))
  var picture = flat(width, height, 0)
  for i, edit pixel in picture.pixels {
    (x, y) = (i % width, i / width)
    sky_level = level + slope * F64(x + y) + tint * F64(x % 2 + y % 2)
    pixel = exposed(sky_level + noise * 2.0 * (rng.float() + rng.float() - 1.0))
  }

  search = one_of(edit rng, [0, 3, 8, 12, 21, 37])
  (dx, dy) = (rng.below(2 * search + 3) - search - 1, rng.below(2 * search + 3) - search - 1)
  (is_flipped, share_seen) = (rng.chance(0.5), one_of(edit rng, [1.0, 1.0, 0.8, 0.5, 0.0]))
  (length, angle) = (one_of(edit rng, [2.5, 2.5, 4.0, 9.0]), 3.0 * rng.float())
  marked = one_of(edit rng, [3, 4, 5, 6, 14])
  (jump, second_share) = (5.0 + 30.0 * rng.float(), one_of(edit rng, [0.0, 0.0, 0.13, 0.6]))
  var marks = List<Point>()
  for i in 0..marked + rng.below(6) {
    mark = Point { x: rng.below(width + 3), y: rng.below(height + 3) }
    if i < marked { marks.push(mark) }
    if not rng.chance(share_seen) { continue }

    (x, y) = if is_flipped { (width - 1 - mark.x, height - 1 - mark.y) } else { (mark.x, mark.y) }
    spot = Spot {
      x: F64(x + dx) + 2.0 * rng.float() - 1.0,
      y: F64(y + dy) + 2.0 * rng.float() - 1.0,
      flux: one_of(edit rng, [900.0, 20_000.0, 60_000.0, 2e6]),
      width: 2.5,
      length,
      angle,
    }

    picture.add_star(spot)
    if second_share > 0.0 {
      picture.add_star(spot.moved(jump, 2.0 * angle, second_share))
    }
  }

  for _ in 0..rng.below(8) {
    picture.pixels[rng.below(width * height)] = u16.wrap(rng.next())
  }

  ceiling = one_of(edit rng, [65_535, 65_535, 65_535, 32_768 + 4095, 4095])
  if F64(ceiling) > level {
    for edit pixel in picture.pixels { pixel = min(pixel, u16(ceiling)) }
  }

  Scene { picture, marks, radius: one_of(edit rng, [4, 5, 8, 11, 16]), search }
}
