import random
import system { FakeDisk }
import ./plain
import ./synthetic { Picture, Spot }

with Fs, Disk, FileInfo, FileControl = FakeDisk.new()

fn picks_in(
  picture: Picture,
  radius: Int = 8,
  most: Count = 30,
  saturation: u16? = none,
) -> List<(Int, Int)>? {
  Fs.files["a.fits"] = picture.file()
  (frame, settings) = (frame_file.open("a.fits"), Settings { radius, search: 8, saturation })
  points = try of(frame, census.of(frame, settings, 0), settings, most)
  points.map(mark => (mark.x, mark.y))
}

// The noise is 10, and the sky is 64,000 under saturation.
fn star(x: Int, y: Int, height: F64 = 5000.0, width: F64 = 3.0) -> Spot {
  Spot { x: F64(x), y: F64(y), flux: height * 1.1331 * width * width, width, length: width }
}

const three: List<(Int, Int)> = [(30, 25), (120, 32), (41, 90)]
const three_stars = synthetic.sky(160, 120, 10.0).with_stars(three.map(((x, y)) => star(x, y)))

test "a neighbor that's too faint to be shown still makes a star unfit" {
  own = star(100, 95, 1000.0)
  expect picks_in(three_stars.with_stars([own, star(112, 90, 170.0)])) == three
  expect picks_in(three_stars.with_stars([own, star(112, 90, 80.0)])) == three + [(100, 95)]
  expect picks_in(three_stars.with_stars([own, star(116, 90, 170.0)])) == three + [(100, 95)]
}

test "a hot pixel beside a star only matters if it's saturated" {
  var picture = three_stars.with_stars([star(100, 95)])
  picture.pixels[95 * 160 + 112] = 60_000
  expect picks_in(picture) == three + [(100, 95)]
  picture.pixels[95 * 160 + 112] = 65_535
  expect picks_in(picture) == three
}

test "a star whose patch leaves the frame isn't fit, and two aren't enough" {
  expect picks_in(three_stars, radius: 21) == three
  expect picks_in(three_stars, radius: 22) is none
}

test "a star that the following of the marks would lose isn't picked" {
  // Each star has a faint tail to its right, so the marks are all moved that way.
  var picture = synthetic.sky(160, 120, 10.0)
  for (x, y) in three + [(100, 95)] {
    picture.add_star(star(x, y))
    for step in 1..8 { picture.add_star(star(x + step, y, 80.0)) }
  }

  expect picks_in(picture) == three + [(100, 95)]
  picture.pixels[95 * 160 + 113] = 65_535
  expect picks_in(picture) == three
}

test "a doubled frame won't do, however its light is split and however few stars are wanted" {
  share = each(0.2, 1.0, 3.0)
  seconds = three.map(((x, y)) => star(x + 19, y + 7, 5000.0 * share))
  expect picks_in(three_stars.with_stars(seconds), most: each(3, 30)) is none
}

test "pairs that differ, or that are only half of the stars, aren't a jump" {
  offsets = each([(11, 0), (11, 0), (11, 0)], [(11, 0), (0, 11), (8, -8)])
  var pairs = List<Spot>()
  for i, (x, y) in [(70, 50), (100, 100), (125, 72)] {
    pairs.append([star(x, y), star(x + offsets[i].0, y + offsets[i].1, 2000.0)])
  }

  expect picks_in(three_stars.with_stars(pairs)) == three
  more = picks_in(three_stars.with_stars(pairs + [star(22, 57), star(33, 57, 2000.0)]))
  expect if offsets[1] == offsets[0] { more is none } else { more == three }
}

test "a frame won't do if it has changed size since its census" {
  settings = Settings { radius: 8, search: 8, saturation: none }
  Fs.files["a.fits"] = three_stars.file()
  found = census.of(frame_file.open("a.fits"), settings, 0)
  Fs.files["a.fits"] = three_stars.file([each("NAXIS1  = 50", "NAXIS2  = 80")])
  expect of(frame_file.open("a.fits"), found, settings, 30) is none
}

test "trailed stars are fit" {
  var picture = synthetic.sky(200, 160, 10.0)
  length = each(5.0, 12.0, 40.0)
  for (x, y) in [(50, 35), (150, 42), (71, 120)] {
    picture.add_star(Spot { ..star(x, y, 40_000.0), length, angle: 0.3 })
  }

  expect picks_in(picture, radius: 16) is some(points) and points.size == 3
}

// The test knows what it planted, and keeps each figure clear of its limit. The radius is 8.
test "the highest fit stars are picked, and nothing else is" (seed: u32) {
  set_time_limit(120s)
  var rng = random.new(seed)
  var picture = synthetic.sky(330, 250, 10.0, seed)
  var fit = List<(Int, Int)>()
  for cell in 0..12 {
    // The cells are too far apart for one's star to be another's second image.
    (x, y) = (45 + cell % 4 * 78 + rng.below(7), 45 + cell / 4 * 76 + rng.below(7))

    // A star's own sky is only known to a level or two, so no two heights are that near.
    height = [450.0, 2000.0, 28_000.0][rng.below(3)] + 70.0 * F64(cell * 5 % 12)
    own = star(x, y, height, 2.5 + rng.float())
    angle = F64(cell) * 0.523
    kind = if cell % 2 == 0 { 0 } else { rng.below(8) }
    match kind {
      1 => picture.add_star(own.moved(10.0 + 4.0 * rng.float(), angle, 0.4))
      2 => picture.add_star(star(x, y, 36_000.0))
      3 => picture.add_star(star(x, y, 3000.0, 9.0 + 4.0 * rng.float()))
      4 => picture.add_star(star(x, y, 230.0))
      5 => picture.pixels[y * 330 + x] = 20_000
      6 => picture.add_star(own.moved(12.0, angle, 0.01))
      else => {}
    }

    if kind is 0 | 1 | 6 | 7 { picture.add_star(own) }
    if kind is 0 | 6 | 7 { fit.push((x, y)) }
  }

  picture.add_star(star(25, 85))
  picture.add_star(star(160, 230))
  most = 3 + rng.below(10)
  brightest = fit.map(((x, y)) => {
    around = List.filled_by(9, i => (x - 1 + i % 3, y - 1 + i / 3))
    around.min_by(((i, j)) => (-picture.at(i, j), j, i)) else panic("there are nine")
  })

  highest = brightest.sorted_by(((x, y)) => (-picture.at(x, y), y, x))
  expect picks_in(picture, most: most) == highest.first_items(most).sorted_by(((x, y)) => (y, x))
}

// The softer frame's stars are 1.4 times as wide, which is as soft as a kept frame can be.
fn are_picks_on_glow_true(seed: Int) -> Bool {
  var rng = random.new(seed)
  (x, y) = (200.0 + 20.0 * rng.float(), 50.0 + 20.0 * rng.float())
  (size, height) = (15.0 + 45.0 * rng.float(), 100.0 * (60.0).pow(rng.float()))
  nebula = synthetic.any_nebula(edit rng, x, y, size, height)
  [sharp, soft] = [3.0, 4.2].map(width => {
    var picture = synthetic.sky(260, 120, 10.0, seed)
    picture.add_glow((i, j) => if i < 170.0 { 0.0 } else { nebula.at(i, j) })
    for (i, j) in three + [(210, 60)] {
      picture.add_star(Spot { ..star(i, j), width, length: width })
    }

    picture
  }) else panic("there are two")

  radius = [6, 10, 16][rng.below(3)]
  picked = picks_in(sharp, radius) else panic("three stars are clear of the glow")
  expect three.all(one => picked.has(one))
  picked.all(((i, j)) => {
    plain.star_around(soft, Point { x: i, y: j }, radius, 10.0, 65_000) is :measured(shape)
      and shape.elongation() < 1.15
      and (shape.width / 4.2 - 1.0).abs() < 0.15
  })
}

// In these, a crest of glow lies right under the star and passes for its wings, which the rule for
// glow leaves out. README.md gives that limit. About one seed in 300 is like them, so a long search
// will find more.
const seeds_on_crests: List<Int> = [603, 619, 759, 3_096_597_446]

test "whatever glow a picked star is on, it reads true in a softer frame" (seed: u32) {
  set_time_limit(120s)
  expect are_picks_on_glow_true(seed) != seeds_on_crests.has(seed)
}

test "a star that's right on a crest of glow can be picked, and then misread" {
  for seed in seeds_on_crests { expect not are_picks_on_glow_true(seed) }
}

// A real star's light falls off as a Moffat profile does. These wings are as strong as any.
fn winged(x: F64, y: F64, width: F64) -> F64 {
  (1.0 + 1.278 * (x * x + y * y) / (width * width)).pow(-2.5)
}

// Draws the three stars on a slope, and one with wings at (210, 75). It also returns a radius, and
// the length of that star's trail.
fn any_winged_star(seed: Int) -> (Picture, Int, F64) {
  var rng = random.new(seed), picture = synthetic.sky(260, 150, 10.0, seed)
  radius = [6, 10, 16][rng.below(3)]
  (width, height) = (2.0 + 2.0 * rng.float(), [450.0, 2000.0, 20_000.0][rng.below(3)])
  (trail, angle) = ([0.0, 0.0, 1.5 * F64(radius) * rng.float()][rng.below(3)], 3.2 * rng.float())
  for (i, j) in three { picture.add_star(star(i, j, 5000.0, 4.0)) }
  picture.add_glow((x, y) => {
    along = (x - 210.0) * angle.cos() + (y - 75.0) * angle.sin()
    across = (y - 75.0) * angle.cos() - (x - 210.0) * angle.sin()
    height * winged(max(along.abs() - trail / 2.0, 0.0), across, width)
  })

  for i in 0..rng.below(4) {
    distance = 4.0 * width + trail / 2.0 + 5.0 * rng.float()
    picture.add_star(star(210, 75, height / 16.0, width).moved(distance, angle + 2.1 * F64(i), 1.0))
  }

  // The noise is read down the columns, so the slope is across them.
  slope = 40.0 * rng.float()
  picture.add_glow((x, _) => slope * x)
  (picture, radius, trail)
}

// The top of the slope may outshine the stars, so the saturation level is given.
fn expect_winged_star_picked(seed: Int) {
  (picture, radius, trail) = any_winged_star(seed)
  expect picks_in(picture, radius, saturation: 65_000) is some(picked)
    and picked.any(((x, y)) => F64(x - 210).hypot(F64(y - 75)) <= trail / 2.0 + 2.0)
}

test "a slope, wings, a trail and faint neighbors aren't uneven glow" (seed: u32) {
  set_time_limit(120s)
  expect_winged_star_picked(seed)
}

// README.md gives this as a limit.
test "five pixels of sky that tie for brightest pass for saturation, unless its level is given" {
  (picture, radius, _) = any_winged_star(46)
  top = picture.pixels.max() else panic("it has pixels")
  expect top < 11_000 and picture.pixels.count(pixel => pixel == top) == 5
  expect picks_in(picture, radius) is none
  expect_winged_star_picked(46)
}
