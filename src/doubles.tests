import random
import ./clipping { Clipping }
import ./plain
import ./synthetic { Picture, Spot }

// The sky's noise is 10.
fn finder_in(picture: Picture, radius: Radius) -> JumpFinder {
  black = plain.black_pixels_of(picture, 0)
  counts = Clipping { pixels: picture.pixels.size, saturated: 0, black }
  found = Stats { pixel_sum: 0, noise: 10.0, clipping: counts }
  JumpFinder(picture.bounds(), found, long_jumps(radius))
}

fn jump_in(picture: Picture, centers: [Point], radius: Radius) -> Int? {
  finder_in(picture, radius).jump_for_report(centers, part => picture.crop(part))
}

// Draws a row of stars, each with its own second images, and looks for a jump with a radius of 16.
fn jump_among(images: [List<(Int, Int)>]) -> Int? {
  var picture = synthetic.sky(120 * images.size, 120, 10.0), centers = List<Point>()
  for i, offsets in images {
    own = Spot { x: F64(120 * i + 60), y: 60.0, flux: 90_000.0, width: 3.0, length: 3.0 }
    picture.add_star(own)
    for (x, y) in offsets {
      picture.add_star(Spot { ..own, x: own.x + F64(x), y: own.y + F64(y), flux: 30_000.0 })
    }

    centers.push(Point { x: 120 * i + 60, y: 60 })
  }

  jump_in(picture, centers, 16)
}

fn stars_with(count: Int, offsets: [(Int, Int)]) -> List<List<(Int, Int)>> {
  List.filled(count, copy offsets)
}

test "a jump takes more than half of the stars and at least three, whichever they are" {
  (doubled, single, expected) =
    each((2, 0, none), (2, 1, none), (3, 2, some(22)), (3, 3, none), (4, 3, some(22)), (4, 4, none))
  (a, b) = (stars_with(doubled, [(22, 0)]), stars_with(single, []))
  expect jump_among(a + b) == expected and jump_among(b + a) == expected
}

test "a jump's offset is the same for each star, give or take 2 pixels" {
  expect jump_among([[(20, 0)], [(24, 0)], [(22, 2)]]) == 22
  expect jump_among([[(20, 0)], [(25, 0)], [(22, 0)]]) is none
  expect jump_among([[(22, 0)], [(22, 0)], [each((-22, 0), (0, 22))]]) is none
}

test "one star's many neighbors count once" {
  expect jump_among([[(30, 0), (34, 0)], [(32, 0)], []]) is none
}

test "a second image is beyond the radius, and at most 50 pixels away" {
  (offset, expected) = each(
    ((16, 0), none),
    ((0, -17), some(17)),
    ((14, 14), some(20)),
    ((-30, 40), some(50)),
    ((0, 50), some(50)),
    ((51, 0), none),
    ((40, 40), none),
  )

  expect jump_among(stars_with(3, [offset])) == expected
}

test "of two jumps, it's the one that more stars show, or else the shorter" {
  both = stars_with(3, [(0, -40), (25, 0)])
  expect jump_among(both) == 25
  expect jump_among(both + [[(0, -40)]]) == 40
}

// The second images are scattered, and only some stars have one, so many votes are close.
test "matches the plain version in a crowded field" (seed: u32) {
  set_time_limit(120s)
  var rng = random.new(seed), picture = synthetic.sky(150, 130, 10.0, seed), centers = List<Point>()
  (distance, angle, marked) = (5.0 + 48.0 * rng.float(), 6.3 * rng.float(), 3 + rng.below(5))
  for i in 0..marked + rng.below(20) {
    at = Point { x: 20 + rng.below(110), y: 20 + rng.below(90) }
    own = Spot {
      x: F64(at.x),
      y: F64(at.y),
      flux: 2e3 + 6e4 * rng.float(),
      width: 2.5,
      length: 3.0,
    }

    picture.add_star(own)
    second = own.moved(distance + 5.0 * rng.float(), angle, 0.1 + 0.4 * rng.float())
    if rng.chance(0.8) { picture.add_star(second) }
    if i < marked { centers.push(at) }
  }

  (radius, is_clipped) = (4 + rng.below(13), rng.chance(0.2))
  if is_clipped {
    for edit pixel in picture.pixels { pixel = pixel.saturating_sub(1005) }
  }

  expect jump_in(picture, centers, radius) == plain.jump_of(picture, centers, radius, 10.0, 0)
}

// Of five stars that are far apart, the first few have a second image. Some of those are marked.
test "second images that were taken for stars don't hide a jump" {
  (doubled, seconds) = each((5, 5), (5, 0), (3, 3), (3, 0), (2, 2))
  var picture = synthetic.sky(90, 560, 10.0), centers = List<Point>()
  for i in 0..5 {
    own = Spot { x: 30.0, y: F64(40 + 115 * i), flux: 5e4, width: 3.0, length: 3.0 }
    picture.add_star(own)
    centers.push(Point { x: 30, y: 40 + 115 * i })
    if i < doubled { picture.add_star(own.moved(30.0, 0.0, 0.8)) }
    if i < seconds { centers.push(Point { x: 60, y: 40 + 115 * i }) }
  }

  expect finder_in(picture, 8).is_doubled_for_choice(centers, part => picture.crop(part))
    == (doubled >= 3)
}

test "over a tenth of the pixels have to be black to hide the noise" {
  var picture = synthetic.flat(10, 10, 1000)
  black = each(10, 11)
  picture.pixels[..black].fill(0)
  expect (finder_in(picture, 8).noise is none) == (black == 11)
}
