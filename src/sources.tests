import random
import ./synthetic { Picture, Spot }

const own = Spot { x: 60.2, y: 45.3, flux: 100_000.0, width: 3.0, length: 3.0 }

const empty_sky = synthetic.sky(150, 90, 10.0)

fn sources_in(picture: Picture) -> List<Source> {
  area = picture.bounds()
  find(canvas.of(area, picture.pixels), area, 16, 10.0, 300)
}

fn places_in(picture: Picture) -> List<(Int, Int)> {
  sources_in(picture).map(source => (source.at.x, source.at.y))
}

test "finds a star at its brightest pixel in any column, up to the margin" {
  (x, y) = (each(2, 3, 33, 34, 97, 98, 129, 130, 131, 132, 147), each(2, 45, 87))
  expect places_in(empty_sky.with_stars([Spot { ..own, x: F64(x) + 0.2, y: F64(y) }])) == [(x, y)]
}

test "a peak may be exactly the least height above the sky" {
  var picture = synthetic.flat(60, 50, 1000)
  picture.add_star(Spot { ..own, x: 30.0, y: 25.0, flux: 2900.0 })
  level = each(u16(1299), u16(1300))
  picture.pixels[25 * 60 + 30] = level
  expect sources_in(picture).map(source => source.height()) == List.filled(Int(level == 1300), 300)
}

test "of equal pixels, the peak is the one with the lower y, and then x" {
  var picture = empty_sky.with_stars([Spot { ..own, x: 60.0, y: 45.0, flux: 3e6 }])
  first = picture.pixels.find(65_535) else panic("it's saturated")
  expect places_in(picture) == [(first % 150, first / 150)]
}

test "a width is along the short axis, however long the star is" {
  (width, ratio) = (each(2.0, 3.0, 6.0), each(1.0, 2.5))
  [found] = sources_in(empty_sky.with_stars([
    Spot { ..own, width, length: ratio * width, angle: 0.7 },
  ])) else panic("expected one source")
  expect (found.width / width.hypot(1.67) - 1.0).abs() < 0.12
}

test "a trail or a ring is one source, and a satellite's trail is none" {
  angle = each(0.0, 0.5, 1.57)
  trail = List.filled_by(80, i => own.moved(F64(i) * 0.5 - 20.0, angle, 0.02))
  expect sources_in(empty_sky.with_stars(trail)).size == 1

  ring = List.filled_by(60, i => own.moved(7.0, F64(i) * 0.1047, 0.03))
  expect sources_in(empty_sky.with_stars(ring)).size == 1

  satellite = List.filled_by(400, i => own.moved(F64(i) * 0.5 - 100.0, angle / 4.0, 0.02))
  expect places_in(empty_sky.with_stars(satellite)) == []
}

test "two stars are told apart if the light between them falls to half" {
  expect places_in(empty_sky.with_stars([own, own.moved(7.0, 0.0, 0.5)])) == [(60, 45), (67, 45)]
  expect places_in(empty_sky.with_stars([own, own.moved(4.0, 0.0, 0.5)])) == [(60, 45)]
}

test "hot pixels and a bad column aren't sources, and don't hide one" {
  var picture = empty_sky.with_stars([own])
  for (x, y) in [(20, 20), (100, 30), (101, 30), (100, 70), (100, 71), (62, 45)] {
    picture.pixels[y * 150 + x] = 40_000
  }

  for y in 10..40 { picture.pixels[y * 150 + 120] = 9000 }
  expect places_in(picture) == [(60, 45)]
}

test "a sloping sky, a color sensor's pattern and a blank border aren't sources" {
  var picture = empty_sky.with_stars([own])
  for i, edit pixel in picture.pixels { pixel += u16(3 * (i / 150) + 600 * (i % 2)) }
  picture.pixels[..12 * 150].fill(0)
  picture.pixels[8 * 150 + 70] = 500
  expect places_in(picture) == [(60, 45)]
}

test "a star that only one color sees is found under the others' brighter sky" {
  var picture = empty_sky.with_stars([Spot { ..own, x: 60.0, y: 44.0, flux: 5000.0 }])
  for i, edit pixel in picture.pixels {
    if i % 2 == 1 or i / 150 % 2 == 1 { pixel = 2000 }
  }

  expect places_in(picture) == [(60, 44)]
}

test "a ring is no wider than the disk that its light would fill" {
  ring = List.filled_by(60, i => own.moved(6.0, F64(i) * 0.1047, 0.03))
  expect sources_in(empty_sky.with_stars(ring)) is [found] and 11.0 < found.width < 14.0
}

test "a hot pixel on a galaxy or on a satellite's trail isn't a star" {
  var galaxy = empty_sky.with_stars([Spot { ..own, flux: 800_000.0, width: 12.0, length: 12.0 }])
  galaxy.pixels[44 * 150 + 62] += 18_000
  expect sources_in(galaxy) is [found] and found.width > 10.0

  var trail =
    empty_sky.with_stars(List.filled_by(400, i => own.moved(F64(i) * 0.5 - 100.0, 0.0, 0.2)))
  trail.pixels[45 * 150 + 62] += 40_000
  expect places_in(trail) == []
}

// Where the colors' skies differ, another of the star's pixels may be the brightest.
test "a star is found on any even slope, and its height is its own" (seed: u32) {
  var rng = random.new(seed)
  level = empty_sky.with_stars([
    Spot { ..own, length: 3.0 + 6.0 * rng.float(), angle: 3.2 * rng.float() },
  ])
  found = sources_in(level.tilted(edit rng, 200.0))
  expect found is [one] and (one.height() - (level.at(one.at.x, one.at.y) - 1000)).abs() <= 5
}
