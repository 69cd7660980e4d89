import random
import ./rounding { rounded }
import ./synthetic { Picture, Spot }

const own = Spot { x: 60.2, y: 45.4, flux: 100_000.0, width: 3.0, length: 3.0 }

const empty_sky = synthetic.sky(121, 90, 10.0)

// Returns the offsets in whole pixels, from top to bottom.
fn offsets_in(picture: Picture) -> List<(Int, Int)> {
  window = Rect { left: 500, top: 700, width: picture.width, height: picture.height }
  offsets(picture.pixels, window, Point { x: 560, y: 745 }, 16, 10.0)
    .map(offset => (rounded(offset.x), rounded(offset.y)))
}

fn beside(x: F64, y: F64, share: F64) -> Spot {
  Spot { ..own, x: own.x + x, y: own.y + y, flux: own.flux * share }
}

test "finds each image that's over an eighth as bright, even a saturated one" {
  others = [beside(-40.0, -20.0, 0.13), beside(22.0, 0.0, 0.12), beside(30.0, 25.0, 50.0)]
  expect offsets_in(empty_sky.with_stars([own])) == []
  expect offsets_in(empty_sky.with_stars(others + [own])) == [(-40, -20), (30, 25)]
}

test "either image of a patch may be the star" {
  expect offsets_in(empty_sky.with_stars([own, beside(14.0, 14.0, 1.0)])) == [(14, 14), (-14, -14)]
}

test "a trail or a ring is one image, and so is its double" {
  is_ring = each(false, true)
  spots = List.filled_by(60, i => {
    if is_ring { own.moved(9.0, F64(i) * 0.1047, 0.1) } else { own.moved(F64(i) * 0.5, 0.0, 0.1) }
  })

  expect offsets_in(empty_sky.with_stars(spots)) == []
  doubles = spots.map(spot => Spot { ..spot, y: spot.y - 28.0, flux: spot.flux / 3.0 })
  expect offsets_in(empty_sky.with_stars(spots + doubles)) == [(0, -28)]
}

test "a faint streak doesn't join two images, and a bright one does" {
  (share, expected) = each((0.02, 1), (0.12, 0))
  streak = List.filled_by(26, i => beside(F64(i), 0.0, share))
  expect offsets_in(empty_sky.with_stars(streak + [own, beside(26.0, 0.0, 0.4)])).size == expected
}

test "a hot pixel, a sloping sky and a color sensor's pattern aren't images" {
  faint = Spot { ..own, flux: 3000.0 }
  var picture = empty_sky.with_stars([faint, faint.moved(30.0, 0.0, 0.5)])
  for i, edit pixel in picture.pixels { pixel += u16(i / 121 + 300 * (i % 121 % 2)) }
  picture.pixels[20 * 121 + 30] = 40_000
  expect offsets_in(picture) == [(30, 0)]
}

test "an image that the window cuts off isn't placed" {
  expect offsets_in(empty_sky.with_stars([own, beside(0.0, -44.0, 1.0), beside(0.0, 39.0, 1.0)]))
    == [(0, 39)]
}

test "no even slope hides an image or moves one" (seed: u32) {
  var rng = random.new(seed)
  level = empty_sky.with_stars([own, own.moved(17.0 + 20.0 * rng.float(), 6.3 * rng.float(), 0.14)])
  expect offsets_in(level).size > 0
  expect offsets_in(level.tilted(edit rng, 200.0)) == offsets_in(level)
}

// The glow may be higher than the star, but it's smooth where the star is measured.
test "no broad glow hides an image or moves one, however it bends" (seed: u32) {
  var rng = random.new(seed)
  faint = Spot { ..own, flux: 20_000.0 }
  var picture =
    empty_sky.with_stars([faint, faint.moved(17.0 + 20.0 * rng.float(), 6.3 * rng.float(), 0.25)])
  expected = offsets_in(picture)
  (size, height) = (90.0 + 200.0 * rng.float(), 3000.0 * rng.float())
  nebula = synthetic.any_nebula(edit rng, 240.0 * rng.float() - 60.0, 45.0, size, height)
  picture.add_glow((x, y) => nebula.at(x, y))
  found = offsets_in(picture)
  expect expected.size > 0
  for (x, y) in expected {
    expect found.any(((i, j)) => max((i - x).abs(), (j - y).abs()) <= 1)
  }
}
