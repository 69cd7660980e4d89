import random
import ./point { Point }

const frame = Rect { left: 0, top: 0, width: 200, height: 95 }

fn source(x: Int, y: Int, height: Int = 8000, width: F64 = 3.0) -> Source {
  Source { at: Point { x, y }, level: u16(1000 + height), sky: 1000, width }
}

// The radius is 10, and pixels saturate 40,000 above the sky.
fn hopefuls_of(found: [Source]) -> List<(Int, Int)> {
  shown = found.sorted_by(one => (one.at.y, one.at.x))
  Rules(shown, frame, 10, 41_000).hopefuls(shown).map(one => (one.at.x, one.at.y))
}

fn is_hopeful(own: Source, others: [Source] = []) -> Bool {
  hopefuls_of(others + [own]).has((own.at.x, own.at.y))
}

expect [10.0, 10.01, 0.29].map(noise => least_shown(noise)) == [300, 301, 9]

test "a peak has to be less than halfway to saturation" {
  expect is_hopeful(source(50, 50, 19_999)) and not is_hopeful(source(50, 50, 20_000))
}

test "a star has to be outside the outer tenth on every side" {
  expect [19, 20, 179, 180].map(x => is_hopeful(source(x, 50))) == [false, true, true, false]
  expect [9, 10, 84, 85].map(y => is_hopeful(source(50, y))) == [false, true, true, false]
}

test "a neighbor counts within twice the radius, and over an eighth as high" {
  own = source(50, 50)
  (x, y) = each((20, 0), (0, 20), (0, -20), (-12, 16))
  expect not is_hopeful(own, [source(50 + x, 50 + y, 1001)])
  expect is_hopeful(own, [source(50 + x, 50 + y, 1000)])
  expect is_hopeful(own, [source(50 + x + x.sign(), 50 + y + y.sign())])
}

test "a galaxy is neither chosen nor a neighbor, but a wide saturated star is a neighbor" {
  stars = [source(50, 50), source(100, 50)]
  expect hopefuls_of(stars + [source(60, 50, width: 6.1)]) == [(50, 50), (100, 50)]
  expect hopefuls_of(stars + [source(60, 50, width: 6.0)]) == [(100, 50)]
  expect hopefuls_of(stars + [source(60, 50, 40_000, 12.0)]) == [(100, 50)]
}

test "blurred stars are still stars, but galaxies wider than the radius never are" {
  expect hopefuls_of([30, 80, 130].map(x => source(x, 50, width: 10.0))).size == 3
  expect hopefuls_of([30, 80, 130].map(x => source(x, 50, width: 10.1))) == []
}

test "the highest peak comes first, and then the lower y and x" {
  expect hopefuls_of([source(150, 20), source(30, 60), source(90, 20), source(90, 80, 8001)])
    == [(90, 80), (90, 20), (150, 20), (30, 60)]
}

test "the glow under each star changes no star's rank" (seed: u32) {
  var rng = random.new(seed)
  level = List.filled_by(12, i => source(30 + i % 4 * 40, 20 + i / 4 * 25, 900 + rng.below(6)))
  glowing = level.map(one => {
    glow = u16(rng.below(20_000))
    Source { ..one, level: one.level + glow, sky: one.sky + glow }
  })

  expect hopefuls_of(level).size == 12 and hopefuls_of(glowing) == hopefuls_of(level)
}
