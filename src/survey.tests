import random
import ./synthetic { Picture }

fn survey_of(picture: Picture, saturation: Level) -> Survey {
  var survey = Survey(picture.width, saturation)
  for band in picture.pixel_bytes().chunks(band_rows * picture.width * 2) { survey.add_band(band) }
  survey
}

// The plain version, which looks at one pixel at a time.
fn expect_plain_answers(picture: Picture, saturation: Level) {
  var totals = Totals {}
  for pixel in picture.pixels {
    totals.sum += pixel
    if pixel >= saturation { totals.saturated += 1 }
    if pixel > totals.brightest { totals.brightest = pixel }
  }

  var gaps = List<u16>()
  for y in 0..picture.height - 2 by 32 {
    for x in 0..picture.width {
      gaps.push(u16((picture.at(x, y) - picture.at(x, y + 2)).abs()))
    }
  }

  survey = survey_of(picture, saturation)
  expect survey.totals == totals
  expect survey.gaps == gaps
}

type Width = Int where 1 <= it <= 300
type Height = Int where 1 <= it <= 70

test "matches the plain version" (width: Width, height: Height, saturation: Level, seed: u32) {
  var rng = random.new(seed)
  edges: List<u16> = [0, 255, 256, 32767, 32768, 65535, saturation, saturation -% 1]
  var picture = synthetic.flat(width, height, 0)
  for edit pixel in picture.pixels {
    pixel = if rng.chance(0.5) { edges[rng.below(edges.size)] } else { u16.wrap(rng.next()) }
  }

  expect_plain_answers(picture, saturation)
}

test "no lane overflows on the largest sums and gaps" {
  var picture = synthetic.flat(each(128, 333), each(64, 95), each(255, 65535))
  if each(false, true) {
    for i, edit pixel in picture.pixels {
      if i / picture.width % 4 < 2 { pixel = 0 }
    }
  }

  expect_plain_answers(picture, each(0, 65535))
}

test "the clipped mean matches the plain version" (gaps: List<u16>, limit: u16) {
  kept = gaps.filter(gap => gap <= limit)
  if not kept.is_empty() {
    expect mean_up_to(gaps, limit) == F64(kept.sum(gap => Int(gap))) / F64(kept.size)
  }
}

expect mean_up_to(List.filled(200_000, u16(65535)), 65535) == 65535.0

test "the noise isn't raised by a gradient, a color pattern or a crowd of stars" {
  var rng = random.new(1), picture = synthetic.flat(1000, 160, 0)
  for i, edit pixel in picture.pixels {
    (x, y) = (i % 1000, i / 1000)
    color = if x % 2 == 0 and y % 2 == 0 { 800.0 } else { 0.0 }
    star = if x % 32 < 3 and y % 32 < 2 { 30_000.0 * rng.float() } else { 0.0 }
    pixel = synthetic.exposed(1000.0 + F64(x + y) + color + star + 20.0 * rng.normal())
  }

  expect survey_of(picture, 65535).noise() is some(noise) and (noise - 20.0).abs() < 0.6
}

test "a flat frame has some noise, and one of two rows can't show any" {
  expect survey_of(synthetic.flat(1, 3, 7), 9).noise() == rounding_noise
  expect survey_of(synthetic.flat(99, 2, 7), 9).noise() is none
}
