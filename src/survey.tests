import random
import ./synthetic { Picture }

fn survey_of(picture: Picture, saturation: Level) -> Survey {
  var survey = Survey(picture.width, saturation)
  for band in picture.pixel_bytes().chunks(tile_side * picture.width * 2) { survey.add_band(band) }
  survey
}

// The plain version, which looks at one pixel at a time.
fn expect_plain_answers(picture: Picture, saturation: Level) {
  var totals = Totals {}
  for pixel in picture.pixels {
    totals.sum += pixel
    if pixel >= saturation { totals.saturated += 1 }
    if pixel > totals.brightest { totals.brightest = pixel }
  }

  var sums = List<u32>(), differences = List<u32>()
  for top in 0..picture.height - 31 by 32 {
    for left in 0..picture.width - 31 by 32 {
      var sum = 0, difference = 0
      for y in top..top + 32 {
        for x in left..left + 32 {
          sum += picture.at(x, y)
          if y % 4 < 2 {
            difference += (picture.at(x, y) - picture.at(x, y + 2)).abs()
          }
        }
      }

      sums.push(u32(sum))
      differences.push(u32(difference))
    }
  }

  survey = survey_of(picture, saturation)
  expect survey.totals == totals
  expect survey.tile_sums == sums
  expect survey.tile_differences == differences
}

type Side = Int where 1 <= it <= 100

test "matches the plain version" (width: Side, height: Side, saturation: Level, seed: u32) {
  var rng = random.new(seed)
  edges: List<u16> = [0, 255, 256, 32767, 32768, 65535, saturation, saturation -% 1]
  var picture = synthetic.flat(width, height, 0)
  for edit pixel in picture.pixels {
    pixel = if rng.chance(0.5) { edges[rng.below(edges.size)] } else { u16.wrap(rng.next()) }
  }

  expect_plain_answers(picture, saturation)
}

test "no lane overflows on the largest sums and differences" {
  var picture = synthetic.flat(each(64, 95), each(64, 95), 65535)
  if each(false, true) {
    for i, edit pixel in picture.pixels {
      if i / picture.width % 4 < 2 { pixel = 0 }
    }
  }

  expect_plain_answers(picture, each(0, 65535))
}

test "the noise isn't raised by a gradient, a color pattern or a star" {
  var rng = random.new(1), picture = synthetic.flat(160, 160, 0)
  for i, edit pixel in picture.pixels {
    (x, y) = (i % 160, i / 160)
    color = if x % 2 == 0 and y % 2 == 0 { 800.0 } else { 0.0 }
    star = if 40 <= x < 46 and 40 <= y < 46 { 30_000.0 } else { 0.0 }
    pixel = synthetic.exposed(1000.0 + F64(x + y) + color + star + 20.0 * rng.normal())
  }

  var survey = survey_of(picture, 65535)
  background = survey.background() else panic("it has 25 tiles")
  expect (background.noise - 20.0).abs() < 0.6
  expect (background.level - 1359.0).abs() < 5.0
}

test "a flat frame has some noise, and a tiny one has no background" {
  var flat = survey_of(synthetic.flat(32, 32, 7), 9), tiny = survey_of(synthetic.flat(31, 99, 7), 9)
  expect flat.background() == Background { level: 7.0, noise: rounding_noise }
  expect tiny.background() is none
}
