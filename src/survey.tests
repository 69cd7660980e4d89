import random
import ./plain
import ./synthetic { Picture }

// The plain version looks at one pixel at a time.
fn expect_plain_answers(picture: Picture, zero: Zero, given: u16?, band_bytes: Int = 1 << 20) {
  var survey = Survey(zero, given, none)
  picture.sweep(band_bytes, latest => survey.add(latest.band()))

  saturation = plain.saturation_of(picture, zero, given)
  expect survey.saturation() == saturation
  expect survey.sum == picture.pixels.sum(pixel => Int(pixel))
  expect survey.saturated() == picture.pixels.count(pixel => pixel >= saturation)
  expect survey.black() == plain.black_pixels_of(picture, zero)
  expect survey.brightest == picture.pixels.max()
}

type Width = Int where 1 <= it <= 300
type Height = Int where 1 <= it <= 70

test "the totals match the plain version's" (
  width: Width,
  height: Height,
  saturation: Level,
  seed: u32,
) {
  var rng = random.new(seed)
  edges: List<u16> = [0, 255, 256, 32767, 32768, 65535, saturation, saturation -% 1]
  var picture = synthetic.flat(width, height, 0)
  for edit pixel in picture.pixels {
    pixel = if rng.chance(0.5) { edges[rng.below(edges.size)] } else { u16.wrap(rng.next()) }
  }

  expect_plain_answers(picture, 0, saturation, rng.below(50_000))
}

test "no lane overflows on the largest and smallest sums" {
  var picture = synthetic.flat(each(128, 333), each(64, 95), each(0, 255, 65535))
  if each(false, true) {
    for i, edit pixel in picture.pixels {
      if i / picture.width % 4 < 2 { pixel = 0 }
    }
  }

  expect_plain_answers(picture, 0, each(some(u16(0)), some(u16(65535))))
}

type Step = Int where 0 <= it < 8

test "a ceiling only counts if no later band is brighter" (steps: [Step; 6], is_signed: Bool) {
  zero: Zero = if is_signed { 32768 } else { 0 }
  levels: List<u16> = [7, 255, 256, 1023, 4095, 16_383, 65_000 - zero, 65_535 - zero]
  pixels = List.filled_by(48, y => zero + levels[steps[y / 8]] - u16(y % 2))
  expect_plain_answers(Picture { width: 1, height: 48, pixels }, zero, none, 0)
}

test "five pixels make a flat top, in however many bands, unless the frame is dark" {
  (top, count) = (each(u16(254), u16(256), u16(15_000)), each(4, 5))
  pixels = List.filled_by(48, y => if y % 10 == 0 and y / 10 < count { top } else { u16(y) })
  var survey = Survey(0, none, each(none, some(u16(15_001))))
  Picture { width: 1, height: 48, pixels }.sweep(0, latest => survey.add(latest.band()))
  expect survey.saturated() == if top > 255 and count == 5 { 5 } else { 0 }
}

test "pixels at 0 ADU aren't black if one anywhere is lower" {
  var picture = synthetic.flat(70, 40, 32_769)
  for at in 0..picture.pixels.size by 3 { picture.pixels[at] = 32_768 }
  lower = each(none, some(1), some(1400), some(2798))
  if lower is some(at) { picture.pixels[at] = 32_767 }

  var survey = Survey(32_768, none, none)
  picture.sweep(0, latest => survey.add(latest.band()))
  expect survey.black() == if lower is none { 934 } else { 0 }
}
