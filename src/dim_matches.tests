import random
import ./nights { Weather, any_night, exposure_under, exposures_under, field_of }
import ./star { Shape, Star }

// A frame whose four stars don't line up, and have these shares of their usual light.
fn astray(shares: [F64], width: F64 = 2.0, length: F64 = 2.0, jump: Int? = none) -> Exposure {
  stars =
    shares.map(share => Star.measured(Shape { x: 0.0, y: 0.0, width, length, flux: 1e5 * share }))
  Exposure { ..exposure_under(), stars: field_of(stars, is_lined_up: false, jump: jump) }
}

fn is_lost(frame: Exposure) -> Bool {
  remove([frame] + exposures_under(3), 16, 0.1)[0].stars.measured() == 0
}

test "stars that line up are believed however dim, and others down to a fifth of their light" {
  expect not is_lost(exposure_under(Weather { flux: 1.0 }))
  expect not is_lost(astray([0.2; 4])) and is_lost(astray([0.19; 4]))
}

test "uneven light has to be nearly whole" {
  expect is_lost(astray([0.2, 0.69, 0.69, 1.5])) and not is_lost(astray([0.2, 0.71, 0.71, 1.5]))
}

test "doubled, very soft and very long stars may have less" {
  light = each(0.03, 0.05)
  expect is_lost(astray([light; 4], jump: 20)) == (light < 0.04)
  expect is_lost(astray([light; 4], 17.0, 17.0)) == (light < 0.04)
  expect is_lost(astray([light; 4], 2.0, 25.0)) == (light < 0.04)
}

test "one frame with the stars is enough, however many are without them" {
  night = remove(List.filled(30, astray([0.1; 4])) + exposures_under(1), 16, 0.1)
  expect night.map(frame => frame.stars.measured()) == List.filled(30, 0) + [4]
}

test "a frame that's over a tenth saturated loses no other its stars" (seed: u32) {
  var rng = random.new(seed), night = any_night(seed)
  for edit frame in night {
    frame.stars.is_lined_up = rng.chance(0.2)
    frame.duration = [1s, 45s, 120s][rng.below(3)]
    frame.stats.clipping.saturated = frame.stats.clipping.pixels / 10 + rng.below(2)
  }

  others = night.filter(frame => 10 * frame.stats.clipping.saturated <= frame.stats.clipping.pixels)
  expect remove(night, 16, 0.1)
      .filter(frame => 10 * frame.stats.clipping.saturated <= frame.stats.clipping.pixels)
      .map(frame => frame.stars.measured())
    == remove(others, 16, 0.1).map(frame => frame.stars.measured())
}
