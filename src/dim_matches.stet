// Takes away stars that are too dim to be the marked ones. Unlike the tests in chance.stet, this
// needs the whole night, so it comes between measuring the frames and judging them.
import ./chance
import ./exposure { Exposure }
import ./patch { Radius }
import ./standard { Standard }
import ./starfield { Starfield }

// Returns the exposures, less any stars that are too dim to be the marked ones.
pub fn remove(exposures: [Exposure], radius: Radius, max_black: F64) -> List<Exposure> {
  // Nothing else about a frame changes, and stars that line up are never taken away.
  claim result.size == exposures.size
  claim every i in 0..result.size {
    identical(result[i], exposures[i])
      or (not exposures[i].stars.is_lined_up
        and identical(result[i], Exposure { ..exposures[i], stars: result[i].stars })
        and result[i].stars.jump is none
        and not result[i].stars.is_lined_up
        and result[i].stars.stars.size == exposures[i].stars.stars.size
        and every one in result[i].stars.stars { one is :missing })
  }

  standards = standard.by_filter(witnesses(exposures, max_black), max_black)
  exposures.map(one => {
    if one.stars.is_lined_up or not is_too_dim(one, standards[one.filter], radius) { return one }

    Exposure { ..one, stars: Starfield(starfield.lost(one.stars.marked())) }
  })
}

// Returns the frames that show how bright the marked stars are. Chance matches may be most of the
// night, so those are just the ones that surely have the stars, if their filter has any.
fn witnesses(exposures: [Exposure], max_black: F64) -> List<Exposure> {
  sure_filters = Set.of(exposures.filter_map(one => {
    if is_sure(one, max_black) { one.filter } else { none }
  }))

  exposures.filter(one => is_sure(one, max_black) or not sure_filters.has(one.filter))
}

fn is_sure(frame: Exposure, max_black: F64) -> Bool {
  frame.stars.is_lined_up and not frame.stats.clipping.is_clipped(max_black)
}

fn is_too_dim(frame: Exposure, best: Standard, radius: Radius) -> Bool {
  light = best.transparency(frame) else return false
  light < min_light(is_even(best.shares_of_light(frame), light), is_spilled(frame.stars, radius))
}

// Haze dims all of the marked stars alike, where other things each have a share of their own. A
// star that's doubled, or reaches across its patch, may have most of its light outside.
table min_light(even: Bool, spilled: Bool) -> F64 {
  false | _     => 0.7
  true  | false => 0.2
  true  | true  => 0.04
}

// A star's share of its best light is like the middle one if it's within this factor of it.
const like_factor = 1.25

// Whether two thirds of the shares are.
fn is_even(shares: [F64], middle: F64) -> Bool {
  alike = shares.count(share => middle / like_factor <= share <= middle * like_factor)
  3 * alike >= 2 * shares.size
}

// A trail reaches across its patch if it's over this many radii long.
const long_trail_radii = 1.5

// Several things in a patch may look doubled or long too. But they aren't round, and where they
// aren't commonplace, many other patches are empty.
fn is_spilled(stars: Starfield, radius: Radius) -> Bool {
  shape = stars.sharpness else return false
  is_doubled = stars.jump is not none
  if chance.is_round(shape) { return is_doubled or shape.length() > F64(radius) }

  is_long_trail = not is_doubled and shape.length() > long_trail_radii * F64(radius)
  is_long_trail and are_over_two_thirds_measured(stars)
}

fn are_over_two_thirds_measured(stars: Starfield) -> Bool {
  3 * stars.measured() > 2 * stars.marked()
}
