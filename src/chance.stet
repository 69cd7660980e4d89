// Tells the marked stars from warm pixels, bumps of noise and other stars.
//
// Where those are many, some shift puts half of the marks on them by chance. What's measured then
// lies anywhere around the marks, where real stars line up with them. But marks may be rough, so
// stars that don't line up are still believed unless they're commonplace, or far too dim.
import ./exposure { Exposure }
import ./gauge { Sighting }
import ./patch { Radius }
import ./point { Point }
import ./rect { Rect }
import ./sharpness
import ./standard { Standard }
import ./star { Star }
import ./starfield { Starfield }

// Whether three quarters of the measured stars lie just as their marks do, to within a pixel, or a
// sixteenth of a long trail.
pub fn are_lined_up(seen: [Sighting], radius: Radius) -> Bool {
  offsets = seen.filter_map(one => one.offset())
  if offsets.size < 3 { return false }

  // Light that fills its patch is centered in it, wherever that is.
  (x, y) = (median(offsets.map(offset => offset.x)), median(offsets.map(offset => offset.y)))
  in_line = seen.count(one => {
    one.star is :measured(shape)
      and shape.width <= F64(radius)
      and one.offset() is some(own)
      and (own.x - x).hypot(own.y - y) <= max(1.0, shape.length / 16.0)
  })

  4 * in_line >= 3 * offsets.size
}

fn median(values: [F64]) -> F64 { values.sorted_by(value => value)[values.size / 2] }

// Several things in one patch are seldom as round as this, unless they fill it.
const max_round = 1.3

// This many places beside the marks are enough to compare with.
const max_beside = 64

// Whether something half as bright as the middle star is found beside the marks at least half as
// often as on them. `seen` has one for each mark, and `measure_at` looks for another.
pub fn are_commonplace<E>(
  seen: [Sighting],
  frame: Rect,
  radius: Radius,
  measure_at: fn(Point) -> Star fails E,
) -> Bool {
  (stars, places) = (seen.map(one => one.star), seen.map(one => one.place))
  if sharpness.of(stars) is some(shape)
      and shape.elongation <= max_round
      and shape.length() <= F64(radius) {
    return false
  }

  fluxes = stars.filter_map(one => one.flux())
  if fluxes.is_empty() { return false }

  least = median(fluxes) / 2.0
  marked = places.count(place => has_patch(frame, place, radius))
  on_marks = fluxes.count(flux => flux >= least)

  beside = places_beside(places, frame, radius)
  off_marks = beside.count(place => measure_at(place).flux() is some(flux) and flux >= least)
  off_marks >= 3 and 2 * off_marks * marked >= on_marks * beside.size
}

// Their patches are in the frame, and hold no mark.
fn places_beside(places: [Point], frame: Rect, radius: Radius) -> List<Point> {
  var beside = List<Point>()
  for round in 0..directions.size {
    for i, place in places {
      // Each mark starts another way, so that a trail or a second image meets few of these.
      (x, y) = directions[(i + round) % directions.size]
      other = Point { x: place.x + 3 * radius * x, y: place.y + 3 * radius * y }
      square = patch.area_around(other, radius)
      if frame.contains(square) and not places.any(mark => square.has(mark)) { beside.push(other) }
      if beside.size == max_beside { return beside }
    }
  }

  beside
}

const directions = [(1, 0), (1, 1), (0, 1), (-1, 1), (-1, 0), (-1, -1), (0, -1), (1, -1)]

fn has_patch(frame: Rect, center: Point, radius: Radius) -> Bool {
  frame.contains(patch.area_around(center, radius))
}

// Returns the exposures, less any stars that are too dim to be the marked ones.
pub fn without_dim_matches(
  exposures: [Exposure],
  radius: Radius,
  max_black: F64,
) -> List<Exposure> {
  // Nothing else about a frame changes, and stars that line up are never taken away.
  claim result.size == exposures.size
  claim every i in 0..result.size {
    identical(result[i], exposures[i])
      or (not exposures[i].stars.is_lined_up
        and identical(result[i], Exposure { ..exposures[i], stars: result[i].stars })
        and result[i].stars.jump is none
        and not result[i].stars.is_lined_up
        and result[i].stars.stars.size == exposures[i].stars.stars.size
        and every one in result[i].stars.stars { one is :missing })
  }

  var standards = Map<Text, Standard>()
  for filter, members in exposures.group_by(one => one.filter) {
    // Chance matches may be most of the night.
    sure =
      members.filter(one => one.stars.is_lined_up and not one.stats.clipping.is_clipped(max_black))
    standards[filter] = Standard(if sure.is_empty() { members } else { sure }, max_black)
  }

  exposures.map(one => {
    if one.stars.is_lined_up or not is_too_dim(one, standards[one.filter], radius) { return one }

    Exposure { ..one, stars: Starfield(starfield.lost(one.stars.marked())) }
  })
}

// Haze dims all of the marked stars alike, where other things each have a share of their own. A
// star that's doubled, or reaches across its patch, may have most of its light outside.
table min_light(is_even: Bool, spills: Bool) -> F64 {
  false | _     => 0.7
  true  | false => 0.2
  true  | true  => 0.04
}

// The light is even if two thirds of the stars' shares are within this factor of the middle one.
const even_factor = 1.25

fn is_too_dim(frame: Exposure, best: Standard, radius: Radius) -> Bool {
  light = best.transparency(frame) else return false
  shares = best.shares_of_light(frame)
  even = shares.count(share => light / even_factor <= share <= light * even_factor)
  light < min_light(3 * even >= 2 * shares.size, is_spilled(frame, radius))
}

// Several things in a patch may look doubled or long too. But they aren't round, and where they
// aren't commonplace, many other patches are empty.
fn is_spilled(frame: Exposure, radius: Radius) -> Bool {
  shape = frame.stars.sharpness else return false
  if shape.elongation <= max_round {
    return frame.stars.jump is not none or shape.length() > F64(radius)
  }

  frame.stars.jump is none
    and shape.length() > 1.5 * F64(radius)
    and 3 * frame.stars.measured() > 2 * frame.stars.marked()
}
