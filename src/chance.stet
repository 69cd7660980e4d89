// Tells the marked stars from warm pixels, bumps of noise and other stars.
//
// Where those are many, some shift puts half of the marks on them by chance. What's measured then
// lies anywhere around the marks, where real stars line up with them. But marks may be rough, so
// stars that don't line up are still believed unless they're commonplace, or dim_matches.stet
// finds them far too dim.
import ./gauge { Sighting }
import ./patch { Radius }
import ./point { Point }
import ./rect { Rect }
import ./sharpness { Sharpness }
import ./star { Star }

// Fewer things than this may do anything by chance.
const min_evidence = 3

// Stars line up if this share of the measured ones are in line.
const lined_up_share = 0.75

// One is in line to within this many pixels, or this share of a long trail's length.
const max_stray = 1.0
const max_stray_of_length = 1.0 / 16.0

// Whether the stars lie just as their marks do.
pub fn are_lined_up(seen: [Sighting], radius: Radius) -> Bool {
  offsets = seen.filter_map(one => one.offset())
  if offsets.size < min_evidence { return false }

  // Light that fills its patch is centered in it, wherever that is.
  (x, y) = (median(offsets.map(offset => offset.x)), median(offsets.map(offset => offset.y)))
  in_line = seen.count(one => {
    one.star is :measured(shape)
      and shape.width <= F64(radius)
      and one.offset() is some(own)
      and (own.x - x).hypot(own.y - y) <= max(max_stray, max_stray_of_length * shape.length)
  })

  F64(in_line) >= lined_up_share * F64(offsets.size)
}

fn median(values: [F64]) -> F64 { values.sorted_by(value => value)[values.size / 2] }

// Several things in one patch are seldom as round as this, unless they fill it.
const max_round = 1.3

pub fn is_round(shape: Sharpness) -> Bool { shape.elongation <= max_round }

// A patch rivals the stars if it has this share of the middle one's light.
const rival_share = 0.5

// Real stars make that over this many times as likely on the marks as beside them.
const min_contrast = 2

// Whether what's on the marks is found about as easily beside them. `seen` has one for each mark,
// and `measure_at` looks for another.
pub fn are_commonplace<E>(
  seen: [Sighting],
  frame: Rect,
  radius: Radius,
  measure_at: fn(Point) -> Star fails E,
) -> Bool {
  (stars, places) = (seen.map(one => one.star), seen.map(one => one.place))
  if sharpness.of(stars) is some(shape) and is_round(shape) and shape.length() <= F64(radius) {
    return false
  }

  fluxes = stars.filter_map(one => one.flux())
  if fluxes.is_empty() { return false }

  least = rival_share * median(fluxes)
  marked = places.count(place => frame.contains(patch.area_around(place, radius)))
  on_marks = fluxes.count(flux => flux >= least)

  beside = places_beside(places, frame, radius)
  off_marks = beside.count(place => measure_at(place).flux() is some(flux) and flux >= least)
  off_marks >= min_evidence and on_marks * beside.size <= min_contrast * off_marks * marked
}

// This many places are enough to compare with. Each is this many radii from a mark.
const max_beside = 64
const radii_beside = 3

// Their patches are in the frame, and hold no mark.
fn places_beside(places: [Point], frame: Rect, radius: Radius) -> List<Point> {
  step = radii_beside * radius
  var beside = List<Point>()
  for round in 0..directions.size {
    for i, place in places {
      // Each mark starts another way, so that a trail or a second image meets few of these.
      (x, y) = directions[(i + round) % directions.size]
      other = Point { x: place.x + step * x, y: place.y + step * y }
      square = patch.area_around(other, radius)
      if frame.contains(square) and not places.any(mark => square.has(mark)) { beside.push(other) }
      if beside.size == max_beside { return beside }
    }
  }

  beside
}

const directions = [(1, 0), (1, 1), (0, 1), (-1, 1), (-1, 0), (-1, -1), (0, -1), (1, -1)]
