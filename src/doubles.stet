// Tells whether the mount jumped during an exposure. That gives every star a second image at the
// same offset, where real neighbors lie at differing ones.
import ./clipping { Clipping }
import ./companions { Offset }
import ./drift { Drift, Side }
import ./fits { Level }
import ./patch { Radius }
import ./point { Point }
import ./rect { Rect, square_around }
import ./rounding { rounded }

// Distances are rounded to whole pixels before they're compared with this or with the radius.
const max_jump = 50

// The window around a star has room for the whole of a wide image that's as far off as that.
pub const reach = max_jump + 10

// An image may be this many pixels from the offset that the stars share.
const tolerance = 2

const min_stars = 3

// Clearing a sound frame takes half of its stars, and one more for each that agrees by chance.
const spare_marks = 6

// Returns the marks whose windows are worth cutting out as a frame is read. They're its lowest,
// since the drift has been guessed by the time that those pass. `by_row` has all of them, from the
// top.
pub fn watched(by_row: [Point], guess: Drift?, radius: Radius) -> [Point] {
  count = if radius < max_jump { by_row.size / 2 + spare_marks } else { 0 }
  if guess?.side == Side.flipped { by_row.first_items(count) } else { by_row.last_items(count) }
}

// Returns how many pixels apart the images are, if the stars are doubled. `centers` has that of
// each measured star's patch, and `read` returns a part of the frame, row by row. `noise` is none
// if the sky is clipped.
pub fn jump<E>(
  centers: [Point],
  frame: Rect,
  radius: Radius,
  noise: F64?,
  read: fn(Rect) -> List<Level> fails E,
) -> Int? {
  if radius >= max_jump { return none }

  // Each offset lists the distance of the image that each star has there.
  var votes = Map<Point, List<Int>>(), most = 0
  needed = max(centers.size / 2 + 1, min_stars)
  for done, center in centers.sorted_by(center => -center.y) {
    // In a sound frame, this comes after about half of the stars.
    if most + centers.size - done < needed { return none }

    for offset, distance in votes_around(center, frame, radius, noise, read) {
      edit distances = votes.get_or_insert(offset, [])
      distances.push(distance)
      most = max(most, distances.size)
    }
  }

  if most < needed { return none }
  votes.values().filter(list => list.size == most).map(list => list.sorted()[most / 2]).min()
}

// The same test, for stars that nobody has looked over. Both images of a star may be among them,
// and would vote for opposite offsets. So one that only has the opposite offset isn't counted.
pub fn are_doubled<E>(
  centers: [Point],
  frame: Rect,
  radius: Radius,
  noise: F64?,
  read: fn(Rect) -> List<Level> fails E,
) -> Bool {
  if radius >= max_jump { return false }

  share_an_offset(centers.map(center => votes_around(center, frame, radius, noise, read)))
}

// A star's own image is centered this near its brightest pixel.
const own_reach = 4

// Whether the stars that have these `peaks` are split by a jump of up to twice the radius. That
// makes each of them its own neighbor, so it can't be seen among stars that are fit.
pub fn are_split<E>(
  peaks: [Point],
  frame: Rect,
  radius: Radius,
  noise: F64?,
  read: fn(Rect) -> List<Level> fails E,
) -> Bool {
  farthest = min(2 * radius + tolerance, max_jump)
  share_an_offset(peaks.map(peak => {
    votes_of(images_around(peak, frame, own_reach, noise, read), 0, farthest)
  }))
}

fn share_an_offset(stars: [Map<Point, Int>]) -> Bool {
  var counts = Map<Point, Int>()
  for votes in stars {
    for offset, _ in votes { counts.increment(offset) }
  }

  counts.any((offset, count) => {
    opposite = Point { x: -offset.x, y: -offset.y }
    count >= min_stars
      and 2 * count > stars.count(votes => votes.has(offset) or not votes.has(opposite))
  })
}

// Clipping this much of the sky at 0 hardly lowers its noise, but clipping much more does. That's a
// fact about noise, so it isn't --max-black, and doesn't move with it.
const harmless_black_percent = 10

// Returns none if black pixels hide the noise.
pub fn trusted_noise(noise: F64, clipping: Clipping) -> F64? {
  if 100 * clipping.black > harmless_black_percent * clipping.pixels { none } else { noise }
}

fn votes_around<E>(
  center: Point,
  frame: Rect,
  radius: Radius,
  noise: F64?,
  read: fn(Rect) -> List<Level> fails E,
) -> Map<Point, Int> {
  votes_of(images_around(center, frame, radius, noise, read), radius, max_jump)
}

fn images_around<E>(
  center: Point,
  frame: Rect,
  radius: Radius,
  noise: F64?,
  read: fn(Rect) -> List<Level> fails E,
) -> List<Offset> {
  window = square_around(center, reach).overlap(frame) else panic("its patch is in the frame")
  companions.offsets(read(window), window, center, radius, noise)
}

// Returns each whole offset that one star's images may be at, with the nearest one's distance.
fn votes_of(images: [Offset], beyond: Int, farthest: Int) -> Map<Point, Int> {
  var votes = Map<Point, Int>()
  for image in images {
    distance = rounded(image.x.hypot(image.y))
    if not (beyond < distance <= farthest) { continue }

    for y in -tolerance..=tolerance {
      for x in -tolerance..=tolerance {
        if x * x + y * y > tolerance * tolerance { continue }
        offset = Point { x: rounded(image.x) + x, y: rounded(image.y) + y }
        edit nearest = votes.get_or_insert(offset, distance)
        nearest = min(nearest, distance)
      }
    }
  }

  votes
}
