// Tells whether the mount jumped during an exposure. That gives every star a second image at the
// same offset, where real neighbors lie at differing ones.
import ./companions
import ./drift { Drift, Side }
import ./fits { Level }
import ./patch { Radius }
import ./point { Offset, Point }
import ./rect { Rect, square_around }
import ./rounding { rounded }
import ./stats { Stats }

// Distances are rounded to whole pixels before they're compared with this or with the radius.
const max_jump = 50

// The window around a star has room for the whole of a wide image that's as far off as that.
pub const reach = max_jump + 10

// An image may be this many pixels from the offset that the stars share.
const tolerance = 2

const min_stars = 3

// Clearing a sound frame takes half of its stars, and one more for each that agrees by chance.
const spare_marks = 6

// Returns the marks whose windows are worth cutting out as a frame is read. They're its lowest,
// since the drift has been guessed by the time that those pass. `by_row` has all of them, from the
// top.
pub fn watched(by_row: [Point], guess: Drift?, radius: Radius) -> [Point] {
  count = if radius < max_jump { by_row.size / 2 + spare_marks } else { 0 }
  if guess?.side == Side.flipped { by_row.first_items(count) } else { by_row.last_items(count) }
}

// Where to look for second images. An image within `own_reach` of a star's place may be the star
// itself, and another counts if it's over `nearest` from that, and at most `farthest`.
pub type Span { own_reach: Int, nearest: Int, farthest: Int }

// The jumps that a star's shape can't show, for stars that are given by their patches' centers.
pub fn long_jumps(radius: Radius) -> Span {
  Span { own_reach: radius, nearest: radius, farthest: max_jump }
}

// A star's own image is centered this near its brightest pixel.
const peak_error = 4

// The jumps of up to twice the radius, for stars that are given by their peaks. Such a jump makes
// each star its own neighbor, so it can't be seen among those that are fit.
pub fn short_jumps(radius: Radius) -> Span {
  Span { own_reach: peak_error, nearest: 0, farthest: min(2 * radius + tolerance, max_jump) }
}

// Looks for a jump in one frame. `noise` is none if black pixels hide it. In each method, `read`
// returns a part of the frame, row by row.
pub type JumpFinder { frame: Rect, noise: F64?, span: Span }

// Clipping this much of the sky at 0 hardly lowers its noise, but clipping much more does. That's a
// fact about noise, so it isn't --max-black, and doesn't move with it.
const harmless_black_percent = 10

pub fn JumpFinder.new(frame: Rect, stats: Stats, span: Span) -> JumpFinder {
  is_noise_hidden = 100 * stats.clipping.black > harmless_black_percent * stats.clipping.pixels
  JumpFinder { frame, noise: if is_noise_hidden { none } else { stats.noise }, span }
}

// Returns how many pixels apart the images are, if the marked stars that were measured are doubled.
pub fn JumpFinder.jump_for_report<E>(
  self,
  stars: [Point],
  read: fn(Rect) -> List<Level> fails E,
) -> Int? {
  // Each offset lists the distance of the image that each star has there.
  var votes = Map<Point, List<Int>>(), most = 0
  needed = max(stars.size / 2 + 1, min_stars)
  for done, star in stars.sorted_by(star => -star.y) {
    // In a sound frame, this comes after about half of the stars.
    if most + stars.size - done < needed { return none }

    for offset, distance in @votes_around(star, read) {
      edit distances = votes.get_or_insert(offset, [])
      distances.push(distance)
      most = max(most, distances.size)
    }
  }

  if most < needed { return none }
  votes.values().filter(list => list.size == most).map(list => list.sorted()[most / 2]).min()
}

// The same test while stars are being chosen. Both images of a star may then be among `stars`, and
// would vote for opposite offsets. So one that only has the opposite offset isn't counted.
pub fn JumpFinder.is_doubled_for_choice<E>(
  self,
  stars: [Point],
  read: fn(Rect) -> List<Level> fails E,
) -> Bool {
  ballots = stars.map(star => @votes_around(star, read))
  var counts = Map<Point, Int>()
  for votes in ballots {
    for offset, _ in votes { counts.increment(offset) }
  }

  counts.any((offset, count) => {
    opposite = Point { x: -offset.x, y: -offset.y }
    count >= min_stars
      and 2 * count > ballots.count(votes => votes.has(offset) or not votes.has(opposite))
  })
}

// Returns each whole offset that one star's images may be at, with the nearest one's distance.
fn JumpFinder.votes_around<E>(
  self,
  star: Point,
  read: fn(Rect) -> List<Level> fails E,
) -> Map<Point, Int> {
  // A large radius leaves no long jump to look for.
  if @span.nearest >= @span.farthest { return Map() }

  window = square_around(star, reach).overlap(@frame) else panic("its patch is in the frame")
  @span.votes_of(companions.offsets(read(window), window, star, @span.own_reach, @noise))
}

fn Span.votes_of(self, images: [Offset]) -> Map<Point, Int> {
  var votes = Map<Point, Int>()
  for image in images {
    distance = rounded(image.x.hypot(image.y))
    if not (@nearest < distance <= @farthest) { continue }

    for y in -tolerance..=tolerance {
      for x in -tolerance..=tolerance {
        if x * x + y * y > tolerance * tolerance { continue }
        offset = Point { x: rounded(image.x) + x, y: rounded(image.y) + y }
        edit least = votes.get_or_insert(offset, distance)
        least = min(least, distance)
      }
    }
  }

  votes
}
