// Finds where the marked stars have moved to in a frame.
//
// Mounts drift and dither, which moves every star alike. So each of a few guide stars votes for
// every shift that would put it on something bright, and the shift with the most votes wins. A hot
// pixel or a brighter neighbor can't mislead that, as it would a search around each star.
import sorted
import ./fits { Level }
import ./marks { Point }

pub data Rect { left: Int, top: Int, width: Int, height: Int }

pub fn square_around(center: Point, reach: Int) -> Rect {
  Rect {
    left: center.x - reach,
    top: center.y - reach,
    width: 2 * reach + 1,
    height: 2 * reach + 1,
  }
}

// Returns none if they have no pixel in common.
pub fn Rect.overlap(self, other: Rect) -> Rect? {
  (left, top) = (max(@left, other.left), max(@top, other.top))
  width = min(@left + @width, other.left + other.width) - left
  height = min(@top + @height, other.top + other.height) - top
  if width > 0 and height > 0 { Rect { left, top, width, height } } else { none }
}

pub fn Rect.contains(self, part: Rect) -> Bool { @overlap(part) == part }

// How many pixels the stars may have moved along each axis. The work grows with its square.
pub type Search = Int where 0 <= it <= 2000, "has to be from 0 to 2000"

// This many stars are enough to rule out a chance match, and each one costs a window's reads.
const max_guides = 12

// A cell is bright if it's this many standard deviations above the sky.
const bright_sigmas = 4.0

// Returns a place on or beside each mark's star, or none if too few guide stars can be found.
// `read` returns the pixels of a part of `frame`, row by row.
pub fn follow<E>(
  marks: [Point],
  frame: Rect,
  search: Search,
  noise: F64,
  read: fn(Rect) -> List<Level> fails E,
) -> List<Point>? {
  guides = min(marks.size, max_guides)
  var best = best_match(marks, frame, search, noise, read)

  // When its target crosses the meridian, a German mount flips, and turns the picture upside down.
  if best.votes < guides {
    turned = marks.map(mark => Point { x: frame.width - 1 - mark.x, y: frame.height - 1 - mark.y })
    flipped = best_match(turned, frame, search, noise, read)
    if flipped.votes > best.votes { best = flipped }
  }

  // Two votes aren't enough, since any pair of stars matches itself upside down.
  if best.votes >= max(guides.ceil_div(2), min(guides, 3)) { best.places } else { none }
}

data Match { places: List<Point>, votes: Int }

fn best_match<E>(
  marks: [Point],
  frame: Rect,
  search: Search,
  noise: F64,
  read: fn(Rect) -> List<Level> fails E,
) -> Match {
  side = 2 * search + 1
  var votes = List.filled(side * side, u8(0))
  guides = min(marks.size, max_guides)
  for i in 0..guides {
    // A cell is 2 by 2 pixels, so that it has every color, and the window needs one more of each.
    shifts = square_around(marks[i * marks.size / guides], search)
    window = Rect { ..shifts, width: side + 1, height: side + 1 }.overlap(frame) else continue
    if window.width < 2 or window.height < 2 { continue }

    pixels = read(window)
    threshold = sky_cell(pixels, window) + cell_margin(noise)
    first = (window.top - shifts.top) * side + window.left - shifts.left
    vote(pixels, window, threshold, edit votes[first..], side)
  }

  (shift, most) = winner(votes, search)
  Match {
    places: marks.map(mark => Point { x: mark.x + shift.x, y: mark.y + shift.y }),
    votes: most,
  }
}

// A sum of four pixels has twice the noise of one.
fn cell_margin(noise: F64) -> Int {
  (bright_sigmas * 2.0 * noise).ceil().to_int() else panic("16-bit pixels have finite noise")
}

// The median of a sample of the window's cells.
fn sky_cell(pixels: [Level], window: Rect) -> Int {
  var cells = List<Int>()
  for y in 0..window.height - 1 by 8 {
    for x in 0..window.width - 1 by 8 {
      (upper, lower) = (y * window.width + x, (y + 1) * window.width + x)
      cells.push(Int(pixels[upper]) + pixels[upper + 1] + pixels[lower] + pixels[lower + 1])
    }
  }

  sorted.select_nth(edit cells, cells.size / 2, (a, b) => a < b)
  cells[cells.size / 2]
}

// Adds a vote for each cell of the window that's above `threshold`. A row of votes is `side` long.
simd fn vote(pixels: [Level], window: Rect, threshold: Int, edit votes: [u8], side: Int) {
  limit = u32(threshold)
  for y in 0..window.height - 1 {
    upper = pixels[y * window.width..][..window.width]
    lower = pixels[(y + 1) * window.width..][..window.width]
    edit row = votes[y * side..][..window.width - 1]
    for x in 0..window.width - 1 {
      cell = u32(upper[x]) + u32(upper[x + 1]) + u32(lower[x]) + u32(lower[x + 1])
      row[x] = row[x] +% u8(cell > limit)  // There are only `max_guides` voters.
    }
  }
}

// Shifts that tie within this distance are taken to land on different parts of the same stars.
const star_reach = 12

// Returns the middle of the nearest group of shifts that have the most votes, and their count.
fn winner(votes: [u8], search: Search) -> (Point, Int) {
  most = votes.max() else panic("there's always the shift of 0")
  if most == 0 { return (Point { x: 0, y: 0 }, 0) }

  side = 2 * search + 1
  var tied = List<Point>()
  for at, count in votes {
    if count == most {
      tied.push(Point { x: at % side - search, y: at / side - search })
    }
  }

  nearest = tied.min_by(shift => shift.x * shift.x + shift.y * shift.y)
    else panic("some shift has the most")
  group = tied.filter(shift => {
    max((shift.x - nearest.x).abs(), (shift.y - nearest.y).abs()) <= star_reach
  })

  (Point { x: group.sum(s => s.x) / group.size, y: group.sum(s => s.y) / group.size }, most)
}
