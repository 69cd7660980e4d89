// Finds where the marked stars have moved to in a frame.
//
// Mounts drift and dither, which moves every star alike. So each of a few guide stars votes for
// every shift that would put it on something bright, and the shift with the most votes wins. A hot
// pixel or a brighter neighbor can't mislead that, as it would a search around each star.
//
// The guides' windows are sketched as the frame is read. That shows how many votes each block of
// shifts can have at most, so only the few blocks that might win have their votes counted.
import ./fits { Level }
import ./hunch { Hunch }
import ./marks { Point }
import ./rect { Rect }
import ./rows { Rows }
import ./sketch { Grid, Sketch, block_side }

// How many pixels the stars may have moved along each axis. The work grows with its square.
pub type Search = Int where 0 <= it <= 2000, "has to be from 0 to 2000"

// A smaller window would have no sky in it, to tell its star from.
const min_search = 4

// This many stars are enough to rule out a chance match, and each one costs a window's work.
const max_guides = 12

// A cell is bright if it's this many standard deviations above the sky.
const bright_sigmas = 4.0

// When its target crosses the meridian, a German mount flips, and turns the picture upside down.
// If both sides get as many votes, the first wins.
pub type Side = upright | flipped

// How the stars of a frame lie, compared with their marks.
pub data Drift { side: Side, shift: Point = Point { x: 0, y: 0 } }

pub fn Drift.place(self, mark: Point, frame: Rect) -> Point {
  match @side {
    :upright => Point { x: mark.x + @shift.x, y: mark.y + @shift.y }
    :flipped => Point {
      x: frame.width - 1 - mark.x + @shift.x,
      y: frame.height - 1 - mark.y + @shift.y,
    }
  }
}

// This many of the marks that are read first are looked at for the hunch, guides or not.
const max_scouts = 2

// A guide whose window is outside the frame is counted, but isn't listed. Scouts have no vote.
pub type Tracker {
  search: Search,
  guide_count: Int,
  guides: List<Guide> = [],
  scouts: List<Guide> = [],
  pub readonly hunch: Hunch,
}

type Guide { side: Side, sketch: Sketch }

pub fn Tracker.new(marks: [Point], frame: Rect, asked: Search) -> Tracker {
  search = max(asked, min_search)
  guide_count = min(marks.size, max_guides)
  guides = List.filled_by(guide_count, i => marks[i * marks.size / guide_count])
  by_row = marks.sorted_by(mark => mark.y)
  var tracker = Tracker { search, guide_count, hunch: Hunch(search) }
  for side in Side.all {
    first = if side == :upright {
      by_row.first_items(max_scouts)
    } else {
      by_row.last_items(max_scouts)
    }

    tracker.guides.append(windows_of(guides, side, frame, search))
    tracker.scouts.append(
      windows_of(first.filter(mark => not guides.has(mark)), side, frame, search)
    )
  }

  tracker
}

fn windows_of(marks: [Point], side: Side, frame: Rect, search: Search) -> List<Guide> {
  marks.filter_map(mark => {
    window = rect.square_around(Drift { side }.place(mark, frame), search)
    Guide { side, sketch: try sketch.of(window, frame) }
  })
}

pub fn Tracker.add(edit self, rows: Rows) {
  for edit guide in @guides { guide.add(rows, edit @hunch) }
  if @hunch.is_sure() { @scouts.clear() }
  for edit scout in @scouts { scout.add(rows, edit @hunch) }
}

fn Guide.add(edit self, rows: Rows, edit hunch: Hunch) {
  side = @side
  @sketch.add(rows, (strip, columns) => {
    if hunch.wants(side, strip) { hunch.add(side, strip, columns) }
  })
}

// Returns a drift that puts each mark on or beside its star, or none if too few guide stars can be
// found. All rows have to have been added. `read` returns a part of the frame, row by row.
pub fn Tracker.follow<E>(self, noise: F64, read: fn(Rect) -> List<Level> fails E) -> Drift? {
  if @guide_count == 0 { return Drift { side: :upright } }

  // Two votes aren't enough, since any pair of stars matches itself upside down.
  needed = max(@guide_count.ceil_div(2), min(@guide_count, 3))
  margin = cell_margin(noise)
  var bounds = Side.all.map(side => @vote_bounds(side, margin))
  for votes in reverse needed..=@guide_count {
    for i, side in Side.all {
      tied = @shifts_with(u8(votes), side, margin, edit bounds[i], read)
      if not tied.is_empty() { return Drift { side, shift: middle_of_nearest(tied) } }
    }
  }

  none
}

// A sum of four pixels has twice the noise of one.
fn cell_margin(noise: F64) -> u32 {
  u32((bright_sigmas * 2.0 * noise).ceil().to_int() else panic("16-bit pixels have finite noise"))
}

fn Tracker.span(self) -> Int { 2 * @search + 1 }

// Returns how many votes a shift in each block can have at most.
fn Tracker.vote_bounds(self, side: Side, margin: u32) -> List<u8> {
  var bounds = List.filled(Grid(@span()).size(), u8(0))
  for guide in @guides {
    if guide.side == side { guide.sketch.count_bright_blocks(margin, edit bounds) }
  }

  bounds
}

// Returns the shifts that have this many votes, row by row. It corrects the bounds of the blocks
// that it counts, so that they aren't counted again in vain.
fn Tracker.shifts_with<E>(
  self,
  votes: u8,
  side: Side,
  margin: u32,
  edit bounds: [u8],
  read: fn(Rect) -> List<Level> fails E,
) -> List<Point> {
  var tied = List<Point>()
  if bounds.max() is some(most) and most < votes { return tied }

  grid = Grid(@span())
  for strip in 0..grid.strips {
    edit blocks = bounds.chunk(strip, grid.across)
    first = blocks.find_where(bound => bound >= votes) else continue
    last = blocks.find_last_where(bound => bound >= votes) else panic("there's a first")
    (left, top) = (first * block_side, strip * block_side)
    width = min((last + 1) * block_side, @span()) - left
    part = Rect { left, top, width, height: min(block_side, @span() - top) }

    counts = @count_votes(part, side, margin, read)
    blocks[first..last + 1].fill(counts.max() else panic("a block has shifts"))
    for y in 0..part.height {
      for x, count in counts.chunk(y, width) {
        if count == votes {
          tied.push(Point { x: left + x - @search, y: top + y - @search })
        }
      }
    }
  }

  tied
}

// `part` is within one strip, and is counted from the corner of each guide's window.
fn Tracker.count_votes<E>(
  self,
  part: Rect,
  side: Side,
  margin: u32,
  read: fn(Rect) -> List<Level> fails E,
) -> List<u8> {
  var votes = List.filled(part.width * part.height, u8(0))
  for guide in @guides {
    if guide.side != side { continue }
    window = guide.sketch.window
    wanted = Rect { ..part, left: window.left + part.left, top: window.top + part.top }
    cells = wanted.overlap(guide.sketch.cells) else continue
    pixels = Rect { ..cells, width: cells.width + 1, height: cells.height + 1 }
    first = (cells.top - wanted.top) * part.width + cells.left - wanted.left
    thresholds = List.filled_by(cells.width, x => {
      block = (cells.left - window.left + x) / block_side
      u32(guide.sketch.threshold(block, part.top / block_side, margin))
    })

    vote(read(pixels), pixels, thresholds, edit votes[first..], part.width)
  }

  votes
}

// Adds a vote for each cell of `part` that's above its column's threshold. A row of votes is
// `stride` long.
simd fn vote(pixels: [Level], part: Rect, thresholds: [u32], edit votes: [u8], stride: Int) {
  require thresholds.size == part.width - 1

  for y in 0..part.height - 1 {
    upper = pixels[y * part.width..][..part.width]
    lower = pixels[(y + 1) * part.width..][..part.width]
    edit row = votes[y * stride..][..part.width - 1]
    for x in 0..part.width - 1 {
      cell = u32(upper[x]) + u32(upper[x + 1]) + u32(lower[x]) + u32(lower[x + 1])
      row[x] = row[x] +% u8(cell > thresholds[x])  // There are only `max_guides` voters.
    }
  }
}

// Shifts that tie within this distance are taken to land on different parts of the same stars.
const star_reach = 12

// Returns the middle of the nearest group of tied shifts.
fn middle_of_nearest(tied: [Point]) -> Point {
  nearest = tied.min_by(shift => shift.x * shift.x + shift.y * shift.y)
    else panic("some shift has the most")
  group = tied.filter(shift => {
    max((shift.x - nearest.x).abs(), (shift.y - nearest.y).abs()) <= star_reach
  })

  Point { x: group.sum(s => s.x) / group.size, y: group.sum(s => s.y) / group.size }
}
