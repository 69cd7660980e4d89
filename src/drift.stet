// Finds where the marked stars have moved to in a frame.
//
// Mounts drift and dither, which moves every star alike. So each of a few guide stars votes for
// every shift that would put it on something bright, and the shift with the most votes wins. A hot
// pixel or a brighter neighbor can't mislead that, as it would a search around each star.
//
// A nebula is bright too. So where a window has glow, a cell only votes if it stands out as a star
// does. Sharp stars are looked for first, since softer ones are harder to tell from glow.
//
// The guides' windows are sketched as the frame is read. That shows how many votes each block of
// shifts can have at most, so only the few blocks that might win have their votes counted.
import ./backdrop { Backdrop }
import ./cells
import ./fits { Level }
import ./hunch { Hunch }
import ./patch { Radius }
import ./point { Point }
import ./rect { Rect, square_around }
import ./rows { Rows }
import ./sketch { Grid, Sketch, block_side }

// How many pixels the stars may have moved along each axis. The work grows with its square.
pub type Search = Int where 0 <= it <= 2000, "has to be from 0 to 2000"

// A smaller window would have no sky in it, to tell its star from.
const min_search = 4

// This many stars are enough to rule out a chance match, and each one costs a window's work.
const max_guides = 12

// A cell is bright if it's this many standard deviations above the sky.
const bright_sigmas = 4.0

// On glow, a cell is first compared with those this far away, which finds stars up to twice as
// wide. The distance doubles until it reaches the second of these, and half of the radius.
const first_apart = 6
const last_apart = 24

// When its target crosses the meridian, a German mount flips, and turns the picture upside down.
// If both sides get as many votes, the first wins.
pub type Side = upright | flipped

// How the stars of a frame lie, compared with their marks.
pub data Drift { side: Side, shift: Point = Point { x: 0, y: 0 } }

pub fn Drift.place(self, mark: Point, frame: Rect) -> Point {
  match @side {
    :upright => Point { x: mark.x + @shift.x, y: mark.y + @shift.y }
    :flipped => Point {
      x: frame.width - 1 - mark.x + @shift.x,
      y: frame.height - 1 - mark.y + @shift.y,
    }
  }
}

// This many of the marks that are read first are looked at for the hunch, guides or not.
const max_scouts = 2

// A guide whose window is outside the frame is counted, but isn't listed. Scouts have no vote.
pub type Tracker {
  frame: Rect,
  search: Search,
  guide_count: Int,
  guides: List<Guide> = [],
  scouts: List<Guide> = [],
  pub readonly hunch: Hunch,
}

type Guide { side: Side, sketch: Sketch }

pub fn Tracker.new(marks: [Point], frame: Rect, asked: Search) -> Tracker {
  search = max(asked, min_search)
  guide_count = min(marks.size, max_guides)
  guides = List.filled_by(guide_count, i => marks[i * marks.size / guide_count])
  by_row = marks.sorted_by(mark => mark.y)
  var tracker = Tracker { frame, search, guide_count, hunch: Hunch(search) }
  for side in Side.all {
    first = if side == :upright {
      by_row.first_items(max_scouts)
    } else {
      by_row.last_items(max_scouts)
    }

    tracker.guides.append(windows_of(guides, side, frame, search))
    tracker.scouts.append(
      windows_of(first.filter(mark => not guides.has(mark)), side, frame, search)
    )
  }

  tracker
}

fn windows_of(marks: [Point], side: Side, frame: Rect, search: Search) -> List<Guide> {
  marks.filter_map(mark => {
    window = square_around(Drift { side }.place(mark, frame), search)
    Guide { side, sketch: try sketch.of(window, frame) }
  })
}

pub fn Tracker.add(edit self, rows: Rows) {
  for edit guide in @guides { guide.add(rows, edit @hunch) }
  if @hunch.is_sure() { @scouts.clear() }
  for edit scout in @scouts { scout.add(rows, edit @hunch) }
}

fn Guide.add(edit self, rows: Rows, edit hunch: Hunch) {
  side = @side
  @sketch.add(rows, (strip, columns) => {
    if hunch.wants(side, strip) { hunch.add(side, strip, columns) }
  })
}

// Returns a drift that puts each mark on or beside its star, or none if too few guide stars can be
// found. All rows have to have been added. `read` returns a part of the frame, row by row.
pub fn Tracker.follow<E>(
  self,
  noise: F64,
  radius: Radius,
  read: fn(Rect) -> List<Level> fails E,
) -> Drift? {
  if @guide_count == 0 { return Drift { side: :upright } }

  margin = cell_margin(noise)
  var apart = first_apart, best: Winner? = none
  loop {
    backdrops = @guides.map(guide => guide.sketch.backdrop(margin, apart))
    poll = Poll { backdrops, least_rise: backdrop.glow_margin(margin), apart }
    if @winner(poll, read) is some(found) and found.votes > (best?.votes else 0) {
      if found.votes == @guide_count or @is_borne_out(found.drift, poll, read) {
        return found.drift
      }

      best = found
    }

    if apart >= max(last_apart, radius / 2) { return best?.drift }
    apart *= 2
  }
}

// Two votes aren't enough, since any pair of stars matches itself upside down.
const min_votes = 3

fn Tracker.needed(self) -> Int { max(@guide_count.ceil_div(2), min_votes) }

// A mark may be this many pixels off its star.
const mark_error = 3

// Whether enough guides land on stars that are as sharp as the poll looks for. If they don't, the
// stars may be softer, and their rims may have matched by chance.
fn Tracker.is_borne_out<E>(
  self,
  moved: Drift,
  poll: Poll,
  read: fn(Rect) -> List<Level> fails E,
) -> Bool {
  var stars = 0
  for guide in @guides {
    if guide.side != moved.side { continue }
    window = guide.sketch.window
    place = Point {
      x: window.left + @search + moved.shift.x,
      y: window.top + @search + moved.shift.y,
    }

    part = square_around(place, mark_error).overlap(guide.sketch.cells) else continue
    if cells.around(part, poll.apart, @frame, read).any_rises_by(poll.least_rise) { stars += 1 }
    if stars == @needed() { return true }
  }

  false
}

// The rules of one count of the votes. There's a backdrop for each guide. On glow, a cell has to
// rise by more than `least_rise` above those that are `apart` from it.
data Poll { backdrops: List<Backdrop>, least_rise: i32, apart: Int }

data Winner { drift: Drift, votes: Int }

fn Tracker.winner<E>(self, poll: Poll, read: fn(Rect) -> List<Level> fails E) -> Winner? {
  var bounds = Side.all.map(side => @vote_bounds(side, poll))
  for votes in reverse @needed()..=@guide_count {
    for i, side in Side.all {
      tied = @shifts_with(u8(votes), side, poll, edit bounds[i], read)
      if not tied.is_empty() {
        return Winner { drift: Drift { side, shift: middle_of_nearest(tied) }, votes }
      }
    }
  }

  none
}

// A sum of four pixels has twice the noise of one.
fn cell_margin(noise: F64) -> i32 {
  i32((bright_sigmas * 2.0 * noise).ceil().to_int() else panic("16-bit pixels have finite noise"))
}

fn Tracker.span(self) -> Int { 2 * @search + 1 }

// Returns how many votes a shift in each block can have at most.
fn Tracker.vote_bounds(self, side: Side, poll: Poll) -> List<u8> {
  var bounds = List.filled(Grid(@span()).size(), u8(0))
  for i, guide in @guides {
    if guide.side == side {
      guide.sketch.count_bright_blocks(poll.backdrops[i], edit bounds)
    }
  }

  bounds
}

// Neighboring strips are counted together, since they need much the same rows around them.
const max_strips = 32

// Returns the shifts that have this many votes, row by row. It corrects the bounds of the blocks
// that it counts, so that they aren't counted again in vain.
fn Tracker.shifts_with<E>(
  self,
  votes: u8,
  side: Side,
  poll: Poll,
  edit bounds: [u8],
  read: fn(Rect) -> List<Level> fails E,
) -> List<Point> {
  var tied = List<Point>(), done = 0
  if bounds.max() is some(most) and most < votes { return tied }

  // Most frames have a shift with nearly every vote, which is quick to find. Past that, it's
  // quicker to count once for all the lesser ones.
  is_likely = poll.apart == first_apart and 6 * (@guide_count - votes) <= @guide_count
  enough = if is_likely { Int(votes) } else { @needed() }
  across = Grid(@span()).across
  while @next_part(bounds, enough, done, poll) is some(part) {
    (counts, uncounted) = @count_votes(part, side, poll, enough, read)
    for top in 0..part.height by block_side {
      strip = counts[top * part.width..min(top + block_side, part.height) * part.width]
      most = u8(uncounted + (strip.max() else panic("a strip has shifts")))
      first = (part.top + top) / block_side * across + part.left / block_side
      for edit bound in bounds[first..][..part.width.ceil_div(block_side)] {
        bound = min(bound, most)
      }

      if most < votes { continue }

      for at, count in strip {
        if count != votes { continue }
        (x, y) = (part.left + at % part.width, part.top + top + at / part.width)
        tied.push(Point { x: x - @search, y: y - @search })
      }
    }

    done = part.bottom().ceil_div(block_side)
  }

  tied
}

// Returns the shifts of the next run of strips that may have this many votes, from strip `from` on.
// They're counted from the corner of each guide's window.
fn Tracker.next_part(self, bounds: [u8], votes: Int, from: Int, poll: Poll) -> Rect? {
  grid = Grid(@span())
  top = from + (try bounds[from * grid.across..].find_where(bound => bound >= votes)) / grid.across
  var left = grid.across, right = 0, bottom = top
  for strip in top..min(top + max_strips, grid.strips) {
    // A gap is bridged if its rows would be read anyway.
    if (strip - bottom) * block_side > 2 * poll.apart { break }
    blocks = bounds.chunk(strip, grid.across)
    first = blocks.find_where(bound => bound >= votes) else continue
    last = blocks.find_last_where(bound => bound >= votes) else panic("there's a first")
    (left, right, bottom) = (min(left, first), max(right, last + 1), strip + 1)
  }

  Rect {
    left: left * block_side,
    top: top * block_side,
    width: min(right * block_side, @span()) - left * block_side,
    height: min(bottom * block_side, @span()) - top * block_side,
  }
}

// Returns each shift's votes, and how many guides weren't counted. It stops once those couldn't
// bring any shift `enough`.
fn Tracker.count_votes<E>(
  self,
  part: Rect,
  side: Side,
  poll: Poll,
  enough: Int,
  read: fn(Rect) -> List<Level> fails E,
) -> (List<u8>, Int) {
  var votes = List.filled(part.width * part.height, u8(0))
  var uncounted = @guides.count(guide => guide.side == side)
  for i, guide in @guides {
    if guide.side != side { continue }
    guide.vote(part, @frame, poll, poll.backdrops[i], edit votes, read)
    uncounted -= 1
    if uncounted + (votes.max() else panic("a part has shifts")) < enough { break }
  }

  (votes, uncounted)
}

fn Guide.vote<E>(
  self,
  part: Rect,
  frame: Rect,
  poll: Poll,
  sky: Backdrop,
  edit votes: [u8],
  read: fn(Rect) -> List<Level> fails E,
) {
  window = @sketch.window
  wanted = Rect { ..part, left: window.left + part.left, top: window.top + part.top }
  found = wanted.overlap(@sketch.cells) else return
  strips = List
    .filled_by(part.height.ceil_div(block_side), i => {
      Rect { ..wanted, top: wanted.top + i * block_side, height: block_side }.overlap(found)
    })
    .filter_map(strip => strip)

  // On a level sky, any rise will do, so the cells around the part aren't needed.
  samples = strips.map(strip => @sketch.samples_along(strip))
  is_level = samples.all(row => row.all(at => sky.is_level[at]))
  light = cells.around(found, if is_level { 0 } else { poll.apart }, frame, read)
  for i, strip in strips {
    light.vote(
      strip,
      samples[i].map(at => sky.thresholds[at]),
      samples[i].map(at => if sky.is_level[at] { i32.min_value() } else { poll.least_rise }),
      edit votes[(strip.top - wanted.top) * part.width + strip.left - wanted.left..],
      part.width,
    )
  }
}

// Shifts that tie within this distance are taken to land on different parts of the same stars.
const star_reach = 12

// Returns the middle of the nearest group of tied shifts.
fn middle_of_nearest(tied: [Point]) -> Point {
  nearest = tied.min_by(shift => shift.x * shift.x + shift.y * shift.y)
    else panic("some shift has the most")
  group = tied.filter(shift => {
    max((shift.x - nearest.x).abs(), (shift.y - nearest.y).abs()) <= star_reach
  })

  Point { x: group.sum(s => s.x) / group.size, y: group.sum(s => s.y) / group.size }
}
