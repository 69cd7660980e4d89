// Keeps the pixels around the places where the stars are thought to be, as a frame's rows pass.
// Reading them again would take a call for each row of each star.
import ./drift { Drift, Side }
import ./image
import ./point { Point }
import ./rect { Rect, square_around }
import ./rows { Rows }

// A guess may be this many pixels off, and its cutouts still hold the stars. Among many stars, the
// room that this takes matters more than the few that are missed.
fn slack_for(marks: Int) -> Int {
  if marks <= 50 { 6 } else { 4 }
}

// Past this many bytes, the remaining stars are left to be read from the file.
pub const max_bytes = 2 * 1024 * 1024

// `bytes` has the rows of `area` that have passed so far, as they are in the file.
pub type Cutout { pub readonly area: Rect, rows: Int = 0, bytes: List<u8> }

// Whether it holds the pixels of a frame that's `width` wide, and starts with these bytes.
pub spec fn Cutout.is_cut_from(self, seen: [u8], width: Int) -> Bool {
  opaque

  image.has_rows(seen, width, @area, @rows) and @bytes == image.crop(seen, width, @area, @rows)
}

pub fn Cutout.row(self, y: Int) -> [u8] { @bytes.chunk(y - @area.top, 2 * @area.width) }

// A row of a cutout is that part of the frame's row.
pub proof fn Cutout.row_is_true(self, seen: [u8], width: Int, y: Int) {
  require @is_cut_from(seen, width),
    @area.top <= y,
    2 * @area.width * (y - @area.top + 1) <= @bytes.size
  claim image.run(@bytes, 2 * @area.width * (y - @area.top), 2 * @area.width)
    == image.run(seen, 2 * (y * width + @area.left), 2 * @area.width)
  claim @area.left >= 0 and @area.top >= 0 and width > 0

  image.row_of_crop(seen, width, @area, @rows, y - @area.top)
}

proof fn Cutout.stays_true(self, seen: [u8], longer: [u8], width: Int) {
  require @is_cut_from(seen, width), seen.is_prefix_of(longer)
  claim @is_cut_from(longer, width)
}

pub type Cutouts {
  pub readonly frame: Rect,
  slack: Int,
  reach: Int,
  // The marks from top to bottom under the last guess, and the first that hasn't been cut out.
  aim: Drift? = none,
  queue: List<Point> = [],
  next: Int = 0,
  room: Int,
  filling: List<Cutout> = [],
  // These are in the order of their last rows.
  finished: List<Cutout> = [],
  // Every byte of the frame that has passed.
  pub readonly seen: ProofOnly<List<u8>> = proof_only([]),
}
  claim every cutout in @filling { cutout.is_cut_from(@seen, @frame.width) }
  claim every cutout in @finished { cutout.is_cut_from(@seen, @frame.width) }

// `reach` is how far from its center a star's pixels are needed, and `marks` is their number.
pub fn Cutouts.new(frame: Rect, reach: Int, marks: Int, room: Int = max_bytes) -> Cutouts {
  claim result.frame == frame and result.seen.size == 0

  slack = slack_for(marks)
  Cutouts { frame, slack, reach: reach + slack, room }
}

pub fn empty(frame: Rect) -> Cutouts { Cutouts(frame, 0, 0) }

// Copies what's wanted of the newest band, if `guess` says where the stars of `marks` are.
pub fn Cutouts.add(edit self, rows: Rows, marks: [Point], guess: Drift?) {
  proved require rows.is_intact(), @seen.is_prefix_of(rows.seen)
  proved require @frame.left == 0, @frame.width == rows.width
  claim @seen == rows.seen and @frame == old @frame

  prove every cutout in @filling { cutout.is_cut_from(rows.seen, @frame.width) } by {
    cutout.stays_true(@seen, rows.seen, @frame.width)
  }

  @seen = proof_only(rows.seen)

  aim = guess else return
  if not (@aim is some(last) and is_near(last, aim, @slack)) { @restart(rows, marks, aim) }

  held = Rect { ..@frame, top: rows.first_held(), height: @frame.height - rows.first_held() }
  while @queue.get(@next) is some(mark) {
    square = square_around(aim.place(mark, @frame), @reach)
    if square.top >= rows.bottom { break }
    @next += 1
    area = square.overlap(held) else continue
    size = 2 * area.width * area.height
    if size > @room { continue }

    @room -= size
    var bytes = List<u8>()
    bytes.reserve_exact(size)
    cutout = Cutout { area, bytes }
    prove cutout.is_cut_from(rows.seen, rows.width)
    @filling.push(cutout)
  }

  for i in reverse 0..@filling.size {
    @filling[i].add(rows)
    bottom = @filling[i].area.bottom()
    if bottom > rows.bottom { continue }

    // After a new guess, a cutout may end above some that were finished before it.
    at = @finished.partition_point(other => other.area.bottom() <= bottom)
    @finished.insert(at, @filling.swap_remove(i))
  }
}

fn is_near(a: Drift, b: Drift, slack: Int) -> Bool {
  a.side == b.side and max((a.shift.x - b.shift.x).abs(), (a.shift.y - b.shift.y).abs()) <= slack
}

// Queues every mark whose star may still be in the rows that are held, or below them.
fn Cutouts.restart(edit self, rows: Rows, marks: [Point], aim: Drift) {
  if @aim?.side != aim.side { @queue = marks.sorted_by(mark => aim.place(mark, @frame).y) }

  @aim = aim
  @next = @queue.partition_point(mark => aim.place(mark, @frame).y + @reach < rows.first_held())
}

fn Cutout.add(edit self, rows: Rows) {
  proved require rows.is_intact(), @is_cut_from(rows.seen, rows.width)
  claim @is_cut_from(rows.seen, rows.width)

  row_size = 2 * @area.width
  for y in @area.top + @rows..min(@area.bottom(), rows.bottom) {
    @bytes.extend(rows.row(y)[2 * @area.left..][..row_size])
    @rows += 1
  }
}

// Returns the cutout that has the most of the rows of `part`, across its whole width.
pub fn Cutouts.best_for(self, part: Rect) -> read Cutout? {
  claim if result is some(cutout) { cutout.is_cut_from(@seen, @frame.width) }

  first = @finished.partition_point(cutout => cutout.area.bottom() <= part.top)
  var best: Int? = none, most = 0
  for i in first..@finished.size {
    area = @finished[i].area
    if area.bottom() > part.bottom() + 2 * @reach { break }
    if area.overlap(part) is some(shared) and shared.width == part.width and shared.height > most {
      (best, most) = (i, shared.height)
    }
  }

  @finished[try best]
}
