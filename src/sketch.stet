// What's noted of the window around a mark as its rows pass: its sky, and how bright each block of
// it can be. That takes a twentieth of the room of its pixels.
//
// A cell is 2 by 2 pixels, so that it has every color. It's named by its upper left pixel.
import ./backdrop { Backdrop }
import ./fits { Level }
import ./rect { Rect }
import ./rows { Rows, level_at }
import ./sky_plane { SkyPlane }

// A block is this many cells on a side, and a strip is a row of blocks.
pub const block_side = 8

// A strip is padded to whole groups of this many blocks, which are sketched side by side.
const group = 8

// How many strips a square window has, and how many blocks each of them.
pub data Grid { strips: Int, across: Int }

pub fn Grid.new(span: Int) -> Grid {
  strips = span.ceil_div(block_side)
  Grid { strips, across: strips.round_up(group) }
}

pub fn Grid.size(self) -> Int { @strips * @across }

// Blocks are counted from the corner of `window`, of which only `cells` is in the frame.
pub type Sketch {
  pub readonly window: Rect,
  pub readonly cells: Rect,
  // These are a sample of the cells and its plane, once all of their rows have passed.
  sky: SkyPlane? = none,
  sums: List<u32> = [],
  // No cell in a block is brighter than four times its peak.
  peaks: List<Level>,
  // These are scratch space, which is only held while the rows are passing.
  columns: List<Level> = [],
  samples: List<u64> = [],
  // The first rows of cells that haven't been sketched, and sampled.
  next_row: Int,
  next_sampled_row: Int,
}

// Returns none if none of the square window's cells is in the frame.
pub fn of(window: Rect, frame: Rect) -> Sketch? {
  cells = try window.overlap(Rect { ..frame, width: frame.width - 1, height: frame.height - 1 })
  Sketch {
    window,
    cells,
    peaks: List.filled(Grid(window.width).size(), 0),
    next_row: cells.top,
    next_sampled_row: cells.top,
  }
}

// Sketches the strips that end in the newest band. `show` gets each one's number, and the peaks of
// its columns.
pub fn Sketch.add(edit self, rows: Rows, show: fn(Int, [Level])) {
  if @sky is not none or rows.bottom <= @cells.top + 1 { return }

  across = Grid(@window.width).across
  sampled = @cells.width.ceil_div(sample_spacing)
  if @columns.is_empty() {
    @columns = List.filled(across * block_side + 1, 0)
    @samples = List.filled(sampled * @cells.height.ceil_div(sample_spacing), 0)
  }

  while @next_sampled_row < min(@cells.bottom(), rows.bottom - 1) {
    upper = rows.row(@next_sampled_row)[2 * @cells.left..][..2 * @cells.width + 2]
    lower = rows.row(@next_sampled_row + 1)[2 * @cells.left..][..2 * @cells.width + 2]
    sample_cells(
      upper,
      lower,
      edit @samples.chunk((@next_sampled_row - @cells.top) / sample_spacing, sampled),
    )
    @next_sampled_row += sample_spacing
  }

  while @next_row < @cells.bottom() {
    strip = @strip_of(@next_row)
    end = min(@window.top + (strip + 1) * block_side, @cells.bottom())
    if end >= rows.bottom { return }

    edit in_frame = @columns[@cells.left - @window.left..][..@cells.width + 1]
    find_column_peaks(rows, @cells.left, @next_row, end, edit in_frame)
    find_block_peaks(@columns, edit @peaks.chunk(strip, across), (a, b) => mean_up(a, b))
    show(strip, @columns)
    @next_row = end
  }

  @sums = sums_of(@samples)
  @sky = SkyPlane(@sums, sampled)
  (@columns, @samples) = ([], [])
}

// A cell is bright if it's `margin` above a level sky. A star's sky is `apart` cells from it.
pub fn Sketch.backdrop(self, margin: i32, apart: Int) -> Backdrop {
  sky = @sky else panic("all rows have been added")
  Backdrop(
    @sums,
    @cells.width.ceil_div(sample_spacing),
    sky,
    margin,
    apart.ceil_div(sample_spacing),
  )
}

// Returns the place in the backdrop of each cell along a strip. Where the frame cuts the window,
// the last block or strip may have no sample of its own.
pub fn Sketch.samples_along(self, strip: Rect) -> List<Int> {
  (start, first) = (@first_sample(@strip_of(strip.top)), @block_of(@cells.left))
  last = @cells.width.ceil_div(sample_spacing) - 1
  List.filled_by(strip.width, x => start + min(@block_of(strip.left + x) - first, last))
}

inline fn Sketch.first_sample(self, strip: Int) -> Int {
  (across, down) = (@cells.width.ceil_div(sample_spacing), @cells.height.ceil_div(sample_spacing))
  min(strip - @strip_of(@cells.top), down - 1) * across
}

// Adds 1 for each block that may have a cell above its threshold.
pub simd fn Sketch.count_bright_blocks(self, backdrop: Backdrop, edit counts: [u8]) {
  require counts.size == @peaks.size

  (across, width) = (Grid(@window.width).across, backdrop.width)
  (first, last) = (@block_of(@cells.left), @block_of(@cells.right() - 1))
  for strip in @strip_of(@cells.top)..=@strip_of(@cells.bottom() - 1) {
    thresholds = backdrop.thresholds[@first_sample(strip)..][..width]
    peaks = @peaks[strip * across..][first..last + 1]
    edit row = counts[strip * across..][first..last + 1]

    // There are only a dozen sketches to count.
    for x in 0..width { row[x] = row[x] +% u8(4 * i32(peaks[x]) > thresholds[x]) }
    if row.size > width {
      row[width] += u8(4 * i32(peaks[width]) > thresholds[width - 1])
    }
  }
}

inline fn Sketch.block_of(self, x: Int) -> Int { (x - @window.left) / block_side }
inline fn Sketch.strip_of(self, y: Int) -> Int { (y - @window.top) / block_side }

// There's a sample for each block.
const sample_spacing = block_side

// A sample holds a cell's bytes. They're decoded later, when there are enough to fill vectors.
inline fn sample_cells(upper: [u8], lower: [u8], edit samples: [u64]) {
  require upper.size == lower.size, 2 * sample_spacing * (samples.size - 1) + 4 <= upper.size

  for i in 0..samples.size {
    at = 2 * sample_spacing * i
    samples[i] = u64(upper.load_le32(at)) << 32 | u64(lower.load_le32(at))
  }
}

simd fn sums_of(samples: [u64]) -> List<u32> {
  samples.map(sample => {
    levels = sample.swap_bytes() ^ 0x8000_8000_8000_8000
    pairs = (levels & 0xffff_0000_ffff) + ((levels >> 16) & 0xffff_0000_ffff)
    u32((pairs >> 32) + (pairs & 0x1_ffff))
  })
}

const lanes = 32

// Finds the highest mean of two pixels, one above the other, in each column from `left` on. It
// looks at the rows from `top` to `last`.
simd fn find_column_peaks(rows: Rows, left: Int, top: Int, last: Int, edit peaks: [Level]) {
  require top < last <= top + block_side

  if peaks.size < lanes or last < top + block_side {
    peaks.fill(0)
    for y in top..last {
      upper = rows.row(y)[2 * left..][..2 * peaks.size]
      lower = rows.row(y + 1)[2 * left..][..2 * peaks.size]
      for x in 0..peaks.size {
        peaks[x] = max(peaks[x], mean_up(level_at(upper, 2 * x), level_at(lower, 2 * x)))
      }
    }

    return
  }

  lines = rows.parts<block_side + 1>(left, top, peaks.size)

  // The last vector overlaps the one before it.
  for step in 0..peaks.size.ceil_div(lanes) {
    x = min(step * lanes, peaks.size - lanes)
    var upper = [u16(0); lanes], peak = [u16(0); lanes]
    for i in 0..=block_side {
      pixels = lines[i][2 * x..][..2 * lanes]
      for k in 0..lanes {
        level = level_at(pixels, 2 * k)
        if i > 0 { peak[k] = max(peak[k], mean_up(upper[k], level)) }
        upper[k] = level
      }
    }

    peaks[x..][..lanes].copy_from(peak)
  }
}

// Finds the highest `joined` value of two neighboring columns in each block.
pub simd fn find_block_peaks(
  columns: [Level],
  edit peaks: [Level],
  joined: fn(Level, Level) -> Level,
) {
  require columns.size == peaks.size * block_side + 1, peaks.size % group == 0

  for step in 0..peaks.size / group {
    row = columns[64 * step..][..65]
    var ones = [u16(0); 64], twos = [u16(0); 32], fours = [u16(0); 16], eights = [u16(0); 8]
    for k in 0..64 { ones[k] = joined(row[k], row[k + 1]) }
    for k in 0..32 { twos[k] = max(ones[2 * k], ones[2 * k + 1]) }
    for k in 0..16 { fours[k] = max(twos[2 * k], twos[2 * k + 1]) }
    for k in 0..8 { eights[k] = max(fours[2 * k], fours[2 * k + 1]) }
    peaks.chunk(step, group).copy_from(eights)
  }
}

// This rounds up, so that a peak is never too low.
inline fn mean_up(a: Level, b: Level) -> Level { u16((u32(a) + u32(b) + 1) >> 1) }
