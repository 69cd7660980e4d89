// What's noted of the window around a mark as its rows pass: its sky, and how bright each block of
// it can be. That takes a twentieth of the room of its pixels.
//
// A cell is 2 by 2 pixels, so that it has every color. It's named by its upper left pixel.
import ./fits { Level }
import ./ranks
import ./rect { Rect }
import ./rows { Rows, level_at }

// A block is this many cells on a side, and a strip is a row of blocks.
pub const block_side = 8

// Blocks are counted from the corner of `window`, of which only `cells` is in the frame.
pub type Sketch {
  pub readonly window: Rect,
  pub readonly cells: Rect,
  // The median of a sample of the cells, once all of their rows have passed.
  pub readonly sky: u32? = none,
  // No cell in a block is brighter than four times its peak.
  peaks: List<Level>,
  // These are scratch space, which is only held while the rows are passing.
  columns: List<Level> = [],
  samples: List<u32> = [],
  // The first rows of cells that haven't been sketched, and sampled.
  next_row: Int,
  next_sampled_row: Int,
}

// Returns none if none of the square window's cells is in the frame.
pub fn of(window: Rect, frame: Rect) -> Sketch? {
  cells = try window.overlap(Rect { ..frame, width: frame.width - 1, height: frame.height - 1 })
  across = window.width.ceil_div(block_side)
  Sketch {
    window,
    cells,
    peaks: List.filled(across * across, 0),
    next_row: cells.top,
    next_sampled_row: cells.top,
  }
}

pub fn Sketch.has_begun(self) -> Bool { @next_sampled_row > @cells.top }

// Sketches the strips that end in the newest band. `show` gets each one's number, and the peaks of
// its columns.
pub fn Sketch.add(edit self, rows: Rows, show: fn(Int, [Level])) {
  if @sky is not none or rows.bottom <= @cells.top + 1 { return }

  across = @window.width.ceil_div(block_side)
  if @columns.is_empty() {
    @columns = List.filled(across * block_side + 1, 0)
    @samples.reserve(across * across)
  }

  while @next_sampled_row < min(@cells.bottom(), rows.bottom - 1) {
    upper = rows.row(@next_sampled_row)[2 * @cells.left..][..2 * @cells.width + 2]
    lower = rows.row(@next_sampled_row + 1)[2 * @cells.left..][..2 * @cells.width + 2]
    sample_cells(edit @samples, upper, lower)
    @next_sampled_row += sample_spacing
  }

  while @next_row < @cells.bottom() {
    strip = (@next_row - @window.top) / block_side
    end = min(@window.top + (strip + 1) * block_side, @cells.bottom())
    if end >= rows.bottom { return }

    edit in_frame = @columns[@cells.left - @window.left..][..@cells.width + 1]
    find_column_peaks(rows, @cells.left, @next_row, end, edit in_frame)
    find_block_peaks(@columns, edit @peaks.chunk(strip, across), (a, b) => mean_up(a, b))
    show(strip, @columns)
    @next_row = end
  }

  @sky = ranks.nth_smallest(@samples, @samples.size / 2)
  (@columns, @samples) = ([], [])
}

// Adds 1 for each block that may have a cell above `threshold`.
pub simd fn Sketch.count_bright_blocks(self, threshold: u32, edit counts: [u8]) {
  require counts.size == @peaks.size

  // There are only a dozen sketches to count.
  for i, peak in @peaks { counts[i] = counts[i] +% u8(4 * u32(peak) > threshold) }
}

const sample_spacing = 8

fn sample_cells(edit samples: List<u32>, upper: [u8], lower: [u8]) {
  require upper.size == lower.size

  for at in 0..upper.size - 3 by 2 * sample_spacing {
    // Each has two levels, and the lower halves can't carry past 17 bits.
    (a, b) = (upper.load_be32(at) ^ 0x8000_8000, lower.load_be32(at) ^ 0x8000_8000)
    samples.push((a >> 16) + (b >> 16) + (a & 0xffff) + (b & 0xffff))
  }
}

const lanes = 32

// Finds the highest mean of two pixels, one above the other, in each column from `left` on. It
// looks at the rows from `top` to `last`.
simd fn find_column_peaks(rows: Rows, left: Int, top: Int, last: Int, edit peaks: [Level]) {
  require top < last <= top + block_side

  if peaks.size < lanes or last < top + block_side {
    peaks.fill(0)
    for y in top..last {
      upper = rows.row(y)[2 * left..][..2 * peaks.size]
      lower = rows.row(y + 1)[2 * left..][..2 * peaks.size]
      for x in 0..peaks.size {
        peaks[x] = max(peaks[x], mean_up(level_at(upper, 2 * x), level_at(lower, 2 * x)))
      }
    }

    return
  }

  var lines = [rows.row(top)[2 * left..][..2 * peaks.size]; block_side + 1]
  for i in 1..=block_side { lines[i] = rows.row(top + i)[2 * left..][..2 * peaks.size] }

  // The last vector overlaps the one before it.
  for step in 0..peaks.size.ceil_div(lanes) {
    x = min(step * lanes, peaks.size - lanes)
    var upper = [u16(0); lanes], peak = [u16(0); lanes]
    for i in 0..=block_side {
      pixels = lines[i][2 * x..][..2 * lanes]
      for k in 0..lanes {
        level = level_at(pixels, 2 * k)
        if i > 0 { peak[k] = max(peak[k], mean_up(upper[k], level)) }
        upper[k] = level
      }
    }

    peaks[x..][..lanes].copy_from(peak)
  }
}

// Finds the highest `joined` value of two neighboring columns in each block.
pub simd fn find_block_peaks(
  columns: [Level],
  edit peaks: [Level],
  joined: fn(Level, Level) -> Level,
) {
  require columns.size == peaks.size * block_side + 1

  for block in 0..peaks.size {
    var peak: Level = 0
    for k in 0..block_side {
      x = block * block_side + k
      peak = max(peak, joined(columns[x], columns[x + 1]))
    }

    peaks[block] = peak
  }
}

// This rounds up, so that a peak is never too low.
inline fn mean_up(a: Level, b: Level) -> Level { u16((u32(a) + u32(b) + 1) >> 1) }
