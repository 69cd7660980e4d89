// Guesses a frame's drift from its first few stars, so that the others can be cut out as their rows
// pass. A wrong guess only costs time, since what wasn't cut out is read again from the file.
import ./drift { Drift, Search, Side }
import ./fits { Level }
import ./point { Point }
import ./sketch { Grid, block_side }

// Each block of shifts, on each side, scores a point for each doubling of the light that it would
// put a mark on. So several stars outweigh one that's very bright.
pub type Hunch {
  search: Search,
  grid: Grid,
  scores: List<u16>,
  best: Int = 0,
  peaks: List<Level>,  // scratch space for a strip
  pub readonly drift: Drift? = none,
}

// One faint star scores about this much, and three bright ones this much.
const min_score = 5
const sure_score = 24

pub fn Hunch.new(search: Search) -> Hunch {
  grid = Grid(2 * search + 1)
  scores = List.filled(Side.all.size * grid.size(), u16(0))
  Hunch { search, grid, scores, peaks: List.filled(grid.across, 0) }
}

pub fn Hunch.is_sure(self) -> Bool { @scores[@best] >= sure_score }

// Once it's sure, only the strips around its best block can still improve it.
pub fn Hunch.wants(self, side: Side, strip: Int) -> Bool {
  not @is_sure() or @is_near_best(@start_of(side, strip))
}

fn Hunch.start_of(self, side: Side, strip: Int) -> Int {
  Int(side) * @grid.size() + strip * @grid.across
}

fn Hunch.is_near_best(self, start: Int) -> Bool {
  -2 * @grid.across <= @best - start < 3 * @grid.across
}

// Scores one strip of a mark's window, by the peaks of its columns. Those outside the frame are 0.
pub simd fn Hunch.add(edit self, side: Side, strip: Int, columns: [Level]) {
  // A hot pixel lights only one column, so it's the lower of two neighbors that counts.
  sketch.find_block_peaks(columns, edit @peaks, (a, b) => min(a, b))

  var sky = u16.max_value(), total: u32 = 0
  for peak in @peaks {
    sky = min(sky, if peak > 0 { peak } else { u16.max_value() })
  }

  // Each peak becomes its number of doublings above the sky. None has over 16, so no sum wraps.
  for edit peak in @peaks {
    peak = u16(32 - u32(peak.saturating_sub(sky)).leading_zeros())
    total = total +% u32(peak)
  }

  // A block only scores if it stands well out. Too few marks are scored for a score to wrap.
  usual = u16(Int(total).ceil_div(@grid.strips) + 1)
  (start, before) = (@start_of(side, strip), @scores[@best])
  edit scores = @scores[start..][..@peaks.size]
  var top: u16 = 0
  for i, doublings in @peaks {
    scores[i] = scores[i] +% doublings.saturating_sub(usual)
    top = max(top, scores[i])
  }

  if top > before {
    @best = start + (scores.find(top) else panic("the strip has its top score"))
  }

  if @scores[@best] >= min_score and @is_near_best(start) { @drift = @middle_of_best() }
}

// A star spreads over several blocks, and their scores show where its middle is.
fn Hunch.middle_of_best(self) -> Drift {
  (area, across) = (@grid.size(), @grid.across)
  scores = @scores.chunk(@best / area, area)
  (column, row) = (@best % across, @best % area / across)
  var total = 0, by_x = 0, by_y = 0
  for y in max(row - 2, 0)..min(row + 3, @grid.strips) {
    for x in max(column - 2, 0)..min(column + 3, across) {
      weight = max(3 * Int(scores[y * across + x]) - @scores[@best], 0)
      (total, by_x, by_y) = (total + weight, by_x + weight * x, by_y + weight * y)
    }
  }

  corner = block_side / 2 - @search
  shift = Point { x: block_side * by_x / total + corner, y: block_side * by_y / total + corner }
  Drift { side: Side.all[@best / area], shift }
}
