// Guesses a frame's drift from its first few stars, so that the others can be cut out as their rows
// pass. A wrong guess only costs time, since what wasn't cut out is read again from the file.
import ./drift { Drift, Side }
import ./fits { Level }
import ./marks { Point }
import ./sketch { block_side }

// Each block of shifts, on each side, scores a point for each doubling of the light that it would
// put a mark on. So several stars outweigh one that's very bright.
pub type Hunch {
  search: Int,
  across: Int,
  scores: List<Int>,
  best: Int = 0,
  pub readonly drift: Drift? = none,
}

// One faint star scores about this much, and three bright ones this much.
const min_score = 5
const sure_score = 24

pub fn Hunch.new(search: Int) -> Hunch {
  across = (2 * search + 1).ceil_div(block_side)
  Hunch { search, across, scores: List.filled(Side.all.size * across * across, 0) }
}

pub fn Hunch.is_sure(self) -> Bool { @scores[@best] >= sure_score }

// Scores one strip of a mark's window, by the peaks of its columns. Those outside the frame are 0.
pub fn Hunch.add(edit self, side: Side, strip: Int, columns: [Level]) {
  // A hot pixel lights only one column, so it's the lower of two neighbors that counts.
  var peaks = List.filled(@across, u16(0)), sky = u16.max_value()
  sketch.find_block_peaks(columns, edit peaks, (a, b) => min(a, b))
  for peak in peaks {
    sky = if peak > 0 { min(sky, peak) } else { sky }
  }

  var total = 0
  for edit peak in peaks {
    peak = u16(peak.saturating_sub(sky).bit_width())
    total += peak
  }

  (start, usual) = ((Int(side) * @across + strip) * @across, total.ceil_div(@across))
  var top = @scores[@best]
  for i, edit score in @scores[start..][..@across] {
    score += max(peaks[i] - usual - 1, 0)
    if score > top { (top, @best) = (score, start + i) }
  }

  if top >= min_score and (@best - start).abs() < 3 * @across { @drift = @middle_of_best() }
}

// A star spreads over several blocks, and their scores show where its middle is.
fn Hunch.middle_of_best(self) -> Drift {
  area = @across * @across
  scores = @scores.chunk(@best / area, area)
  (column, row) = (@best % @across, @best % area / @across)
  var total = 0, by_x = 0, by_y = 0
  for y in max(row - 2, 0)..min(row + 3, @across) {
    for x in max(column - 2, 0)..min(column + 3, @across) {
      weight = max(3 * scores[y * @across + x] - @scores[@best], 0)
      (total, by_x, by_y) = (total + weight, by_x + weight * x, by_y + weight * y)
    }
  }

  corner = block_side / 2 - @search
  shift = Point { x: block_side * by_x / total + corner, y: block_side * by_y / total + corner }
  Drift { side: Side.all[@best / area], shift }
}
