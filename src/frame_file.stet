// An exposure on disk. It's read a piece at a time, so a whole frame is never in memory.
import io
import ./cutouts { Cutouts }
import ./fits
import ./rect { Rect }
import ./rows { Rows }

pub type FrameFile { file: io.File, pixels_at: Int, pub readonly header: fits.Header }

pub fn open(path: Path) -> FrameFile {
  file = io.open(path)
  var cards = fits.Cards(), block = [u8(0); fits.block_size], at = 0
  loop {
    size = file.read_at(at, edit block)
    at += size
    if cards.add_block(block[..size]) { break }
  }

  // This comes before any buffer is sized by the header's numbers.
  header = cards.header()
  if (file.size() - at) / 2 < header.width * header.height { fail fits.Problem.cut_short }

  FrameFile { file, pixels_at: at, header }
}

// Reads the whole frame, and calls `visit` after each band of rows.
pub fn FrameFile.sweep(self, band_bytes: Int, visit: fn(Rows)) {
  var latest = Rows(@header.width, @header.height, band_bytes)
  while latest.advance((y, edit band) => @read_pixels(0, y, edit band)) { visit(latest) }
}

// Returns a row as it is in the file.
pub fn FrameFile.read_row(self, y: Int) -> List<u8> {
  var bytes = List.filled(2 * @header.width, u8(0))
  @read_pixels(0, y, edit bytes)
  bytes
}

pub fn FrameFile.bounds(self) -> Rect {
  Rect { left: 0, top: 0, width: @header.width, height: @header.height }
}

// Returns the pixels of a part of the frame, row by row. It only reads what `cutouts` lacks.
pub fn FrameFile.read(self, part: Rect, cutouts: Cutouts) -> List<fits.Level> {
  require @bounds().contains(part)

  (row_size, kept) = (2 * part.width, cutouts.best_for(part))
  var bytes = List.filled(row_size * part.height, u8(0))
  for y in part.top..part.bottom() {
    edit row = bytes.chunk(y - part.top, row_size)
    if kept is some(cutout) and cutout.area.top <= y < cutout.area.bottom() {
      row.copy_from(cutout.row(y)[2 * (part.left - cutout.area.left)..][..row_size])
    } else {
      @read_pixels(part.left, y, edit row)
    }
  }

  levels_of(bytes)
}

simd fn levels_of(bytes: [u8]) -> List<fits.Level> {
  List.filled_by(bytes.size / 2, i => rows.level_at(bytes, 2 * i))
}

fn FrameFile.read_pixels(self, x: Int, y: Int, edit into: [u8]) {
  size = @file.read_at(@pixels_at + 2 * (y * @header.width + x), edit into)
  if size < into.size { fail fits.Problem.cut_short }
}
