// An exposure on disk. It's read a piece at a time, so a whole frame is never in memory.
import io
import ./drift { Rect }
import ./fits
import ./survey { Survey, band_rows }

pub type FrameFile { file: io.File, pixels_at: Int, pub readonly header: fits.Header }

pub fn open(path: Path) -> FrameFile {
  file = io.open(path)
  var cards = fits.Cards(), block = [u8(0); fits.block_size], at = 0
  loop {
    size = file.read_at(at, edit block)
    at += size
    if cards.add_block(block[..size]) { break }
  }

  // This comes before any buffer is sized by the header's numbers.
  header = cards.header()
  if (file.size() - at) / 2 < header.width * header.height { fail fits.Problem.cut_short }

  FrameFile { file, pixels_at: at, header }
}

// A band of rows is small enough to still be in the cache when it's surveyed.
pub fn FrameFile.survey(self, saturation: fits.Level) -> Survey {
  row_size = 2 * @header.width
  var result = Survey(@header.width, saturation)
  var band = List.filled(min(band_rows, @header.height) * row_size, u8(0))
  for top in 0..@header.height by band_rows {
    size = min(band_rows, @header.height - top) * row_size
    @read_pixels(0, top, edit band[..size])
    result.add_band(band[..size])
  }

  result
}

pub fn FrameFile.bounds(self) -> Rect {
  Rect { left: 0, top: 0, width: @header.width, height: @header.height }
}

// Returns the pixels of a part of the frame, row by row.
pub fn FrameFile.read(self, part: Rect) -> List<fits.Level> {
  require @bounds().contains(part)

  var bytes = List.filled(2 * part.width * part.height, u8(0))
  for row in 0..part.height {
    @read_pixels(part.left, part.top + row, edit bytes[2 * part.width * row..][..2 * part.width])
  }

  levels_of(bytes)
}

simd fn levels_of(bytes: [u8]) -> List<fits.Level> {
  List.filled_by(bytes.size / 2, i => survey.level_at(bytes, 2 * i))
}

fn FrameFile.read_pixels(self, x: Int, y: Int, edit into: [u8]) {
  size = @file.read_at(@pixels_at + 2 * (y * @header.width + x), edit into)
  if size < into.size { fail fits.Problem.cut_short }
}
