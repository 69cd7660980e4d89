// An exposure on disk. It's read a piece at a time, so a whole frame is never in memory.
import io
import ./fits

pub type FrameFile { file: io.File, pixels_at: Int, pub readonly header: fits.Header }

pub fn open(path: Path) -> FrameFile {
  file = io.open(path)
  var cards = fits.Cards(), block = [u8(0); fits.block_size], at = 0
  loop {
    size = file.read_at(at, edit block)
    at += size
    if cards.add_block(block[..size]) { break }
  }

  // This comes before any buffer is sized by the header's numbers.
  header = cards.header()
  if (file.size() - at) / 2 < header.width * header.height { fail fits.Problem.cut_short }

  FrameFile { file, pixels_at: at, header }
}
