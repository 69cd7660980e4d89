// What a frame's pixels show as a whole, whichever stars are marked.
import ./clipping { Clipping }
import ./fits
import ./frame_file { FrameFile }
import ./roof { Tiles }
import ./sky_noise { Gaps }
import ./survey { Survey }

// The sum and the sky's noise are in ADU.
pub data Stats { pixel_sum: Int, noise: F64, clipping: Clipping }

// `survey` has had all of the frame's pixels.
pub fn Stats.new(survey: Survey, noise: F64) -> Stats {
  counts = survey.clipping()
  Stats { pixel_sum: survey.sum - counts.pixels * Int(survey.zero), noise, clipping: counts }
}

// Returns the noise of the open sky if the `tiles` show a roof, and otherwise the whole frame's.
// Rows are only read for that if `gaps`, which a sweep may have gathered, can't give it.
pub fn noise_of(frame: FrameFile, tiles: Tiles?, gaps: Gaps?) -> F64 {
  tiles?.open_noise(part => frame.read_part(part))
    else gaps?.noise()
    else sky_noise.from_all_gaps(frame.header.height, y => frame.read_row(y))
    else fail fits.Problem.too_small
}
