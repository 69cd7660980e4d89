import cli
import io
import ./fits
import ./frame_file

type Frames = List<cli.File> where it.size > 0

// Measures telescope exposures, and chooses which are worth stacking.
data Options {
  frames: Frames,  // 16-bit FITS files
}

Options is cli.Cli { frames as "FRAME" }

fn main() -> u8 {
  options = cli.read<Options>("skycull") catch e { return cli.report(e) }
  for file in options.frames {
    survey = frame_file.open(file.path()).survey(65000) catch e {
      return match e {
        fits.Problem(problem) => io.report(1, "skycull: {file}: {problem.message()}")
        io.Error(error) => io.report(1, "skycull: {error}")
      }
    }

    Console.print("{file} {survey.totals.sum} {survey.totals.saturated}")
  }

  0
}
