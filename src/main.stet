import cli
import io
import ./drift
import ./exposure
import ./fits
import ./marks
import ./patch

type Frames = List<cli.File> where it.size > 0

// Measures telescope exposures, and chooses which are worth stacking.
data Options {
  frames: Frames,              // 16-bit FITS files
  stars: cli.File,             // the marked stars, with an x and a y on each line
  radius: patch.Radius = 16,   // how far around a star to measure
  search: drift.Search = 100,  // how far the stars may have moved from their marks
  saturation: u16?,            // the level where pixels clip, if the frames don't show it
}

Options is cli.Cli {
  frames as "FRAME",
  stars as "-s --stars FILE",
  radius as "--radius PIXELS",
  search as "--search PIXELS",
  saturation as "--saturation ADU"
}

fn main() -> u8 {
  options = cli.read<Options>("skycull") catch e { return cli.report(e) }
  stars = marks.parse(io.read_text(options.stars.path())) catch e {
    return match e {
      marks.InvalidLine(line) => io.report(
        2,
        "skycull: {options.stars}: line {line.line_number} isn't an x and a y, counted from 1",
      )
      io.Error(error) => io.report(2, "skycull: {error}")
    }
  }

  settings = exposure.Settings {
    marks: stars,
    radius: options.radius,
    search: options.search,
    saturation: options.saturation,
  }

  for file in options.frames {
    measured = exposure.measure(file.path(), settings) catch e {
      return match e {
        fits.Problem(problem) => io.report(1, "skycull: {file}: {problem.message()}")
        io.Error(error) => io.report(1, "skycull: {error}")
      }
    }

    found = measured.stars.count(star => star is :measured(_))
    Console.print("{file}: noise {measured.noise.to_fixed(1)}, {found} stars")
  }

  0
}
