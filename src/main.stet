// skycull [--stars FILE] FRAME...
import cli
import io
import system
import ./choice
import ./cull
import ./dim_matches
import ./drift
import ./export
import ./exposure
import ./faults
import ./marks
import ./night
import ./patch
import ./picks
import ./report
import ./settings { Settings }

type Frames = List<cli.File> where it.size > 0
type Adu = u16 where it > 0, "has to be from 1 to 65535"
type Minutes = Int where 1 <= it <= 100_000, "has to be from 1 to 100000"

// Measures telescope exposures, and chooses which are worth stacking.
data Options {
  frames: Frames,  // 16-bit FITS files
  stars: cli.File?,  // your own marks: an x and a y on each line, under any [FILTER]
  max_stars: picks.Count?,  // how many stars to choose for each filter, if not 30
  list_stars: Bool,  // print the stars that are chosen, in place of the report
  max_elongation: faults.Ratio = 1.3,  // a star's length over its width
  max_blur: faults.Ratio = 1.4,  // star width, over that of the night's best frames
  max_width: faults.Width?,  // star width (FWHM), whatever the night was like
  min_transparency: faults.Share = 0.7,  // starlight, over that of the night's best frames
  max_noise: faults.Ratio = 1.5,  // sky noise, over that of the night's best frames
  max_black: faults.Share = 0.1,  // the share of a frame's pixels that are at 0 ADU
  min_time: Minutes?,  // take back a filter's best rejected frames until it has this much
  radius: patch.Radius = 16,  // how far around a star to measure
  search: drift.Search = 100,  // how far the stars may have moved from their marks
  saturation: Adu?,  // the level where pixels clip, if the frames don't show it
  csv: Bool,  // print a row for each frame as CSV, in place of the report
}
  where stars is none or not list_stars, "--stars can't be used with --list-stars",
    stars is none or max_stars is none, "--stars can't be used with --max-stars",
    not (csv and list_stars), "--csv can't be used with --list-stars"

Options is cli.Cli {
  frames as "FRAME",
  stars as "-s --stars FILE",
  max_stars as "--max-stars COUNT",
  max_elongation as "-e --max-elongation RATIO",
  max_blur as "--max-blur RATIO",
  max_width as "--max-width PIXELS",
  min_transparency as "--min-transparency RATIO",
  max_noise as "--max-noise RATIO",
  max_black as "--max-black SHARE",
  min_time as "--min-time MINUTES",
  radius as "--radius PIXELS",
  search as "--search PIXELS",
  saturation as "--saturation ADU"
}

fn Options.limits(self) -> faults.Limits {
  faults.Limits {
    max_elongation: @max_elongation,
    max_blur: @max_blur,
    max_width: @max_width,
    min_transparency: @min_transparency,
    max_noise: @max_noise,
    max_black: @max_black,
    radius: @radius,
  }
}

fn Options.least_time(self) -> Duration { 1m * (@min_time else 0) }

fn Options.settings(self) -> Settings {
  Settings { radius: @radius, search: @search, saturation: @saturation }
}

fn Options.choose(self) -> choice.Choice {
  choice.choose(@frames, choice.Request {
    settings: @settings(),
    max_black: @max_black,
    max_stars: @max_stars else picks.usual_count,
  })
}

data BadMarks { message: Text }

fn read_marks(file: cli.File) -> marks.Marks {
  marked = marks.parse(io.read_text(file.path())) catch e {
    message = match e {
      marks.Mistake(mistake) => mistake.message()
      io.Error(error) => "{error.reason}"
    }

    fail BadMarks { message }
  }

  if marked.is_blank() { fail BadMarks { message: "no star is marked" } }
  marked
}

// A frame is measured by three marks or more, all over 6 pixels apart, or else by none.
claim before exposure.examine(_, points, _, _) { marks.are_none_or_enough(points) }

// No file is ever changed.
claim never uses files except [files.read]

// Exits with 1 if a frame was unreadable, with 2 for a mistake in the options or the marks, and
// with 3 if the output was lost.
fn main() -> u8 {
  // The frames that are judged are those that were measured, less their dim matches, and the limits
  // are the user's.
  claim before dim_matches.remove(exposures, _, _) {
    last night.measure returned measured and identical(exposures, measured.exposures)
  }

  claim before cull.judge_night(exposures, limits, min_time) {
    (last dim_matches.remove returned believed and identical(exposures, believed))
      and any cli.read<Options>(_, _, _, _, _) returned options {
        limits.max_elongation == options.max_elongation
          and limits.max_blur == options.max_blur
          and limits.max_width == options.max_width
          and limits.min_transparency == options.min_transparency
          and limits.max_noise == options.max_noise
          and limits.max_black == options.max_black
          and limits.radius == options.radius
          and min_time.micros() == 60_000_000 * (options.min_time else 0)
      }
  }

  // They're in the order that they were taken.
  claim before cull.judge_night(exposures, _, _) {
    every j in 0..exposures.size {
      every i in 0..j { exposures[i].start <= exposures[j].start }
    }
  }

  options = cli.read<Options>("skycull") catch e { return cli.report(e) }
  if options.list_stars {
    chosen = options.choose()
    return finish(chosen.list, chosen.unreadable)
  }

  marked = match options.stars {
    some(file) => read_marks(file) catch e {
      return io.report(2, "skycull: {file}: {system.unquoted_line(e.message)}")
    }
    // Reading the list back makes this the very run that --stars would give.
    none => marks.parse(options.choose().list) catch _ { panic("a list of chosen stars is valid") }
  }

  distinct = night.without_repeats(options.frames)
  measured = night.measure(distinct, marked, options.settings())
  believed = dim_matches.remove(measured.exposures, options.radius, options.max_black)
  frames = cull.judge_night(believed, options.limits(), options.least_time())
  output = if options.csv {
    // A script has to get each file's own name, even one that isn't UTF-8.
    system.raw_name_bytes(export.csv_text(frames, measured.unreadable))
  } else {
    report.text(frames, measured.unreadable, options.least_time()).into_bytes()
  }

  finish(output, measured.unreadable.size)
}

fn finish(output: [u8], unreadable: Int) -> u8 {
  io.with_stdout(add => add(output)) catch e {
    return io.report(3, "skycull: the output is incomplete: {e}")
  }

  if unreadable == 0 { return 0 }
  io.report(1, "skycull: {unreadable} of the files couldn't be read")
}
