// Counts the stars that a frame shows, in one sweep of its file.
import ./canvas
import ./clipping { Clipping }
import ./fitness { Rules }
import ./frame_file { FrameFile }
import ./patch
import ./point { Point }
import ./roof
import ./rows { Rows }
import ./settings { Settings }
import ./sources { Finder, Source }
import ./stats { Stats }
import ./survey { Survey }

// `hopefuls` are the stars that may be fit, from the one that's highest above its sky down.
// `sample` has the peaks of some stars that could be measured, fit or not.
pub data Census {
  shown: Int,
  sample: List<Point>,
  hopefuls: List<Source>,
  rules: Rules,
  stats: Stats,
}

// `band_bytes` is about how much to read at a time, and changes no answer.
pub fn of(frame: FrameFile, settings: Settings, band_bytes: Int) -> Census {
  (header, bounds) = (frame.header, frame.bounds())

  // The noise says what to look for, so its few rows are read first.
  noise = stats.noise_of(frame, roof.tiles_of(bounds, y => frame.read_row(y)), none)

  var survey = Survey(header.zero, settings.saturation, header.saturation)
  var finder = Finder(bounds, settings.radius, noise, fitness.least_shown(noise))
  var latest = Rows(header.width, header.height, band_bytes)
  var pixels = canvas.ring(bounds, 2 * sources.reach(settings.radius) + latest.band_rows)
  while frame.read_band(edit latest) {
    survey.add(latest.band())
    pixels.add(latest)
    finder.advance(pixels, latest.bottom)
  }

  shown = finder.found
  rules = Rules(shown, bounds, settings.radius, survey.saturation())
  Census {
    shown: shown.count(source => rules.is_star(source)),
    sample: sample_of(shown, rules),
    hopefuls: rules.hopefuls(shown),
    rules,
    stats: Stats(survey, noise),
  }
}

// Counts the pixels of one row in every `spacing`, without looking for stars.
pub fn clipping_of(frame: FrameFile, settings: Settings, spacing: Int) -> Clipping {
  header = frame.header
  var survey = Survey(header.zero, settings.saturation, header.saturation)
  for y in 0..header.height by spacing { survey.add(frame.read_row(y)) }
  survey.clipping()
}

// Even in a very crowded field, half of this many have no neighbor in common by chance.
const sample_size = 60

// They're taken evenly from top to bottom. The highest might all be specks or galaxies.
fn sample_of(shown: [Source], rules: Rules) -> List<Point> {
  stars = shown.filter(source => {
    rules.is_star(source)
      and source.level < rules.saturation
      and rules.frame.contains(patch.area_around(source.at, rules.radius))
  })

  size = min(stars.size, sample_size)
  List.filled_by(size, i => stars[i * stars.size / size].at)
}
