// Picks the stars to mark from one frame, whose census has been taken.
import ./canvas
import ./census { Census }
import ./cutouts
import ./doubles { JumpFinder }
import ./exposure
import ./fitness
import ./frame_file { FrameFile }
import ./gauge { Gauge, Sighting }
import ./glow
import ./marks { min_marks }
import ./patch { Patch }
import ./point { Point }
import ./rect { square_around }
import ./rows
import ./settings { Settings }
import ./sources { Source }

pub type Count = Int where 3 <= it <= 200, "has to be from 3 to 200"

// This many are looked at for a jump, however many are marked.
pub const usual_count = 30

// Returns the marks of the highest fit stars, by y and then x. It's none if there are too few, or
// if the frame is doubled.
pub fn of(frame: FrameFile, found: Census, settings: Settings, most: Count) -> List<Point>? {
  claim if succeeds and result is some(points) {
    3 <= points.size <= most and every mark in points {
      any own in found.hopefuls { own.at == mark }
    }
  }

  // With just these marks, each of the frame's stars was measured, and they weren't doubled.
  claim if succeeds and result is some(points) {
    last exposure.examine(points: points) returned trial
      and trial.stars.jump is none
      and every star in trial.stars.by_mark { star is :measured(_) }
  }

  // The file is opened again for this, and may have been replaced meanwhile.
  if frame.bounds() != found.rules.frame { return none }

  if is_doubled(frame, found, doubles.short_jumps(settings.radius), found.sample) { return none }

  // A star is marked at its brightest pixel, and may be measured around another.
  gauge = Gauge { frame, settings, noise: found.stats.noise, saturation: found.rules.saturation }
  var fit = List<Sighting>(), next = 0
  loop {
    invariant every one in fit {
      any own in found.hopefuls { own.at == one.place }
    }

    while fit.size < max(most, usual_count) and found.hopefuls.get(next) is some(own) {
      next += 1
      seen = gauge.sight(own.at, cutouts.empty(frame.bounds()))
      if seen.star is :measured(_)
          and not is_on_uneven_glow(frame, found, own, seen.center)
          and not has_faint_neighbor(frame, found, own) {
        fit.push(seen)
      }
    }

    points = marks_of(fit.first_items(most))
    if points.size < min_marks { return none }

    centers = fit.first_items(usual_count).map(one => one.center)
    if is_doubled(frame, found, doubles.long_jumps(settings.radius), centers) { return none }

    // Following the marks can move them by a pixel or so, which may lose a star that only just fit.
    trial = exposure.examine(frame, points, settings, rows.usual_band_bytes)
    if trial.stars.by_mark.all(star => star is :measured(_)) {
      return if trial.stars.jump is none { points } else { none }
    }

    for i, mark in points {
      if trial.stars.by_mark[i] is not :measured(_) { fit.retain(one => one.place != mark) }
    }
  }
}

// Fit stars are over twice the radius apart, so the rule for near marks drops none of them.
fn marks_of(fit: [Sighting]) -> List<Point> {
  claim result.size <= fit.size and marks.are_apart(result)
  claim every mark in result {
    any one in fit { one.place == mark }
  }

  var points = List<Point>()
  for one in fit.sorted_by(one => (one.place.y, one.place.x)) {
    marks.push_if_new(edit points, one.place)
  }

  points
}

fn is_on_uneven_glow(frame: FrameFile, found: Census, own: Source, center: Point) -> Bool {
  radius = found.rules.radius
  pixels = frame.read_part(patch.area_around(center, radius))
  glow.is_too_uneven(Patch { radius, pixels }, own, found.stats.noise)
}

// A star that's too faint to be shown may still be over an eighth as high as this one.
fn has_faint_neighbor(frame: FrameFile, found: Census, own: Source) -> Bool {
  (least, radius) = (fitness.least_rival(own), found.rules.radius)
  if least >= fitness.least_shown(found.stats.noise) { return false }

  window = square_around(own.at, 2 * radius + sources.reach(radius)).overlap(frame.bounds())
    else panic("the star is in the frame")
  pixels = canvas.of(window, frame.read_part(window))
  near = sources.find(pixels, square_around(own.at, 2 * radius), radius, found.stats.noise, least)

  // Once fainter pixels count, the star's own peak may be one of another color.
  itself = square_around(own.at, 2)
  near.any(other => not itself.has(other.at) and found.rules.is_crowded_by(own, other))
}

fn is_doubled(frame: FrameFile, found: Census, span: doubles.Span, stars: [Point]) -> Bool {
  finder = JumpFinder(frame.bounds(), found.stats, span)
  finder.is_doubled_for_choice(stars, part => frame.read_part(part))
}
