// Writes every frame's verdict and measurements as CSV, for a stacking script.
import csv
import time
import ./cull { Judged }
import ./figures
import ./night { Unreadable }

const headings: List<Text> = [
  "file", "kept", "weight", "reason", "start", "seconds", "filter", "width", "elongation",
  "sharpness", "transparency", "noise", "stars", "saturated_stars", "pixel_sum", "saturated_pixels",
]

pub fn csv_text(frames: [Judged], unreadable: [Unreadable]) -> Text {
  var writer = csv.Writer.for_programs(',', line_ending: :lf)
  writer.write_row(headings)
  for frame in frames { writer.write_row(frame_row(frame)) }
  for file in unreadable {
    var row: List<Text> = [file.name, "no", "", file.reason()]
    row.grow_to(headings.size, "")
    writer.write_row(row)
  }

  writer.take_text()
}

fn frame_row(frame: Judged) -> List<Text> {
  claim result.size == headings.size and result[0] == frame.exposure.name
  claim headings[1] == "kept" and (result[1] == "yes") == (frame.verdict is :kept(_, _))
  claim headings[3] == "reason" and (result[3] == "") == (frame.verdict is :kept(_, _))
  claim headings[12] == "stars" and result[12] == "{frame.scores.measured}"
  claim headings[13] == "saturated_stars" and result[13] == "{frame.scores.saturated}"
  claim headings[14] == "pixel_sum" and result[14] == "{frame.exposure.stats.pixel_sum}"
  claim headings[15] == "saturated_pixels"
    and result[15] == "{frame.exposure.stats.clipping.saturated}"

  (exposure, stars) = (frame.exposure, frame.scores.stars)
  [
    exposure.name,
    if frame.verdict is :kept(_, _) { "yes" } else { "no" },
    frame.verdict.weight().map(weight => figures.apart_from(weight, 0.0, 6)) else "",
    frame.verdict.reason() else "",
    time.format(exposure.start),
    "{exposure.duration.float_seconds()}",
    exposure.filter,
    cell(stars?.sharpness.width, 3),
    cell(stars?.sharpness.elongation, 2),
    cell(stars.map(found => found.sharpness.score()), 3),
    cell(stars?.transparency, 3),
    exposure.stats.noise.to_fixed(3),
    "{frame.scores.measured}",
    "{frame.scores.saturated}",
    "{exposure.stats.pixel_sum}",
    "{exposure.stats.clipping.saturated}",
  ]
}

fn cell(value: F64?, places: Int) -> Text { value.map(number => number.to_fixed(places)) else "" }
