// Words the night's results for a person.
import time
import unicode { Align }
import ./cull { Judged }
import ./night { Unreadable }

const headings: List<Text> = [
  "Frame", "Start", "Stars", "Width", "Elong", "Sharp", "Transp", "Noise", "Weight", "Verdict",
]

pub fn frames_table(frames: [Judged], unreadable: [Unreadable]) -> Text {
  var rows = [headings] + frames.map(frame => frame_row(frame))
  for file in unreadable {
    rows.push([file.name, "-", "-", "-", "-", "-", "-", "-", "-", file.reason()])
  }

  alignments = List.filled_by(headings.size - 1, i => if i == 0 { Align.left } else { Align.right })
  unicode.format_table(rows, alignments)
}

fn frame_row(frame: Judged) -> List<Text> {
  stars = frame.scores.stars
  [
    frame.exposure.name,
    clock(frame.exposure.start),
    "{frame.scores.measured}/{frame.scores.marked}",
    figure(stars?.sharpness.width, 2),
    figure(stars?.sharpness.elongation, 2),
    figure(stars.map(found => found.sharpness.score()), 1),
    figure(stars?.transparency, 2),
    frame.exposure.noise.to_fixed(1),
    figure(frame.verdict.weight(), 2),
    frame.verdict.reason() else "keep",
  ]
}

fn figure(value: F64?, places: Int) -> Text {
  value.map(number => number.to_fixed(places)) else "-"
}

fn clock(moment: Moment) -> Text {
  of_day = time.time_of_day(moment)
  "{of_day.hour.zero_pad(2)}:{of_day.minute.zero_pad(2)}:{of_day.second.zero_pad(2)}"
}
