// Words the night's results for a person.
import printf
import time
import unicode { Align }
import ./cull { Judged }
import ./faults { Condition }
import ./figures
import ./night { Unreadable }
import ./timeline { Spell }

pub fn text(frames: [Judged], unreadable: [Unreadable], min_time: Duration) -> Text {
  var listing = frames_table(frames, unreadable)
  if frames.is_empty() { return listing }

  spells = timeline.spells_of(frames)
  listing.add("\n{timeline_table(spells)}\n{summary(spells, unreadable.size)}")
  listing.add(top_up_summary(frames, min_time))
  listing
}

const headings: List<Text> = [
  "Frame", "Start", "Stars", "Width", "Elong", "Sharp", "Transp", "Noise", "Weight", "Verdict",
]

fn frames_table(frames: [Judged], unreadable: [Unreadable]) -> Text {
  var rows: List<List<Text>> = [headings]
  rows.reserve_exact(frames.size + unreadable.size)
  for frame in frames { rows.push(frame_row(frame)) }
  for file in unreadable {
    rows.push([file.name, "-", "-", "-", "-", "-", "-", "-", "-", file.reason()])
  }

  alignments = List.filled_by(headings.size - 1, i => if i == 0 { Align.left } else { Align.right })
  unicode.format_table(rows, alignments)
}

fn frame_row(frame: Judged) -> List<Text> {
  stars = frame.scores.stars
  [
    frame.exposure.name,
    clock(frame.exposure.start),
    "{frame.scores.measured}/{frame.scores.marked}",
    figure(stars?.sharpness.width, 2),
    figure(stars?.sharpness.elongation, 2),
    figure(stars.map(found => found.sharpness.score()), 1),
    figure(stars?.transparency, 2),
    frame.exposure.stats.noise.to_fixed(1),
    frame.verdict.weight().map(weight => figures.apart_from(weight, 0.0, 2)) else "-",
    match frame.verdict {
      :kept(_, []) => "keep"
      :kept(_, despite) => "keep despite {cull.reason_for(despite)}"
      :rejected(found) => cull.reason_for(found)
    },
  ]
}

// The longest spell's bar has this many marks.
const bar_size = 30

fn timeline_table(spells: [Spell]) -> Text {
  unicode.format_table(timeline_rows(spells), [:left, :left, :left, :right, :right])
}

fn timeline_rows(spells: [Spell]) -> List<List<Text>> {
  claim result.size == spells.size + 1
  claim every i in 0..spells.size { shows_usable_so_far(result[i + 1], spells[..i + 1]) }

  longest = spells.map(spell => spell.exposed).max() else panic("there's a frame")
  var rows: List<List<Text>> = [
    ["Date (UTC)", "From", "To", "Frames", "Usable so far", "Condition"],
  ]
  var usable = 0
  for i, spell in spells {
    invariant rows.size == i + 1
    invariant usable
      == spells[..i].sum(one => if one.condition == :usable { one.exposed } else { 0 })
    invariant every j in 0..i { shows_usable_so_far(rows[j + 1], spells[..j + 1]) }

    usable += timeline.usable_time([spell])
    date = time.date(spell.start)
    mark = if spell.condition == :usable { "#" } else { "." }
    rows.push([
      if i > 0 and date == time.date(spells[i - 1].start) { "" } else { "{date}" },
      clock(spell.start),
      clock(spell.end),
      "{spell.frames}",
      span(usable),
      spell.condition.label,
      mark.repeat((bar_size * spell.exposed).ceil_div(longest)),
    ])
  }

  rows
}

// Whether a row's "Usable so far" is the total of the usable spells among these.
spec fn shows_usable_so_far(row: [Text], spells: [Spell]) -> Bool {
  any micros: Int {
    micros == spells.sum(spell => if spell.condition == :usable { spell.exposed } else { 0 })
      and row.get(4) == span(micros)
  }
}

fn summary(spells: [Spell], unreadable: Int) -> Text {
  (usable, exposed) = (timeline.usable_time(spells), timeline.exposed_time(spells))
  kept = count_frames(spells.filter(spell => spell.condition == :usable))
  named = count_frames(spells) + unreadable
  var lines = "Kept {kept.with_commas()} of {named.with_noun("frame", "frames")}. "
  lines.add("{span(usable)} of {span(exposed)} is usable ({100 * usable / exposed}%).\n")

  for condition in Condition.all {
    lost = spells.filter(spell => spell.condition == condition)
    if condition == :usable or lost.is_empty() { continue }
    frames = count_frames(lost).with_noun("frame", "frames")
    lines.add("Lost {span(timeline.exposed_time(lost))} ({frames}) to {condition.label}.\n")
  }

  if unreadable > 0 {
    lines.add("Couldn't read {unreadable.with_noun("file", "files")}.\n")
  }

  lines
}

fn top_up_summary(frames: [Judged], min_time: Duration) -> Text {
  var taken = 0, taken_micros = 0, kept_micros = Map<Text, Int>()
  for frame in frames {
    edit of_filter = kept_micros.get_or_insert(frame.exposure.filter, 0)
    :kept(_, despite) = frame.verdict else continue
    of_filter += frame.exposure.duration.micros()
    if not despite.is_empty() {
      taken += 1
      taken_micros += frame.exposure.duration.micros()
    }
  }

  var lines = ""
  if taken > 0 {
    lines.add("Took back {span(taken_micros)} ({taken.with_noun("frame", "frames")}).\n")
  }

  for filter in kept_micros.keys().sorted() {
    missing = min_time.micros() - kept_micros[filter]
    if missing <= 0 { continue }
    place = if filter.is_empty() { "" } else { " in {printf.replace_control_chars(filter)}" }
    lines.add("Still {span(missing)} short{place}.\n")
  }

  lines
}

fn count_frames(spells: [Spell]) -> Int { spells.sum(spell => spell.frames) }

// Rounds down, to a second if the time is a minute or more.
fn span(micros: Int) -> Text {
  seconds = micros / 1_000_000
  if seconds < 60 { return "{F64(micros) / 1e6}s" }
  rest = "{(seconds % 60).zero_pad(2)}s"
  if seconds < 3600 { return "{seconds / 60}m {rest}" }
  "{seconds / 3600}h {(seconds / 60 % 60).zero_pad(2)}m {rest}"
}

expect [0, 1500, 59_500_000, 60_900_000, 3_599_000_000, 93_605_000_000].map(n => span(n))
  == ["0s", "0.0015s", "59.5s", "1m 00s", "59m 59s", "26h 00m 05s"]

fn figure(value: F64?, places: Int) -> Text {
  value.map(number => number.to_fixed(places)) else "-"
}

fn clock(moment: Moment) -> Text {
  of_day = time.time_of_day(moment)
  "{of_day.hour.zero_pad(2)}:{of_day.minute.zero_pad(2)}:{of_day.second.zero_pad(2)}"
}
