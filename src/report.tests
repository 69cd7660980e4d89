// These tests read the report as a person would, and work out from the frames what it should say.
import ./exposure { Exposure }
import ./nights { Weather, any_min_time, any_night, exposure_under, exposures_under, usual_limits }

// Columns are two or more spaces apart.
fn cells_of(line: Str) -> List<Text> {
  var cells = List<Text>()
  for cell in line.split_text("  ") {
    if not cell.is_blank() { cells.push(cell.trim()) }
  }

  cells
}

// Returns the lines of the frames' table, the timeline and the summary.
fn sections_of(
  frames: [Judged],
  unreadable: [Unreadable] = [],
  min_time: Duration = 0s,
) -> List<List<Text>> {
  var sections: List<List<Text>> = [[]]
  for line in text(frames, unreadable, min_time).lines() {
    if line.is_empty() { sections.push([]) } else { sections[sections.size - 1].push(line) }
  }

  expect sections.size == 3
  sections
}

fn condition_of(frame: Judged) -> Condition {
  if frame.verdict is :rejected(found) { found[0].condition() } else { :usable }
}

fn micros_of(frames: [Judged]) -> Int { frames.sum(frame => frame.exposure.duration.micros()) }

fn kept_of(frames: [Judged]) -> List<Judged> {
  frames.filter(frame => frame.verdict is :kept(_, _))
}

fn time_of(moment: Moment) -> Text { time.format(moment)[11..19] }

// A dash stands for none.
fn is_within(cell: Str, error: F64, value: F64?) -> Bool {
  exact = value else return cell == "-"
  cell.to_float() is some(shown) and (shown - exact).abs() <= 1.001 * error
}

test "each frame's line has its own figures and verdict" (seed: u32) {
  exposures = any_night(seed)
  frames = cull.judge_night(exposures, usual_limits, any_min_time(seed))
  usual = cull.judge_night(exposures, usual_limits)
  lines = sections_of(frames)[0][1..].map(line => cells_of(line))
  expect lines.size == frames.size

  for i, frame in frames {
    [name, start, stars, width, elongation, sharpness, transparency, noise, weight, verdict] =
      lines[i] else panic("expected ten cells")
    (exposure, shape) = (exposures[i], exposures[i].stars.sharpness)
    expect name == exposure.name and start == time_of(exposure.start)
    expect stars == "{exposure.stars.measured()}/4"
    expect is_within(width, 0.005, shape?.width)
    expect is_within(elongation, 0.0, shape?.elongation)
    expect is_within(sharpness, 0.05, shape.map(found => found.score()))
    expect is_within(transparency, 0.005, frame.scores.stars?.transparency)
    expect is_within(noise, 0.05, exposure.stats.noise)
    expect is_within(weight, 0.005, frame.verdict.weight()) and weight.to_float() != 0.0
    expect verdict == match usual[i].verdict {
      :kept(_, _) => "keep"
      :rejected(found) => {
        prefix = if frame.verdict is :kept(_, _) { "keep despite " } else { "" }
        prefix + found.map(fault => fault.reason()).join("; ")
      }
    }
  }
}

test "each line of the timeline covers the next frames, and adds up the usable time" (seed: u32) {
  exposures = any_night(seed)
  frames = cull.judge_night(exposures, usual_limits, any_min_time(seed))
  var done = 0, date = ""
  for line in sections_of(frames)[1][1..] {
    cells = cells_of(line)
    if cells.size == 7 { date = cells[0] }
    [from, to, count, usable, condition, bar] = cells.last_items(6) else panic("expected six cells")
    spell = frames[done..][..count.to_int() else panic("expected a count")]
    end = spell.map(frame => frame.exposure.start + frame.exposure.duration).max()
      else panic("expected a frame")
    done += spell.size

    expect "{date}T{from}" == time.format(spell[0].exposure.start)[..19] and to == time_of(end)
    expect spell.all(frame => condition_of(frame).label == condition)
    expect usable == span(micros_of(kept_of(frames[..done])))
    expect bar == (if condition == "usable" { "#" } else { "." }).repeat(bar.size)
    if frames.get(done) is some(next) {
      expect condition_of(next).label != condition or next.exposure.start - end > 15m
    }
  }

  expect done == frames.size
}

test "the summary accounts for every frame and every second" (seed: u32, is_one_lost: Bool) {
  exposures = any_night(seed)
  frames = cull.judge_night(exposures, usual_limits, any_min_time(seed))
  unreadable = List.filled(Int(is_one_lost), Unreadable { name: "lost", problem: "it's gone" })
  (kept, named) = (kept_of(frames), frames.size + unreadable.size)
  (usable, exposed) = (micros_of(kept), micros_of(frames))

  var expected: List<Text> = [
    "Kept {kept.size} of {named.with_noun("frame", "frames")}. "
      + "{span(usable)} of {span(exposed)} is usable ({100 * usable / exposed}%).",
  ]
  for condition in Condition.all[1..] {
    lost = frames.filter(frame => condition_of(frame) == condition)
    if lost.is_empty() { continue }
    count = lost.size.with_noun("frame", "frames")
    expected.push("Lost {span(micros_of(lost))} ({count}) to {condition.label}.")
  }

  if is_one_lost { expected.push("Couldn't read 1 file.") }
  usual = kept_of(cull.judge_night(exposures, usual_limits))
  if kept.size > usual.size {
    count = (kept.size - usual.size).with_noun("frame", "frames")
    expected.push("Took back {span(usable - micros_of(usual))} ({count}).")
  }

  for (filter, ending) in [("", "short."), ("R, wide", "short in R, wide.")] {
    own = frames.filter(frame => frame.exposure.filter == filter)
    missing = any_min_time(seed).micros() - micros_of(kept_of(own))
    if not own.is_empty() and missing > 0 { expected.push("Still {span(missing)} {ending}") }
  }

  expect sections_of(frames, unreadable, any_min_time(seed))[2] == expected
}

test "each count in the summary has its comma" {
  exposures = exposures_under(2235) + exposures_under(1765, Weather { elongation: 2.0 })
  unreadable = List.filled(1000, Unreadable { name: "lost", problem: "it's gone" })
  expect sections_of(cull.judge_night(exposures, usual_limits), unreadable)[2] == [
    "Kept 2,235 of 5,000 frames. 62h 05m 00s of 111h 06m 40s is usable (55%).",
    "Lost 49h 01m 40s (1,765 frames) to trailing.",
    "Couldn't read 1,000 files.",
  ]
}

fn summary_of(exposures: [Exposure], min_time: Duration) -> List<Text> {
  sections_of(cull.judge_night(exposures, usual_limits, min_time), [], min_time)[2]
}

test "the count of frames that were taken back has its comma" {
  exposures = exposures_under(200) + exposures_under(1234, Weather { flux: 500.0 })
  expect summary_of(exposures, 100_000m)[1..]
    == ["Took back 34h 16m 40s (1,234 frames).", "Still 1626h 50m 00s short."]
}

test "short filters are listed in byte order, and a name can't add a line" {
  exposures = ["é", "b", "a\nKept", "", "Z"].map(filter => exposure_under(Weather { filter }))
  expect summary_of(exposures, 2m)[1..] == [
    "Still 20s short.",
    "Still 20s short in Z.",
    "Still 20s short in a�Kept.",
    "Still 20s short in b.",
    "Still 20s short in é.",
  ]
}

test "a filter that lacks a microsecond is short, and one with just enough isn't" {
  expect summary_of([Exposure { ..exposure_under(), duration: 1m - 1us }], 1m)[1..]
    == ["Still 0.000001s short."]
  expect summary_of([exposure_under(Weather { seconds: 60 })], 1m).size == 1
}
