// Chooses which of a night's frames to stack, and how much each should count.
import ./exposure { Exposure }
import ./faults { Fault, Limits, Scores, Stars }
import ./sharpness
import ./standard { Standard }

pub type Faults = List<Fault> where it.size > 0

// A kept frame has its weight, which is 1 for the best frame through its filter.
pub type Verdict = kept(F64) | rejected(Faults)

pub fn Verdict.weight(self) -> F64? {
  if self is :kept(weight) { weight } else { none }
}

// Says why a frame was rejected, or returns none if it was kept.
pub fn Verdict.reason(self) -> Text? {
  claim (self is :rejected(_)) == (result is some(text) and not text.is_empty())

  :rejected(found) = self else return none
  var text = found[0].reason()
  for fault in found[1..] { text.add("; {fault.reason()}") }
  text
}

pub data Judged { exposure: read Exposure, scores: Scores, verdict: Verdict }

pub fn judge_night(exposures: [Exposure], limits: Limits) -> List<Judged> {
  // Every frame gets a verdict.
  claim result.size == exposures.size
  claim every i in 0..result.size { identical(result[i].exposure, exposures[i]) }

  // A frame is kept exactly when its scores are within the limits.
  claim every frame in result {
    (frame.verdict is :kept(_)) == faults.is_within(frame.scores, limits)
  }

  // Its scores are its own, and each reason for rejecting it is true of them.
  claim every frame in result { are_scores_of(frame.scores, frame.exposure) }
  claim every frame in result {
    if frame.verdict is :rejected(found) {
      every fault in found { faults.is_true_of(fault, frame.scores, limits) }
    }
  }

  // Whatever the scores and the other frames are, a kept frame's own stars aren't too elongated.
  claim every frame in result {
    if frame.verdict is :kept(_) {
      frame.exposure.stars.sharpness is some(shape) and shape.elongation <= limits.max_elongation
    }
  }

  // More than half of the stars that were measured in a kept frame are within the limit.
  claim every frame in result {
    if frame.verdict is :kept(_) {
      sharpness.are_most_within(frame.exposure.stars.stars, limits.max_elongation)
    }
  }

  // Filters pass different amounts of light, so frames are only compared within one.
  var groups = Map<Text, Group>()
  for filter, members in exposures.group_by(exposure => exposure.filter) {
    groups[filter] = Group(members, limits)
  }

  exposures.map(exposure => {
    group = groups.get(exposure.filter) else panic("every filter has a group")
    group.judge(exposure, limits)
  })
}

// This covers the scores that don't depend on the other frames.
spec fn are_scores_of(scores: Scores, exposure: Exposure) -> Bool {
  stars = exposure.stars.stars
  identical(scores.stars?.sharpness, exposure.stars.sharpness)
    and (scores.stars is none) == sharpness.are_too_few(stars)
    and scores.marked == stars.size
    and scores.measured == stars.count(star => star is :measured(_))
    and scores.saturated == stars.count(star => star is :saturated(_))
    and scores.is_overexposed == (exposure.saturated_pixels > exposure.pixels / 2)
}

// `best_worth` is that of the best kept frame, or 0 if none is kept.
type Group { standard: Standard, best_worth: F64 }

fn Group.new(exposures: [Exposure], limits: Limits) -> Group {
  standard = Standard(exposures)
  var best_worth = 0.0
  for exposure in exposures {
    scores = score(exposure, standard)
    if faults.find(scores, limits).is_empty() {
      best_worth = max(best_worth, worth(exposure, scores))
    }
  }

  Group { standard, best_worth }
}

fn Group.judge(self, exposure: Exposure, limits: Limits) -> Judged {
  from exposure

  scores = score(exposure, @standard)
  found = faults.find(scores, limits)
  verdict: Verdict = if found.is_empty() {
    :kept(worth(exposure, scores) / @best_worth)
  } else {
    :rejected(found)
  }

  Judged { exposure, scores, verdict }
}

fn score(exposure: Exposure, standard: Standard) -> Scores {
  Scores {
    stars: exposure.stars.sharpness.map(shape => Stars {
      sharpness: shape,
      transparency: standard.transparency(exposure) else panic("a measured star has a flux"),
      standard_width: standard.width else panic("this frame has a width"),
    }),
    marked: exposure.stars.marked(),
    measured: exposure.stars.measured(),
    saturated: exposure.stars.saturated(),
    noise_ratio: standard.noise_ratio(exposure),
    is_overexposed: exposure.saturated_pixels > exposure.pixels / 2,
  }
}

// The square of a faint star's signal-to-noise ratio, up to a constant. Weighing frames by that
// gives the deepest stack, once they've been scaled to the same brightness.
fn worth(exposure: Exposure, scores: Scores) -> F64 {
  stars = scores.stars else panic("a kept frame has stars")
  signal_to_noise = stars.transparency * exposure.duration.float_seconds() / exposure.noise
  signal_to_noise * signal_to_noise * stars.sharpness.score()
}
